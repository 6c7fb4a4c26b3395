import ./form_uses { use_of }
import ./fraction { Fraction }
import ./linear { Term }
import /tests/shorthand { term }

type Few = Int where 0 <= it <= 3
type Tiny = Int where -2 <= it <= 2

// Each use counts back from the form's own slot.
data Sketch { terms: List<(Few, Tiny)>, constant: Tiny, uses: List<(Few, Tiny)> }

fn Sketch.to_form(self, slot: Size) -> Form {
  Form {
    terms: @terms.map(((column, coefficient)) => term(column, coefficient)),
    constant: Fraction(@constant),
    uses: @uses.filter_map(((back, factor)) => some(use_of(try Size.of(slot - 1 - back), factor))),
  }
}

// A coefficient for each of the four columns, and then the constant.
fn dense(form: Form, earlier: [List<Fraction>]) -> List<Fraction> {
  var numbers = List.filled(4, Fraction(0)) + [form.constant]
  for own in form.terms {
    numbers[own.column] = numbers[own.column].add(own.coefficient)
  }

  for use in form.uses {
    for i, number in earlier[use.slot] { numbers[i] = numbers[i].add(number.mul(use.factor)) }
  }

  numbers
}

test "flattening agrees with dense rows" (sketches: [Sketch; 12]) {
  var flattener = Flattener(), expected = List<List<Fraction>>()
  for slot, sketch in sketches {
    expect flattener.share(sketch.to_form(slot)) == slot
    expected.push(dense(sketch.to_form(slot), expected))
  }

  for slot, sketch in reverse sketches {
    expect dense(flattener.flatten(sketch.to_form(slot)), []) == expected[slot]
  }
}

test "a form that's reached in many ways is read once" {
  var flattener = Flattener(), last = flattener.share(Form { terms: [term(0, 1)] })
  for _ in 0..200 {
    double = flattener.share(Form { uses: [use_of(last, 2)] })
    last = flattener.share(Form { uses: [use_of(double, 1), use_of(last, -1)] })
  }

  expect flattener.flatten(Form { uses: [use_of(last, 3)] }).terms == [term(0, 3)]
}

test "forms that get shortcuts keep their values" (sketches: [Sketch; 3]) {
  var flattener = Flattener(), expected = List<List<Fraction>>()
  for slot in 0..60 {
    var form = sketches[slot % 3].to_form(slot)
    if slot > 0 { form.uses.push(use_of(slot - 1, 1)) }
    _ = flattener.share(form)
    expected.push(dense(form, expected))
  }

  for slot in reverse 0..60 {
    expect dense(flattener.flatten(Form { uses: [use_of(slot, 1)] }), []) == expected[slot]
    difference = Form { uses: [use_of(59, 1), use_of(slot, -1)] }
    expect dense(flattener.flatten(difference), []) == dense(difference, expected)
  }
}

fn Flattener.cost_of(self, form: Form) -> Attempt {
  (_, attempt) = @expand(form, none, Int.max_value()) else panic("the work had no limit")
  attempt
}

test "a long chain gets shortcuts only if it comes to few terms, and is read again" {
  (columns, reads, has_shortcuts) = each((2, 2, true), (2, 1, false), (100, 20, false))
  var flattener = Flattener(), last = flattener.share(Form { terms: [term(0, 1)] })
  for slot in 1..100 {
    last = flattener.share(Form { terms: [term(slot % columns, 1)], uses: [use_of(last, 1)] })
  }

  for _ in 0..reads {
    expect flattener.flatten(Form { uses: [use_of(last, 1)] }).terms.size == columns
  }

  slots_read = flattener.cost_of(Form { uses: [use_of(last, 1)] }).visits.size
  expect if has_shortcuts { slots_read <= 4 } else { slots_read == 100 }
  expect flattener.shared.versions.any(versions => versions.size > 1) == has_shortcuts
}

fn wide(first: Size, coefficient: Int) -> List<Term> {
  List.filled_by(500, i => term(first + i, coefficient))
}

test "a wide purchase and its sale soon cost nothing, though the opening is as wide" {
  var flattener = Flattener(), last = flattener.share(Form { terms: wide(1, 1) })
  for month in 1..=12 {
    terms = match month {
      3 => wide(1000, 1)
      9 => wide(1000, -1)
      else => [term(0, 1)]
    }

    last = flattener.share(Form { terms, uses: [use_of(last, 1)] })
  }

  gain = Form { uses: [use_of(last, 1), use_of(0, -1)] }
  for _ in 0..20 { expect flattener.flatten(gain).terms == [term(0, 10)] }
  expect flattener.cost_of(gain).work < 20
}

test "a row in each period of a balance with interest builds on the last few" {
  var flattener = Flattener(), last = flattener.share(Form { terms: [term(0, 1)] })
  rate = Fraction(1_000_000_000_000_000_001, 1_000_000_000_000_000_000)
  for month in 1..=200 {
    carried = FormUse { slot: last, factor: rate }
    last = flattener.share(Form { terms: [term(month % 12, 1)], uses: [carried] })
    _ = flattener.flatten(Form { uses: [use_of(last, 1)] })
  }

  expect flattener.cost_of(Form { uses: [use_of(last, 1)] }).visits.all(visit => visit.slot > 100)
}
