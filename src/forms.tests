type Few = Int where 0 <= it <= 3
type Tiny = Int where -2 <= it <= 2

// Each use counts back from the form's own slot.
data Sketch { terms: List<(Few, Tiny)>, constant: Tiny, uses: List<(Few, Tiny)> }

fn term(column: Size, coefficient: Int) -> Term {
  Term { column, coefficient: Fraction(coefficient) }
}

fn Sketch.to_form(self, slot: Size) -> Form {
  Form {
    terms: @terms.map(((column, coefficient)) => term(column, coefficient)),
    constant: Fraction(@constant),
    uses: @uses.filter_map(
      ((back, coefficient)) => some(term(try Size.of(slot - 1 - back), coefficient))
    ),
  }
}

// A coefficient for each of the four columns, and then the constant.
fn dense(form: Form, earlier: [List<Fraction>]) -> List<Fraction> {
  var numbers = List.filled(4, Fraction(0)) + [form.constant]
  for own in form.terms {
    numbers[own.column] = numbers[own.column].add(own.coefficient)
  }

  for use in form.uses {
    for i, number in earlier[use.column] {
      numbers[i] = numbers[i].add(number.mul(use.coefficient))
    }
  }

  numbers
}

test "flattening agrees with dense rows" (sketches: [Sketch; 12]) {
  var shared = SharedForms(), expected = List<List<Fraction>>()
  for slot, sketch in sketches {
    expect shared.add(sketch.to_form(slot)) == slot
    expected.push(dense(sketch.to_form(slot), expected))
  }

  for slot, sketch in reverse sketches {
    expect dense(shared.flatten(sketch.to_form(slot)), []) == expected[slot]
  }
}

test "a form that's reached in many ways is read once" {
  var shared = SharedForms(), last = shared.add(Form { terms: [term(0, 1)] })
  for _ in 0..200 {
    double = shared.add(Form { uses: [term(last, 2)] })
    last = shared.add(Form { uses: [term(double, 1), term(last, -1)] })
  }

  expect shared.flatten(Form { uses: [term(last, 3)] }).terms == [term(0, 3)]
}

test "forms that are made flat keep their values" (sketches: [Sketch; 3]) {
  var shared = SharedForms(), expected = List<List<Fraction>>()
  for slot in 0..60 {
    var form = sketches[slot % 3].to_form(slot)
    if slot > 0 { form.uses.push(term(slot - 1, 1)) }
    _ = shared.add(form)
    expected.push(dense(form, expected))
  }

  for slot in reverse 0..60 {
    expect dense(shared.flatten(Form { uses: [term(slot, 1)] }), []) == expected[slot]
  }
}

test "a long chain is kept flat only if it comes to few terms, and is read again" {
  (columns, reads, is_flat) = each((2, 2, true), (2, 1, false), (100, 20, false))
  var shared = SharedForms(), last = shared.add(Form { terms: [term(0, 1)] })
  for slot in 1..100 {
    last = shared.add(Form { terms: [term(slot % columns, 1)], uses: [term(last, 1)] })
  }

  for _ in 0..reads {
    expect shared.flatten(Form { uses: [term(last, 1)] }).terms.size == columns
  }

  expect shared.forms[1..].all(form => form.uses.is_empty() == is_flat)
}
