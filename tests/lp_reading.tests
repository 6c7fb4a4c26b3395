// Reads the LP text of random problems as a solver would, and compares it with their rows.
import linform { Expr, Fraction, LinearProblem, Problem, Term, Unwritable, linearize }
import random
import ./formulas { ModelGenerator }

data Sum { terms: List<Term> = [], constant: Fraction = Fraction(0) }

fn read_number(word: Str) -> Fraction {
  if word.has('/') or word.has('e') { panic("{word} isn't a plain decimal") }
  Fraction.parse(word) else panic("{word} isn't a number")
}

fn read_sum(text: Str) -> Sum {
  var sum = Sum {}
  for term in text.replace(" - ", " + -").split_text(" + ") {
    (factor, name) = term.cut('c')
    coefficient = read_number(if factor is "" | "-" { "{factor}1" } else { "{factor.trim()}" })
    digits = name else {
      sum.constant = sum.constant.add(coefficient)
      continue
    }

    column = digits.to_int() else panic("{term} has no column")
    if not coefficient.is_zero() { sum.terms.push(Term { column, coefficient }) }
  }

  sum
}

fn reads_back(rewritten: LinearProblem) -> Bool {
  lines = rewritten.lp_text().replace("\n  ", " ").lines().map(line => "{line}")
  objective = lines[1].strip_prefix(" obj: ") else return false
  for i, row in rewritten.rows {
    comparison = lines[3 + i].strip_prefix(" r{i}: ") else return false
    (left, some(right)) = comparison.cut_text(" {row.relation.symbol} ") else return false
    if read_sum(left) != Sum { terms: row.terms } or read_number(right) != row.bound {
      return false
    }
  }

  bounds = List.filled_by(rewritten.column_count(), j => " c{j} free\n").join("")
  lines[0].lower_ascii() == rewritten.goal.name
    and read_sum(objective) == Sum { terms: rewritten.objective, constant: rewritten.offset }
    and lines[2] == "Subject To"
    and lines[3 + rewritten.rows.size..].join("\n") == "Bounds\n{bounds}End"
}

fn numbers(rewritten: LinearProblem) -> List<Fraction> {
  rewritten.objective.map(term => term.coefficient)
    + [rewritten.offset]
    + rewritten.rows.flat_map(row => row.terms.map(term => term.coefficient) + [row.bound])
}

// The generator's factors are halves and thirds.
test "a random problem's text reads back, unless it has thirds or no columns" (seed: Int) {
  var generator = ModelGenerator.with_uses(seed, slip_percent: 0, count: each(0, 5))
  rewritten = linearize(generator.model().to_problem())
  thirds = numbers(rewritten)
    .filter(number => number.mul(Fraction(3)).denominator() != number.denominator())

  if rewritten.column_count() == 0 {
    expect rewritten.lp_text() fails Unwritable.no_columns
  } else if thirds.first() is some(first) {
    expect rewritten.lp_text() fails Unwritable.no_exact_decimal(_, first)
  } else {
    expect reads_back(rewritten)
  }
}

fn draw_decimal(edit rng: random.Rng) -> Fraction {
  factors = [Fraction(-1), Fraction(10), Fraction(1, 2), Fraction(-3, 1 << 62), Fraction(1, 3125)]
  var product = Fraction([0, 1, 1, Int.max_value()][rng.below(4)])
  for _ in 0..rng.below(5) { product = product.mul(factors[rng.below(factors.size)]) }
  product
}

fn draw_sum(edit rng: random.Rng) -> Expr {
  var sum = Expr.constant(draw_decimal(edit rng))
  for j in 0..=rng.below(40) {
    sum = sum.plus(Expr.variable("x{j}").times(draw_decimal(edit rng)))
  }

  sum
}

test "long sums of long decimals read back, and have eight terms on each full line" (seed: u64) {
  var rng = random.new(seed)
  cost = draw_sum(edit rng).plus(draw_sum(edit rng).abs())
  rewritten = linearize(Problem.minimize(cost, [draw_sum(edit rng).equal_to(0)]))
  expect reads_back(rewritten)

  text = rewritten.lp_text()
  lines = text.lines()
  for i, line in lines[..lines.size - 1] {
    terms = line.count(": ") + line.count(" + ") + line.count(" - ")
    expect if lines[i + 1].starts_with("  ") { terms == 8 } else { terms <= 8 }
  }
}
