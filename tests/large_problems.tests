// Random problems with many variables, dozens of bends and coefficients far past 64 bits. They're
// too large for the tests' solver, so each formula's values are worked out as it's built.
import linform { Constraint, Expr, Fraction, LinearProblem, Problem, Source, Term, linearize }
import random

const variable_count = 12

// An expression, with its values at two points and then at a third of the way between them.
data Sample { expression: Expr, values: List<Fraction>, names: List<Text> }

type Sampler { rng: random.Rng, variables: List<Sample> = [] }

fn a_third_along(a: Fraction, b: Fraction) -> Fraction { a.add(b.sub(a).mul(Fraction(1, 3))) }

fn Sampler.new(seed: u64) -> Sampler {
  var sampler = Sampler { rng: random.new(seed) }
  for i in 0..variable_count {
    (a, b) = (sampler.number(), sampler.number())
    sampler.variables.push(Sample {
      expression: Expr.variable("v{i}"),
      values: [a, b, a_third_along(a, b)],
      names: ["v{i}"],
    })
  }

  sampler
}

// Whole numbers cluster where a fraction changes its form, or a product would overflow.
fn Sampler.whole(edit self) -> Fraction {
  var edge = Fraction(if @rng.below(2) == 0 { 1 } else { -1 })
  for _ in 0..[0, 2, 32, 62, 63, 64, 127][@rng.below(7)] { edge = edge.add(edge) }
  edge.add(Fraction(@rng.below(3) - 1))
}

fn Sampler.number(edit self) -> Fraction {
  above = @whole()
  if @rng.below(2) == 0 { above } else { above.div(@whole()) else above }
}

// The curve is 1 for a convex formula, -1 for a concave one and 0 for a linear one.
fn Sampler.sample(edit self, depth: Int, curve: Int) -> Sample {
  if depth == 0 {
    if @rng.below(4) > 0 { return @variables[@rng.below(variable_count)] }
    number = @number()
    return combine(Expr.constant(number), [], _ => number)
  }

  kind = @rng.below(if curve == 0 { 3 } else { 6 })
  if kind == 0 {
    factor = @number()
    inner = @sample(depth - 1, curve * factor.sign())
    return combine(inner.expression.times(factor), [inner], values => values[0].mul(factor))
  }

  if kind == 1 {
    (a, b) = (@sample(depth - 1, curve), @sample(depth - 1, -curve))
    return combine(a.expression.minus(b.expression), [a, b], values => values[0].sub(values[1]))
  }

  if kind == 3 {
    inner = @sample(depth - 1, 0)
    bend = inner.expression.abs().times(curve)
    return combine(bend, [inner], values => values[0].abs().mul(Fraction(curve)))
  }

  var parts = List<Sample>()
  for _ in 0..1 + @rng.below(6) { parts.push(@sample(depth - 1, curve)) }
  arguments = parts.map(part => part.expression)
  if kind == 2 { return combine(Expr.sum(arguments), parts, total) }
  bend = if curve > 0 { Expr.maximum(arguments) } else { Expr.minimum(arguments) }
  combine(bend, parts, values => extreme(values, curve))
}

fn combine(expression: Expr, parts: [Sample], rule: fn([Fraction]) -> Fraction) -> Sample {
  Sample {
    expression,
    values: List.filled_by(3, point => rule(parts.map(part => part.values[point]))),
    names: parts.flat_map(part => part.names),
  }
}

fn total(values: [Fraction]) -> Fraction {
  var sum = Fraction(0)
  for value in values { sum = sum.add(value) }
  sum
}

fn extreme(values: [Fraction], sign: Int) -> Fraction {
  values.first_where(value => values.all(other => other.compare(value) != sign))
    else panic("one of the values isn't beaten")
}

fn Sampler.point(self, index: Size) -> Map<Text, Fraction> {
  Map.of(@variables, variable => (variable.names[0], variable.values[index]))
}

// The trees are the objective, and then each constraint's left and right sides.
fn Sampler.problem(edit self) -> (Problem, List<Sample>) {
  var trees = List<Sample>(), constraints = List<Constraint>()
  is_minimized = @rng.below(2) == 0
  trees.push(@sample(4, if is_minimized { 1 } else { -1 }))
  for curve in [1, 0, -1] {
    (left, right) = (@sample(2, curve), @sample(2, -curve))
    constraints.push(match curve {
      1 => left.expression.at_most(right.expression)
      0 => left.expression.equal_to(right.expression)
      else => left.expression.at_least(right.expression)
    })

    trees.append([left, right])
  }

  objective = trees[0].expression
  if is_minimized { return (Problem.minimize(objective, constraints), trees) }
  (Problem.maximize(objective, constraints), trees)
}

fn weigh(terms: [Term], columns: [Fraction]) -> Fraction {
  total(terms.map(term => term.coefficient.mul(columns[term.column])))
}

fn coefficients(rewritten: LinearProblem) -> List<Fraction> {
  rewritten.rows.flat_map(row => row.terms.map(term => term.coefficient) + [row.bound])
}

test "a large formula has the value that was meant, and bends as its label says" (seed: u64) {
  var sampler = Sampler(seed)
  for curve in [1, 0, -1] {
    Sample { expression, values, .. } = sampler.sample(3, curve)
    expect List.filled_by(3, index => expression.evaluate(sampler.point(index))) == values
    side = values[2].compare(a_third_along(values[0], values[1]))
    expect match expression.curvature() {
      :linear => side == 0
      :convex => side <= 0 and curve == 1
      :concave => side >= 0 and curve == -1
      :unknown => false
    }
  }
}

test "a large problem has just the rows that it should, in order" (seed: u64) {
  var sampler = Sampler(seed)
  (original, trees) = sampler.problem()
  rewritten = linearize(original)
  expect rewritten.variables == Set.of(trees.flat_map(tree => tree.names)).keys()

  // Each row's source, and how far its sum is above its bound when the helpers equal their bends.
  point = sampler.point(0)
  var expected = List<(Source, Fraction)>(), columns = rewritten.variables.map(name => point[name])
  for i in 0..original.constraints.size {
    expected.push((:constraint(i), trees[2 * i + 1].values[0].sub(trees[2 * i + 2].values[0])))
  }

  for index, helper in rewritten.helpers {
    bend = try original.node_at(helper.path)
    limit = bend.evaluate(point)
    columns.push(limit)
    for position, argument in bend.arguments() {
      value = argument.evaluate(point)
      expected.push((:helper(index, position), value.sub(limit)))
      if bend.operator() is :absolute { expected.push((:helper(index, 0), value.neg().sub(limit))) }
    }
  }

  expect rewritten.rows.map(row => (row.source, weigh(row.terms, columns).sub(row.bound)))
    == expected
  expect weigh(rewritten.objective, columns).add(rewritten.offset) == trees[0].values[0]
  for number in coefficients(rewritten) {
    expect "{number.numerator().magnitude.gcd(number.denominator().magnitude)}" == "1"
  }
}

test "the large problems really are large" {
  var large = 0
  for seed in 0..20 {
    var sampler = Sampler(u64(seed))
    rewritten = linearize(sampler.problem().0)
    if rewritten.variables.size == variable_count
        and rewritten.helpers.size >= 20
        and rewritten.rows.any(row => row.source is :helper(_, 5))
        and coefficients(rewritten).any(number => number.numerator().to_i128() is none) {
      large += 1
    }
  }

  expect large >= 3
}
