// Checks the labels, the refusals and the paths of random problems, some of which misuse a bend.
import linform { Expr, Fraction, linearize }
import ./formulas { Formula, ModelGenerator, Model }

type Coordinate = Int where -6 <= it <= 6
type Point = (Coordinate, Coordinate)

fn value_at(expression: Expr, x: Fraction, y: Fraction) -> Fraction {
  expression.evaluate(Map.of_pairs([("x", x), ("y", y)]))
}

test "each node bends the way that its label says" (seed: Int, a: Point, b: Point) {
  var generator = ModelGenerator(seed, slip_percent: 30)
  for node in generator.formula(4, 1).to_expr().nodes() {
    at_a = value_at(node, Fraction(a.0), Fraction(a.1))
    at_b = value_at(node, Fraction(b.0), Fraction(b.1))
    between = value_at(node, Fraction(2 * a.0 + b.0, 3), Fraction(2 * a.1 + b.1, 3))
    chord = at_a.mul(Fraction(2, 3)).add(at_b.mul(Fraction(1, 3)))
    match node.curvature() {
      :linear => expect between == chord
      :convex => expect between.compare(chord) <= 0
      :concave => expect between.compare(chord) >= 0
      :unknown => {}
    }
  }
}

test "evaluating agrees with the model" (seed: Int, point: Point) { check_evaluation(seed, point) }

test "the model keeps up with abs(abs(min(x + 1, min(-3, -1, x), -4 + y)))" {
  check_evaluation(-6448329870, (6, 0))
}

fn check_evaluation(seed: Int, point: Point) {
  var generator = ModelGenerator(seed, slip_percent: 50)
  objective = generator.formula(4, 1)
  pinned = Model { goal: :minimize, objective, conditions: formulas.pin(point.0, point.1) }
  expect pinned.least()
    == :value(value_at(objective.to_expr(), Fraction(point.0), Fraction(point.1)))
}

fn varies(formula: Formula) -> Bool {
  match formula {
    :number(_) => false
    :x | :y => true
    :times(factor, inner) => not factor.is_zero() and varies(inner)
    :abs(inner) | :use(_, inner) => varies(inner)
    :sum(parts) | :max(parts) | :min(parts) => parts.any(varies)
  }
}

data Bend { path: Text, is_misused: Bool, definition: Text? = none, used_at: Text? = none }

// The pull is 1 where a smaller value is better, -1 where a larger one is, and 0 where neither is.
fn bends(formula: Formula, path: Str, pull: Int) -> List<Bend> {
  if not varies(formula) { return [] }
  match formula {
    :number(_) | :x | :y => []
    :use(index, inner) => bends(inner, "definitions[{index}]", pull)
      .map(bend => Bend { ..bend, definition: bend.definition else "d{index}", used_at: path })
    :times(factor, inner) => bends(inner, "{path}[0]", pull * factor.sign())
    :abs(inner) => [Bend { path, is_misused: pull != 1 }].list() + bends(inner, "{path}[0]", 0)
    :sum(parts) | :max(parts) | :min(parts) => {
      var found = List<Bend>()
      if formula is not :sum(_) and parts.size > 1 {
        found.push(Bend { path, is_misused: pull != if formula is :max(_) { 1 } else { -1 } })
      }

      for i, part in parts { found.append(bends(part, "{path}[{i}]", pull)) }
      found
    }
  }
}

fn all_bends(model: Model) -> List<Bend> {
  var found = bends(model.objective, "objective", if model.goal == :minimize { 1 } else { -1 })
  for i, condition in model.conditions {
    pull = match condition.relation {
      :at_most => 1
      :at_least => -1
      :equal => 0
    }

    found.append(bends(condition.left, "constraints[{i}].left", pull))
    found.append(bends(condition.right, "constraints[{i}].right", -pull))
  }

  found
}

test "the first misused bend is refused, or else each bend gets one helper" (seed: Int) {
  var generator = ModelGenerator(seed, slip_percent: 25)
  check_refusal_or_helpers(generator.model())
}

test "definitions are refused as they would be written out, or else share their helpers" (
  seed: Int,
) {
  var generator = ModelGenerator.with_uses(seed, slip_percent: each(0, 25), count: 20)
  check_refusal_or_helpers(generator.model())
}

fn check_refusal_or_helpers(model: Model) {
  original = model.to_problem()
  expected = all_bends(model)
  rewritten = linearize(original) catch refusal {
    first = expected.first_where(bend => bend.is_misused) else panic("it should have been accepted")
    expect first.path == "{refusal.path}" and first.definition == refusal.use?.definition
    expect first.used_at == refusal.use.map(use => "{use.path}")
    expect original.node_at(refusal.path).map(node => "{node}") == "{refusal.expression}"
    return
  }

  expect not expected.any(bend => bend.is_misused)
  expect rewritten.helpers.map(helper => "{helper.path}").sorted() == distinct_paths(expected)
  var row_count = model.conditions.size
  for helper in rewritten.helpers {
    bend = original.node_at(helper.path) else panic("{helper.path} leads nowhere")
    expect "{bend}" == "{helper.expression}"
    row_count += if bend.operator() is :absolute { 2 } else { bend.arguments().size }
  }

  expect rewritten.rows.size == row_count
}

fn distinct_paths(found: [Bend]) -> List<Text> {
  Set.of(found.map(bend => bend.path)).keys().sorted()
}

test "the random problems do share bends, and do misuse them through definitions" {
  var sharing = 0, refused = 0
  for seed in 0..200 {
    var generator = ModelGenerator.with_uses(seed, slip_percent: 25, count: 20)
    found = all_bends(generator.model())
    if found.first_where(bend => bend.is_misused) is some(first) {
      if first.definition is not none { refused += 1 }
    } else if distinct_paths(found).size < found.size {
      sharing += 1
    }
  }

  expect sharing >= 15 and refused >= 15
}

test "a formula's label and value are those of the formula written out" (seed: Int, point: Point) {
  var generator = ModelGenerator.with_uses(seed, slip_percent: 25, count: 20)
  model = generator.model()
  original = model.to_problem()
  (x, y) = (Fraction(point.0), Fraction(point.1))
  values = Map<Text, Fraction>.of_pairs([("x", x), ("y", y), ("d0", Fraction(99))])
  expect original.definition_values(values).values()
    == model.definitions.map(formula => value_at(formula.written_out().to_expr(), x, y))

  uses = List.filled_by(model.definitions.size, i => Formula.use(i, model.definitions[i]))
  for formula in uses + [model.objective] {
    full = formula.written_out().to_expr()
    expect original.curvature_of(formula.to_expr()) == full.curvature()
    expect original.evaluate(formula.to_expr(), values) == value_at(full, x, y)
  }
}

test "rows are in order, and have each column at most once" (seed: Int) {
  var generator = ModelGenerator(seed, slip_percent: 0)
  model = generator.model()
  rewritten = linearize(model.to_problem())
  for index, row in rewritten.rows {
    expect (row.source == :constraint(index)) == (index < model.conditions.size)
    if row.source is :helper(helper, _) {
      expect row.terms.any(term => term.column == rewritten.variables.size + helper)
    }
  }

  for terms in rewritten.rows.map(row => row.terms) + [rewritten.objective] {
    expect terms.all(
      term => term.column < rewritten.column_count() and not term.coefficient.is_zero()
    )
    expect every i in 1..terms.size { terms[i - 1].column < terms[i].column }
  }
}
