// Solves random problems twice: by trying every way that their bends could go, and by their rows.
import linform { Fraction, LinearProblem, Term, linearize }
import ./formulas { ModelGenerator, Model }
import ./solver { Affine, Best }

fn dense(problem: LinearProblem, terms: [Term], constant: Fraction) -> Affine {
  var form = List.filled(problem.column_count(), Fraction(0))
  for term in terms { form[term.column] = term.coefficient }
  form + [constant]
}

fn least_by_rows(model: Model) -> Best { least(linearize(model.to_problem())) }

// Returns the least value of the objective, or of its negation if the goal is to maximize it.
pub fn least(problem: LinearProblem) -> Best {
  conditions = problem.rows.flat_map(
    row => formulas.limits(dense(problem, row.terms, row.bound.neg()), row.relation)
  )
  objective = dense(problem, problem.objective, problem.offset)
  solver.least(
    if problem.goal == :minimize { objective } else { solver.negate(objective) },
    conditions,
  )
}

test "the linear problem has the same best value" (seed: Int) {
  var generator = ModelGenerator(seed, slip_percent: 0)
  model = generator.model()
  expect least_by_rows(model) == model.least()
}

test "the best value is the same with numbers near and past 64 bits" (seed: Int) {
  var generator = ModelGenerator(seed, slip_percent: 0, scale: Int.max_value() / 4)
  model = generator.model()
  expect least_by_rows(model) == model.least()
}

type Coordinate = Int where -3 <= it <= 3

test "at each point, the rows allow just what the original does" (
  seed: Int,
  x: Coordinate,
  y: Coordinate,
) {
  var generator = ModelGenerator(seed, slip_percent: 0), model = generator.model()
  model.conditions.append(formulas.pin(x, y))
  expect least_by_rows(model) == model.least()
}

test "with definitions, the best value is the same, and so is what's allowed at each point" (
  seed: Int,
  x: Coordinate,
  y: Coordinate,
) {
  var generator = ModelGenerator.with_uses(seed, slip_percent: 0, count: 5)
  var model = generator.model()
  expect least_by_rows(model) == model.least()
  model.conditions.append(formulas.pin(x, y))
  expect least_by_rows(model) == model.least()
}

test "the random problems are of every kind" {
  var solved = 0, infeasible = 0, unbounded = 0
  for seed in 0..200 {
    var generator = ModelGenerator(seed, slip_percent: 0)
    model = generator.model()
    if linearize(model.to_problem()).helpers.size < 2 { continue }
    match least_by_rows(model) {
      :value(_) => solved += 1
      :infeasible => infeasible += 1
      :unbounded => unbounded += 1
    }
  }

  expect solved >= 20 and infeasible >= 5 and unbounded >= 5
}
