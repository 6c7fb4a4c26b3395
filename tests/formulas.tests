// Random problems in x and y, and a plain model of what they mean that uses none of the rewriting.
import linform { Definition, Definitions, Expr, Fraction, Goal, Problem, Relation }
import random
import ./solver { Affine, Best }

pub type Formula =
  | number(Int)
  | x
  | y
  | sum(List<Formula>)
  | times(Fraction, Formula)
  | max(List<Formula>)
  | min(List<Formula>)
  | abs(Formula)
  | use(Size, Formula)  // A definition's index, and its formula.

pub data Condition { left: Formula, relation: Relation, right: Formula }

pub data Model {
  goal: Goal,
  objective: Formula,
  conditions: List<Condition>,
  definitions: List<Formula> = [],
}

pub fn Formula.to_expr(self) -> Expr {
  match self {
    :number(n) => Expr.constant(n)
    :x => Expr.variable("x")
    :y => Expr.variable("y")
    :sum(parts) => Expr.sum(parts.map(part => part.to_expr()))
    :times(factor, inner) => inner.to_expr().times(factor)
    :max(parts) => Expr.maximum(parts.map(part => part.to_expr()))
    :min(parts) => Expr.minimum(parts.map(part => part.to_expr()))
    :abs(inner) => inner.to_expr().abs()
    :use(index, _) => Expr.variable("d{index}")
  }
}

pub fn Formula.written_out(self) -> Formula {
  match self {
    :number(_) | :x | :y => self
    :sum(parts) => :sum(parts.map(part => part.written_out()))
    :times(factor, inner) => :times(factor, inner.written_out())
    :max(parts) => :max(parts.map(part => part.written_out()))
    :min(parts) => :min(parts.map(part => part.written_out()))
    :abs(inner) => :abs(inner.written_out())
    :use(_, inner) => inner.written_out()
  }
}

pub fn Model.to_problem(self) -> Problem {
  constraints = @conditions.map(condition => linform.Constraint {
    left: condition.left.to_expr(),
    relation: condition.relation,
    right: condition.right.to_expr(),
  })

  definitions = Definitions(List.filled_by(@definitions.size, i => Definition {
    name: "d{i}",
    formula: @definitions[i].to_expr(),
  }))

  Problem { goal: @goal, objective: @objective.to_expr(), constraints, definitions }
}

// Returns conditions that only this point meets.
pub fn pin(x: Int, y: Int) -> List<Condition> {
  [
    Condition { left: :x, relation: :equal, right: :number(x) },
    Condition { left: :y, relation: :equal, right: :number(y) },
  ]
}

// A part of the plane in which a formula is linear, and what it equals there.
data Region { conditions: List<Affine>, value: Affine }

fn flat(x: Int, y: Int, constant: Int) -> List<Region> {
  [Region { conditions: [], value: [Fraction(x), Fraction(y), Fraction(constant)] }]
}

// Tries each way that the bends could go, which works whatever their curvature is.
fn Formula.regions(self) -> List<Region> {
  match self {
    :number(n) => flat(0, 0, n)
    :x => flat(1, 0, 0)
    :y => flat(0, 1, 0)
    :use(_, inner) => inner.regions()
    :times(factor, inner) =>
      inner.regions().map(region => Region { ..region, value: solver.scale(region.value, factor) })
    :abs(inner) => Formula.max([inner, negated(inner)]).regions()
    :min(parts) => negated(:max(parts.map(negated))).regions()
    :sum(parts) | :max(parts) => {
      first = parts.first() else return flat(0, 0, 0)
      var regions = first.regions()
      for part in parts[1..] {
        others = part.regions()
        regions = regions.flat_map(a => others.flat_map(b => meet(a, b, self is :max(_))))

        // Most ways can't happen, and keeping them would square the count at each absolute value.
        regions.retain(region => solver.least(region.value, region.conditions) != :infeasible)
      }

      regions
    }
  }
}

fn meet(a: Region, b: Region, is_max: Bool) -> List<Region> {
  both = a.conditions + b.conditions
  if not is_max {
    return [Region { conditions: both, value: solver.add(a.value, b.value) }]
  }

  lead = solver.add(a.value, solver.negate(b.value))
  [
    Region { conditions: both + [solver.negate(lead)], value: a.value },
    Region { conditions: both + [lead], value: b.value },
  ]
}

fn negated(formula: Formula) -> Formula { :times(Fraction(-1), formula) }

// Returns the least value of the objective, or of its negation if the goal is to maximize it.
pub fn Model.least(self) -> Best {
  var regions = (if @goal == :minimize { @objective } else { negated(@objective) }).regions()
  for condition in @conditions {
    excesses = Formula.sum([condition.left, negated(condition.right)]).regions()
    regions = regions.flat_map(region => excesses.map(excess => Region {
      conditions: region.conditions + excess.conditions + limits(excess.value, condition.relation),
      value: region.value,
    }))
  }

  var best = Best.infeasible
  for region in regions {
    match solver.least(region.value, region.conditions) {
      :unbounded => return :unbounded
      :infeasible => {}
      :value(found) => if best is not :value(known) or found.compare(known) < 0 {
        best = :value(found)
      }
    }
  }

  best
}

// Returns the conditions that compare a form with 0.
pub fn limits(form: Affine, relation: Relation) -> List<Affine> {
  match relation {
    :at_most => [form]
    :at_least => [solver.negate(form)]
    :equal => [form, solver.negate(form)]
  }
}

// The regions multiply with each bend, so a problem only gets a few.
pub type ModelGenerator {
  rng: random.Rng,
  bends_left: Int,
  slip_percent: Int,
  scale: Int,
  uses_left: Int = 0,
  named: List<(Int, Formula)> = [],
}

// This percentage of the bends are chosen with no regard for their direction. Each constant and
// factor is multiplied by the scale.
pub fn ModelGenerator.new(seed: Int, slip_percent: Int, scale: Int = 1) -> ModelGenerator {
  ModelGenerator { rng: random.new(u64.wrap(seed)), bends_left: 4, slip_percent, scale }
}

// Its problems have up to this many uses of definitions.
pub fn ModelGenerator.with_uses(seed: Int, slip_percent: Int, count: Int) -> ModelGenerator {
  ModelGenerator { ..ModelGenerator(seed, slip_percent), uses_left: count }
}

pub fn ModelGenerator.model(edit self) -> Model {
  if @uses_left > 0 {
    // Few formulas bend by chance, so these two are there to be shared.
    @named.push((1, :max([:x, @formula(0, 0)])))
    @named.push((-1, :min([@formula(0, -1), :y])))
    @bends_left -= 2
  }

  goal = Goal.all[@rng.below(2)]
  objective = @formula(3, if goal == :minimize { 1 } else { -1 })
  var conditions = List<Condition>()
  for _ in 0..@rng.below(4) {
    relation = Relation.all[@rng.below(5) % 3]
    curve = match relation {
      :at_most => 1
      :at_least => -1
      :equal => 0
    }

    conditions.push(Condition { left: @formula(2, curve), relation, right: @formula(1, -curve) })
  }

  Model { goal, objective, conditions, definitions: @named.map(((_, formula)) => formula) }
}

// The curve is 1 for a convex formula, -1 for a concave one and 0 for a linear one.
pub fn ModelGenerator.formula(edit self, depth: Int, wanted_curve: Int) -> Formula {
  if @uses_left > 0 and @rng.below(3) == 0 { return @use(depth, wanted_curve) }
  if depth == 0 {
    return [Formula.x, :y, :number((@rng.below(9) - 4) * @scale)][@rng.below(3)]
  }

  curve = if @rng.below(100) < @slip_percent { @rng.below(3) - 1 } else { wanted_curve }
  kind = @rng.below(if curve != 0 and @bends_left > 0 { 4 } else { 2 })
  if kind == 0 { return :sum(@formulas(@rng.below(4), depth - 1, curve)) }
  if kind == 1 {
    factor = Fraction((@rng.below(7) - 3) * @scale, 1 + @rng.below(3))
    return :times(factor, @formula(depth - 1, curve * factor.sign()))
  }

  @bends_left -= 1
  if kind == 2 { return :times(Fraction(curve), :abs(@formula(depth - 1, 0))) }
  parts = @formulas(1 + @rng.below(3), depth - 1, curve)
  if curve > 0 { :max(parts) } else { :min(parts) }
}

fn ModelGenerator.use(edit self, depth: Int, curve: Int) -> Formula {
  @uses_left -= 1
  index = @rng.below(@named.size + 1)
  if @named.get(index) is some((own_curve, formula)) {
    if own_curve == 0 or own_curve == curve or @rng.below(100) < @slip_percent {
      return :use(index, formula)
    }

    if own_curve == -curve { return negated(:use(index, formula)) }
  }

  @define(depth, curve)
}

fn ModelGenerator.define(edit self, depth: Int, curve: Int) -> Formula {
  formula = @formula(depth, curve)
  @named.push((curve, formula))
  :use(@named.size - 1, formula)
}

fn ModelGenerator.formulas(edit self, count: Int, depth: Int, curve: Int) -> List<Formula> {
  var formulas = List<Formula>()
  for _ in 0..count { formulas.push(@formula(depth, curve)) }
  formulas
}
