// Draws plans that limit differences of running totals. However a plan is written, the terms that
// cancel mustn't fill the memory. Within one total, its time also has to be in step with its size
// and that of its rows.
//
// To try other plans, pass the first seed and the number of seeds.
import linform {
  Constraint, Definition, Definitions, Expr, Fraction, LinearProblem, Problem, linearize,
}
import random { Rng }
import /tests/shorthand { define, v }
import ./support/measuring { usage }

// A plan's items are its definitions, its rows and their terms. This leaves room for a slow
// machine.
const time_per_item = 50us

// Where rows are long, a plan has fewer of them, so that they come to about this many terms.
const max_terms = 300_000

type Opening = written_whole | aliased | in_named_groups | named_one_by_one | built_up
type Total = of_changes | of_another_total | with_feedback
type Span = since_first | until_last | rolling | at_random
type Order = forward | backward | shuffled

data Shape {
  periods: Size,
  opening: Opening,
  holdings: Int,
  schedule: Int,  // The variables repeat after this many periods.
  total: Total,
  names_changes: Bool,
  names_differences: Bool,
  is_listed_by_period: Bool,  // Otherwise each quantity is defined for all periods in turn.
  span: Span,
  window: Int,
  first: Int,
  order: Order,
}

fn main() {
  numbers = Env.args().map(argument => argument.to_int() else panic("expected a number"))
  first_seed = numbers.get(0) else 0
  end_seed = first_seed + (numbers.get(1) else 40)

  // The peak of memory never goes down, so the lower limit comes first.
  for seed in first_seed..end_seed by 5 {
    var rng = random.new(seed)
    shape = Shape { ..draw_shape(edit rng), periods: 1500, schedule: 1500 }
    Console.print("seed {seed}, as twins: {shape}")
    _ = check_plan(shape.twin_plan(edit rng), 100)
  }

  for seed in first_seed..end_seed {
    var rng = random.new(seed)
    shape = draw_shape(edit rng)
    Console.print("seed {seed}: {shape}")
    if check_plan(shape.plan(edit rng), 400) > time_per_item { panic("that took too long") }
  }
}

// Checks the plan's rows and memory, and returns its time for each item.
fn check_plan(plan: Problem, max_megabytes: Int) -> Duration {
  before = usage()
  rewritten = linearize(plan)
  after = usage()
  time = after.processor_time - before.processor_time
  items = plan.definitions.list.size + rewritten.rows.sum(row => 1 + row.terms.size)
  Console.print("  {time.ms()} ms for {items} items, {after.peak_megabytes} MB so far")
  if not rows_agree(plan, rewritten) { panic("wrong answer") }
  if after.peak_megabytes > max_megabytes { panic("that took too much memory") }
  time / items
}

fn pick<T: Copy>(edit rng: Rng, choices: [T]) -> T { choices[rng.below(choices.size)] }

fn draw_shape(edit rng: Rng) -> Shape {
  Shape {
    periods: 20_000,
    opening: pick(edit rng, Opening.all),
    holdings: pick(edit rng, [0, 1, 2, 40, 200, 5000]),
    schedule: pick(edit rng, [1, 10, 24, 168, 720, 20_000]),
    total: pick(edit rng, Total.all),
    names_changes: rng.chance(0.5),
    names_differences: rng.chance(0.3),
    is_listed_by_period: rng.chance(0.5),
    span: pick(edit rng, Span.all),
    window: pick(edit rng, [1, 24, 720, 5000]),
    first: pick(edit rng, [0, 1, 2, 777]),
    order: pick(edit rng, Order.all),
  }
}

fn Shape.plan(self, edit rng: Rng) -> Problem {
  var list = List<Definition>()
  opening = @opening_balance(edit list)
  total = @define_total(edit list, "", opening)
  differences = @spans(edit rng).map(((from, to)) => total[to].minus(total[from]))
  @limit_each(differences, list, edit rng)
}

// Two totals gain the same variables, which cancel out of every row.
fn Shape.twin_plan(self, edit rng: Rng) -> Problem {
  var list = List<Definition>()
  opening = @opening_balance(edit list)
  total = @define_total(edit list, "", opening)
  twin = @define_total(edit list, "twin_", opening.plus(v("lead")))
  @limit_each(List.filled_by(total.size, t => total[t].minus(twin[t])), list, edit rng)
}

fn Shape.limit_each(
  self,
  differences: [Expr],
  take list: List<Definition>,
  edit rng: Rng,
) -> Problem {
  var limits = List<Constraint>()
  for i, difference in differences {
    left = if @names_differences {
      define(edit list, "difference{i}", difference)
    } else {
      difference
    }

    limits.push(left.at_most(0))
  }

  match @order {
    :forward => {}
    :backward => limits.reverse()
    :shuffled => rng.shuffle(edit limits)
  }

  Problem.minimize(v("stock{@periods}"), limits, Definitions(list))
}

fn Shape.opening_balance(self, edit list: List<Definition>) -> Expr {
  holdings = List.filled_by(@holdings, i => v("h{i}"))
  var parts = List<Expr>()
  match @opening {
    :written_whole => parts = holdings
    :aliased => parts.push(define(edit list, "net", Expr.sum(holdings)))
    :in_named_groups => {
      for group in holdings.chunks(70) {
        parts.push(define(edit list, "group{list.size}", Expr.sum(group)))
      }
    }
    :named_one_by_one => {
      for i, holding in holdings { parts.push(define(edit list, "value{i}", holding.times(2))) }
    }
    :built_up => {
      for i, holding in holdings {
        parts = [define(edit list, "subtotal{i}", Expr.sum(parts).plus(holding))]
      }
    }
  }

  Expr.sum(parts).plus(100)
}

// Returns a use of the total in each period from 0.
fn Shape.define_total(self, edit list: List<Definition>, prefix: Str, opening: Expr) -> List<Expr> {
  _ = define(edit list, "{prefix}stock0", opening)
  _ = define(edit list, "{prefix}cost0", Expr.constant(0))
  by_period = List.filled_by(@periods, i => @definitions_at(prefix, i + 1))
  if @is_listed_by_period {
    for period in by_period { list.extend(period) }
  } else {
    for i in 0..by_period[0].size { list.extend(by_period.map(period => period[i])) }
  }

  name = if @total is :of_another_total { "cost" } else { "stock" }
  List.filled_by(@periods + 1, t => v("{prefix}{name}{t}"))
}

fn Shape.definitions_at(self, prefix: Str, t: Int) -> List<Definition> {
  var list = List<Definition>(), change = v("made{t % @schedule}").times(3).minus(5)
  if @names_changes { change = define(edit list, "{prefix}change{t}", change) }
  if @total is :with_feedback and t >= 4 {
    change = change.plus(v("{prefix}stock{t - 3}")).minus(v("{prefix}stock{t - 4}"))
  }

  stock = define(edit list, "{prefix}stock{t}", v("{prefix}stock{t - 1}").plus(change))
  if @total is :of_another_total {
    var charge = stock.times(2)
    if @names_changes { charge = define(edit list, "{prefix}charge{t}", charge) }
    _ = define(edit list, "{prefix}cost{t}", v("{prefix}cost{t - 1}").plus(charge))
  }

  list
}

// Returns each limit's two periods.
fn Shape.spans(self, edit rng: Rng) -> List<(Int, Int)> {
  row_size = match @total {
    :of_changes if @span is :rolling => min(@schedule, @window)
    :of_changes | :with_feedback => @schedule
    :of_another_total => @schedule + @holdings
  }

  var spans = List<(Int, Int)>()
  for t in @first..=@periods by (@periods * row_size).ceil_div(max_terms) {
    match @span {
      :since_first => spans.push((@first, t))
      :until_last => spans.push((t, @periods))
      :rolling => if t + @window <= @periods { spans.push((t, t + @window)) }
      :at_random => spans.push((t, rng.between(t, @periods)))
    }
  }

  spans
}

// At a random point, each row has to have the value of its constraint's left side.
fn rows_agree(plan: Problem, rewritten: LinearProblem) -> Bool {
  var rng = random.new(0)
  point = List.filled_by(rewritten.column_count(), _ => Fraction(rng.below(1000)))
  values = plan.definition_values(rewritten.drop_helpers(point))
  for i, limit in plan.constraints {
    row = rewritten.rows[i]
    var excess = row.bound.neg()
    for term in row.terms {
      excess = excess.add(term.coefficient.mul(point[term.column]))
    }

    if excess != limit.left.evaluate(values) { return false }
  }

  true
}
