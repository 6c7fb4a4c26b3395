// Why the rewriting is faithful.
//
// Take an assignment of the variables, and a point that gives their columns the same values. Say
// that the point *covers* a helper if the helper is on the safe side of its bend: at or above a
// maximum, or at or below a minimum. A form whose helpers are covered errs on the safe side of the
// pieces that it was made from, so its row implies what it restates. A helper's rows only use
// later helpers, so a point that meets every row covers them all, from the last to the first.
//
// If each helper equals its bend, the same steps hold with `=` throughout, which shows that no
// solution is lost. A Trial says which of the two arguments is being made.
//
// Definitions are rewritten first, in order, each with all its helpers' rows. So a point that meets
// those rows covers the first definition's helpers, then its form, then the second one's helpers,
// and so on. A use can then stand on its definition's form, as a bend does on its helper.
//
// The map back comes from the second argument too: where each helper equals its bend, a row's form
// is worth exactly the pieces that it was made from, which are those that its source names.
part of rewrite

spec data Trial { at: Assignment, point: Point, is_tight: Bool }

// How a true value has to compare with what stands for it.
spec fn Trial.toward(self, pushed: Direction) -> Relation {
  if @is_tight { :equal } else { relation_of(pushed) }
}

spec fn side(bend: Expr) -> Direction {
  if bend.bend() == :convex { :down } else { :up }
}

spec fn is_usable_bend(bend: Expr) -> Bool {
  bend.bend() != :linear and suits(bend.curvature(), side(bend))
}

// The most that a use of this formula may ask of it.
spec fn natural_side(formula: Expr) -> Direction {
  match formula.curvature() {
    :convex => :down
    :concave => :up
    else => :both_ways
  }
}

spec fn is_linear(piece: Piece) -> Bool { piece.node.full_tree().curvature() == :linear }

spec fn is_numbered(variables: Map<Text, Size>) -> Bool {
  every column, entry in variables.entry_list() { entry.value == column }
}

spec fn Rewriter.column_count(self) -> Int { @variables.size + @helpers.size }

spec fn Piece.is_from(self, problem: Problem) -> Bool { @node.is_from(problem) }

spec fn are_from(pieces: [Piece], problem: Problem) -> Bool {
  every piece in pieces { piece.is_from(problem) }
}

spec fn Rewriter.extends(self, earlier: Rewriter) -> Bool {
  identical(@variables, earlier.variables)
    and identical(@original, earlier.original)
    and identical(@slots, earlier.slots)
    and @flattener.shared.count() == earlier.flattener.shared.count()
    and (every point: Point {
      @flattener.shared.values(point) == earlier.flattener.shared.values(point)
    })
    and @helpers.size >= earlier.helpers.size
    and every index, helper in earlier.helpers { identical(@helpers[index], helper) }
}

spec fn Trial.covers(self, rewriter: Rewriter, first: Int) -> Bool {
  @covers_columns(rewriter, first)
    and @covers_definitions(
      rewriter.original.definitions,
      rewriter.slots,
      rewriter.flattener.shared.values(@point),
    )
}

// Each definition's form errs on the safe side of it.
spec fn Trial.covers_definitions(
  self,
  definitions: Definitions,
  slots: Map<Text, Size>,
  shared: SlotValues,
) -> Bool {
  opaque
  every name, slot in slots { @covers_definition(definitions, name, shared.of(slot)) }
}

spec fn Trial.covers_definition(
  self,
  definitions: Definitions,
  name: Text,
  estimate: Rational,
) -> Bool {
  definitions.full_of(name) is some(full)
    and compares(@at.value(full), @toward(natural_side(full)), estimate)
}

// The point agrees with the assignment, and covers the helpers from this one on.
spec fn Trial.covers_columns(self, rewriter: Rewriter, first: Int) -> Bool {
  @at.obeys(rewriter.original.definitions.list)
    and (every name, column in rewriter.variables { @point.of(column) == @at.of(name) })
    and every index, helper in rewriter.helpers {
      if index >= first {
        compares(
          @at.value(helper.full_tree()),
          @toward(side(helper.full_tree())),
          @point.of(rewriter.variables.size + index),
        )
      }
    }
}

// The helper is on the safe side of its bend, even if the trial is tight.
spec fn Trial.bounds(self, rewriter: Rewriter, index: Int) -> Bool {
  bend = rewriter.helpers.get(index)?.full_tree() else return false
  compares(@at.value(bend), relation_of(side(bend)), @point.of(rewriter.variables.size + index))
}

// The rows imply the fact, and in a tight trial they follow from it too.
spec fn Trial.restates(self, rows: [Row], fact: Bool) -> Bool {
  if @is_tight { @point.meets_all(rows) == fact } else { fact or not @point.meets_all(rows) }
}

// Adding the rows of the helpers in first..end has put those on their safe sides, and hasn't ruled
// out the point at which they equal their bends.
spec fn Trial.is_held(
  self,
  rewriter: Rewriter,
  first: Int,
  end: Int,
  earlier: [Row],
  rows: [Row],
) -> Bool {
  if @is_tight {
    return not (@covers(rewriter, first) and @point.meets_all(earlier)) or @point.meets_all(rows)
  }

  not @point.meets_all(rows)
    or (@point.meets_all(earlier) and (not @covers(rewriter, end) or @covers(rewriter, first)))
}

// The rows do that for every helper so far, and for every definition's form.
spec fn Trial.is_settled(self, rewriter: Rewriter, rows: [Row]) -> Bool {
  if @is_tight {
    return not @covers_columns(rewriter, 0) or (@covers(rewriter, 0) and @point.meets_all(rows))
  }

  not (@covers_columns(rewriter, rewriter.helpers.size) and @point.meets_all(rows))
    or @covers(rewriter, 0)
}

// Every helper equals its bend.
spec fn Trial.is_exact(self, rewriter: Rewriter) -> Bool { @is_tight and @covers(rewriter, 0) }

spec fn Rewriter.explains(self, rows: [Row]) -> Bool {
  opaque
  every trial: Trial {
    every row in rows {
      if trial.is_exact(self) { trial.at.explains(row, trial.point, @original, @listed()) }
    }
  }
}

spec fn Rewriter.accounts_for(self, rows: [Row]) -> Bool {
  rows_are_tidy(rows, @column_count()) and @explains(rows)
}

// What holds between one definition and the next.
spec fn Rewriter.is_settled_by(self, rows: [Row]) -> Bool {
  @accounts_for(rows)
    and linear.constraints_come_first(rows, 0)
    and every trial: Trial { trial.is_settled(self, rows) }
}

// The objective and the rows stand for the problem, once the helpers from this one on are held.
spec fn Rewriter.has_drafted(self, objective: Form, rows: [Row], first: Int) -> Bool {
  0 <= first <= @helpers.size
    and columns_exist(objective.terms, @column_count())
    and @accounts_for(rows)
    and every trial: Trial { trial.confirms_draft(self, objective, rows, first) }
}

spec fn Trial.confirms_draft(
  self,
  rewriter: Rewriter,
  objective: Form,
  rows: [Row],
  first: Int,
) -> Bool {
  is_estimate = @estimates_objective(rewriter.original, objective.own_value(@point))
  is_feasible = @at.meets_all(rewriter.original.constraints)
  if @is_tight {
    return not @covers_columns(rewriter, 0)
      or (@covers(rewriter, 0) and is_estimate and @point.meets_all(rows) == is_feasible)
  }

  not (@covers_columns(rewriter, rewriter.helpers.size) and @point.meets_all(rows))
    or (@covers(rewriter, rewriter.helpers.size)
      and (not @covers(rewriter, first) or (is_feasible and is_estimate)))
}

spec fn Trial.confirms(
  self,
  original: Problem,
  rewritten: LinearProblem,
  rewriter: Rewriter,
) -> Bool {
  is_estimate = @estimates_objective(original, @point.objective(rewritten))
  is_feasible = @at.meets_all(original.constraints)
  if @is_tight {
    return not (@covers_columns(rewriter, 0) and is_feasible)
      or (@point.meets_all(rewritten.rows) and is_estimate)
  }

  not (@covers_columns(rewriter, rewriter.helpers.size) and @point.meets_all(rewritten.rows))
    or (is_feasible and is_estimate)
}

spec fn Trial.estimates(self, pieces: [Piece], pushed: Direction, estimate: Rational) -> Bool {
  compares(worth(@at, pieces), @toward(pushed), estimate)
}

spec fn Trial.estimates_objective(self, problem: Problem, estimate: Rational) -> Bool {
  compares(@at.value(problem.objective), @toward(direction.of_objective(problem.goal)), estimate)
}

spec fn Rewriter.value(self, form: Form, point: Point) -> Rational {
  form.value(point, @flattener.shared.values(point))
}

spec fn Rewriter.holds(self, form: Form) -> Bool {
  columns_exist(form.terms, @column_count()) and slots_exist(form.uses, @flattener.shared.count())
}

spec fn Rewriter.listed(self) -> [Helper] { @helpers.map(to_helper) }

spec fn Piece.value(self, at: Assignment) -> Rational {
  @factor.value().times(at.value(@node.full_tree()))
}

spec fn worth(at: Assignment, pieces: [Piece]) -> Rational {
  rational.total(pieces.map(piece => piece.value(at)))
}

spec fn scaled_total(at: Assignment, factor: Fraction, arguments: [Expr]) -> Rational {
  factor.value().times(rational.total(at.values_of(arguments)))
}

spec fn through(factor: Fraction, pushed: Direction) -> Direction {
  if factor.value().numerator < 0 { pushed.opposite() } else { pushed }
}

spec fn Piece.inward(self, pushed: Direction) -> Direction { through(@factor, pushed) }

spec fn Piece.suits(self, pushed: Direction) -> Bool {
  @factor.value().numerator != 0 and suits(@node.full_tree().curvature(), @inward(pushed))
}

spec fn Choice.is_usable_in(self, bend: Expr) -> Bool {
  @factor.value().numerator != 0
    and (@factor.value() == rational.ratio(1, 1)
      or (bend.operator() is :absolute and @factor.value() == rational.ratio(-1, 1)))
    and bend.arguments().get(@position) is some(argument)
    and suits(argument.curvature(), through(@factor, side(bend)))
}

spec fn Choice.is_bounded(self, at: Assignment, bend: Expr, limit: Rational) -> Bool {
  argument = bend.arguments().get(@position) else return false
  compares(@factor.value().times(at.value(argument)), relation_of(side(bend)), limit)
}

spec fn bounds_all(at: Assignment, bend: Expr, options: [Choice], limit: Rational) -> Bool {
  every choice in options { choice.is_bounded(at, bend, limit) }
}

// The full tree has the stated one's value, and its label says how that may be pushed.
proof fn full_tree_stands_in(problem: Problem, node: Subtree, pushed: Direction) {
  require node.is_from(problem)
  claim direction.formula_has_misuse(problem.definitions, node.stated, pushed)
    == not suits(node.full_tree().curvature(), pushed)
  claim direction.formula_has_misuse(problem.definitions, node.stated, :both_ways)
    == (node.full_tree().curvature() != :linear)
  claim every at: Assignment {
    if at.obeys(problem.definitions.list) { at.value(node.full_tree()) == at.value(node.stated) }
  }

  direction.full_labels_find_misuse(problem.definitions, node.stated, node.full_tree(), pushed)
  naming.writing_out_keeps_value(problem.definitions, node.stated, node.full_tree())
}

proof fn has_stated_shape(problem: Problem, node: Subtree) {
  require node.is_from(problem)
  claim problem.has_at(node.path, node.stated)
  claim if node.stated.operator() is :variable(name) {
    if problem.definitions.full_of(name) is some(full) { identical(node.full_tree(), full) }
  } else {
    identical(node.full_tree().operator(), node.stated.operator())
  }
}

proof fn helpers_are_stated_bends(rewriter: Rewriter) {
  claim every helper in rewriter.helpers {
    rewriter.original.has_at(helper.path, helper.stated)
      and helper.stated.operator() is :maximum | :minimum | :absolute
  }
}

proof fn helpers_keep_their_values(rewriter: Rewriter) {
  claim every helper in rewriter.helpers {
    every at: Assignment {
      if at.obeys(rewriter.original.definitions.list) {
        at.value(helper.full_tree()) == at.value(helper.stated)
      }
    }
  } by {
    full_tree_stands_in(rewriter.original, helper, :both_ways)
  }
}

proof fn rows_stay_explained(earlier: Rewriter, later: Rewriter, rows: [Row], added: [Row]) {
  require later.extends(earlier), earlier.explains(rows), later.explains(added)
  claim later.explains(rows + added) and later.explains(added + rows)
}

proof fn explained_rows_lead_back(rewritten: LinearProblem, rewriter: Rewriter) {
  require is_numbered(rewriter.variables), rewriter.explains(rewritten.rows)
  require rewritten.variables == rewriter.variables.keys(),
    identical(rewritten.helpers, rewriter.listed())
  require every trial: Trial {
    if trial.is_tight and trial.covers_columns(rewriter, 0) { trial.is_exact(rewriter) }
  }

  claim meaning.rows_lead_back(rewriter.original, rewritten)

  helpers_keep_their_values(rewriter)
  prove every at: Assignment {
    every row in rewritten.rows {
      if at.obeys(rewriter.original.definitions.list) {
        at.explains(row, at.extend(rewritten), rewriter.original, rewritten.helpers)
      }
    }
  } by {
    tight = Trial { at, point: at.extend(rewritten), is_tight: true }
    prove tight.covers_columns(rewriter, 0)
    prove tight.is_exact(rewriter)
  }
}

proof fn one_more_is_held(
  trial: Trial,
  before: Rewriter,
  after: Rewriter,
  first: Int,
  index: Int,
  earlier: [Row],
  rows: [Row],
  added: [Row],
) {
  require after.extends(before), 0 <= first <= index < before.helpers.size
  require trial.is_held(before, first, index, earlier, rows)
  require if trial.covers(after, before.helpers.size) {
    trial.restates(added, trial.bounds(before, index))
  }

  claim trial.is_held(after, first, index + 1, earlier, rows + added)
}

proof fn parts_make_a_draft(
  earlier: Rewriter,
  later: Rewriter,
  objective: Form,
  constraint_rows: [Row],
  definition_rows: [Row],
) {
  spec first = earlier.helpers.size
  spec rows = constraint_rows + definition_rows

  require later.extends(earlier), earlier.is_settled_by(definition_rows)
  require later.accounts_for(constraint_rows), columns_exist(objective.terms, later.column_count())
  require every trial: Trial {
    if trial.covers(later, first) {
      trial.estimates_objective(later.original, objective.own_value(trial.point))
        and trial.restates(constraint_rows, trial.at.meets_all(later.original.constraints))
    }
  }

  claim later.has_drafted(objective, rows, first)

  rows_stay_explained(earlier, later, definition_rows, constraint_rows)
  prove every trial: Trial { trial.confirms_draft(later, objective, rows, first) }
}

proof fn trials_settle_it(original: Problem, rewritten: LinearProblem, rewriter: Rewriter) {
  require is_numbered(rewriter.variables), identical(original, rewriter.original)
  require rewritten.variables == rewriter.variables.keys(),
    identical(rewritten.helpers, rewriter.listed())
  require every trial: Trial { trial.confirms(original, rewritten, rewriter) }
  claim meaning.adds_no_solutions(original, rewritten)
  claim meaning.loses_no_solutions(original, rewritten)

  helpers_keep_their_values(rewriter)
  prove every point: Point {
    every at: Assignment {
      if at.obeys(original.definitions.list)
          and point.agrees_with(at, rewritten)
          and point.meets_all(rewritten.rows) {
        at.meets_all(original.constraints)
          and meaning.is_no_worse(
            at.value(original.objective),
            original.goal,
            point.objective(rewritten),
          )
      }
    }
  } by {
    loose = Trial { at, point, is_tight: false }
    prove loose.confirms(original, rewritten, rewriter)
  }

  prove every at: Assignment {
    if at.obeys(original.definitions.list) and at.meets_all(original.constraints) {
      at.extend(rewritten).meets_all(rewritten.rows)
        and at.extend(rewritten).objective(rewritten) == at.value(original.objective)
    }
  } by {
    tight = Trial { at, point: at.extend(rewritten), is_tight: true }
    prove tight.confirms(original, rewritten, rewriter)
  }
}

proof fn move_across(a: Rational, relation: Relation, b: Rational) {
  claim compares(a.plus(b), relation, rational.zero()) == compares(a, relation, b.negated())

  rational.identities(b)
  rational.adding_keeps_order(a, b.negated(), b)
  rational.adding_keeps_order(b.negated(), a, b)
  rational.order_is_total(a, b.negated())
}

// A row that compares a safe estimate of a - b with 0 restates the comparison of a with b.
proof fn difference_restates(trial: Trial, row: Row, a: Rational, b: Rational, estimate: Rational) {
  require trial.point.meets(row) == compares(estimate, row.relation, rational.zero())
  require compares(
    a.plus(b.negated()),
    trial.toward(direction.of_left_side(row.relation)),
    estimate,
  )
  claim trial.restates([row], compares(a, row.relation, b))

  difference = a.plus(b.negated())
  move_across(a, row.relation, b.negated())
  rational.negating_twice(b)
  rational.order_is_transitive(rational.zero(), estimate, difference)
}

proof fn worth_of_one(at: Assignment, piece: Piece) {
  claim worth(at, [piece]) == piece.value(at)

  rational.identities(piece.value(at))
}

proof fn one_more_piece(at: Assignment, pieces: [Piece], piece: Piece) {
  claim worth(at, pieces + [piece]) == worth(at, pieces).plus(piece.value(at))
}

proof fn reversing_keeps_worth(at: Assignment, pieces: [Piece]) {
  claim worth(at, pieces.reversed()) == worth(at, pieces)

  rational.total_ignores_order(
    pieces.reversed().map(piece => piece.value(at)),
    pieces.map(piece => piece.value(at)),
  )
}

proof fn piece_changes_lists(at: Assignment, done: [Piece], rest: [Piece], piece: Piece) {
  claim worth(at, rest + [piece]) == worth(at, rest).plus(piece.value(at))
  claim worth(at, done + [piece]).plus(worth(at, rest))
    == worth(at, done).plus(worth(at, rest + [piece]))

  one_more_piece(at, done, piece)
  rational.swap_last_two(worth(at, done), piece.value(at), worth(at, rest))
  rational.plus_associates(worth(at, done), worth(at, rest), piece.value(at))
}

proof fn one_more_argument(
  at: Assignment,
  base: Rational,
  pending: [Piece],
  piece: Piece,
  arguments: [Expr],
) {
  require arguments.size > 0, identical(piece.node.full_tree(), arguments[0])
  require worth(at, pending) == base.plus(scaled_total(at, piece.factor, arguments[1..]))
  claim worth(at, pending + [piece]) == base.plus(scaled_total(at, piece.factor, arguments))

  first = at.value(arguments[0])
  others = at.values_of(arguments[1..])
  one_more_piece(at, pending, piece)
  prove at.values_of(arguments) == [first] + others
  rational.total_of_two_lists([first], others)
  rational.total_of_one(first)
  rational.times_distributes(piece.factor.value(), rational.total(others), first)
  rational.plus_associates(base, scaled_total(at, piece.factor, arguments[1..]), piece.value(at))
}

proof fn factor_moves_inward(at: Assignment, piece: Piece, factor: Fraction) {
  require not is_single(piece.node), piece.node.full_tree().operator() is not :variable(_)
  require factor.value()
    == if piece.node.full_tree().operator() is :times(own) {
      piece.factor.value().times(own.value())
    } else {
      piece.factor.value()
    }

  claim piece.value(at) == scaled_total(at, factor, piece.node.full_tree().arguments())

  values = at.values_of(piece.node.full_tree().arguments())
  if values.size == 1 {
    prove values == [values[0]]
    rational.total_of_one(values[0])
  }

  if piece.node.full_tree().operator() is :times(own) {
    rational.times_associates(piece.factor.value(), own.value(), rational.total(values))
  }
}

proof fn scaling_keeps_estimate(trial: Trial, piece: Piece, pushed: Direction, estimate: Rational) {
  spec value = trial.at.value(piece.node.full_tree())

  require compares(value, trial.toward(piece.inward(pushed)), estimate)

  claim compares(piece.value(trial.at), trial.toward(pushed), piece.factor.value().times(estimate))

  rational.scaling_and_order(piece.factor.value(), value, estimate)
  rational.scaling_and_order(piece.factor.value(), estimate, value)
}

// The sum has gained a safe estimate of the piece.
spec fn Trial.gains(
  self,
  piece: Piece,
  pushed: Direction,
  before: Rational,
  after: Rational,
) -> Bool {
  any estimate: Rational {
    compares(@at.value(piece.node.full_tree()), @toward(piece.inward(pushed)), estimate)
      and after == before.plus(piece.factor.value().times(estimate))
  }
}

proof fn gain_keeps_estimate(
  trial: Trial,
  pieces: [Piece],
  piece: Piece,
  pushed: Direction,
  before: Rational,
  after: Rational,
) {
  require trial.estimates(pieces, pushed, before), trial.gains(piece, pushed, before, after)
  claim trial.estimates(pieces + [piece], pushed, after)

  one_more_piece(trial.at, pieces, piece)
  prove every estimate: Rational {
    if compares(
      trial.at.value(piece.node.full_tree()),
      trial.toward(piece.inward(pushed)),
      estimate,
    ) {
      trial.estimates(pieces + [piece], pushed, before.plus(piece.factor.value().times(estimate)))
    }
  } by {
    scaling_keeps_estimate(trial, piece, pushed, estimate)
    meaning.estimates_add(
      worth(trial.at, pieces),
      before,
      piece.value(trial.at),
      piece.factor.value().times(estimate),
      trial.toward(pushed),
    )
  }
}

proof fn choices_bound_the_bend(at: Assignment, bend: Expr, options: [Choice], limit: Rational) {
  require is_usable_bend(bend)
  require if bend.operator() is :absolute {
    options.size == 2
      and options[0].position == 0
      and options[1].position == 0
      and options[0].factor.value() == rational.ratio(1, 1)
      and options[1].factor.value() == rational.ratio(-1, 1)
  } else {
    options.size == bend.arguments().size and every position, choice in options {
      choice.position == position and choice.factor.value() == rational.ratio(1, 1)
    }
  }

  claim bounds_all(at, bend, options, limit)
    == compares(at.value(bend), relation_of(side(bend)), limit)

  values = at.values_of(bend.arguments())
  prove every value in values { rational.ratio(1, 1).times(value) == value } by {
    rational.identities(value)
  }

  if bend.operator() is :absolute {
    rational.total_of_one(values[0])
    rational.greatest_is_least_upper_bound([values[0], values[0].negated()], limit)
  } else {
    prove every position, choice in options {
      choice.is_bounded(at, bend, limit)
        == compares(values[position], relation_of(side(bend)), limit)
    }

    rational.greatest_is_least_upper_bound(values, limit)
    rational.least_is_greatest_lower_bound(values, limit)
  }
}
