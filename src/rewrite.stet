// Replaces each bend of a problem with a helper, and holds the helper to the bend's arguments.
//
// The private functions' claims use the definitions in proofs/rewrite.stet, which also outlines the
// proof.
part proofs/rewrite

import ./direction { Direction, relation_of, suits }
import ./expression { Expr }
import ./form_uses { FormUse, SlotValues, slots_exist }
import ./forms { Form }
import ./fraction { Fraction }
import ./linear { Helper, LinearProblem, Row, Source, Term, are_tidy, columns_exist, rows_are_tidy }
import ./meaning { Assignment, Point, compares }
import ./naming { Definitions }
import ./problem { Constraint, Problem, Relation, Subtree }
import ./rational { Rational }
import ./shortcuts { Flattener }
import ./usage

// A subtree times a factor.
data Piece { factor: Fraction, node: Subtree }

// Makes a problem's rows, and keeps what they refer to: the variables' columns, the helpers so far,
// and a slot among the shared forms for each definition that has been rewritten.
type Rewriter {
  variables: Map<Text, Size>,
  helpers: List<Subtree> = [],
  flattener: Flattener = Flattener(),
  slots: Map<Text, Size> = Map(),
  original: ProofOnly<Problem>,
}
  claim every helper in @helpers { helper.is_from(@original) }
  claim every helper in @helpers {
    is_usable_bend(helper.full_tree()) and helper.stated.operator() is not :variable(_)
  }
  claim every _, column in @variables { column < @variables.size }
  claim every name, slot in @slots {
    slot < @flattener.shared.count() and @original.definitions.full_of(name) is not none
  }
  claim @flattener.shared.are_within(@variables.size + @helpers.size)

// One of the values that a bend chooses among: the argument at this position, times 1 or -1.
data Choice { position: Size, factor: Fraction }

pub fn rewrite(problem: Problem) -> LinearProblem {
  proved require not direction.has_misuse(problem)
  claim meaning.adds_no_solutions(problem, result) and meaning.loses_no_solutions(problem, result)
  claim result.goal == problem.goal and result.has_distinct_variables()
  claim every name: Text {
    result.variables.has(name) == meaning.is_variable_of(problem, name)
  }

  claim result.is_tidy()
  claim meaning.helpers_lead_back(problem, result) and meaning.rows_lead_back(problem, result)
  claim linear.constraints_come_first(result.rows, problem.constraints.size)
  claim if direction.has_no_bends(problem) {
    result.helpers.is_empty() and result.rows.size == problem.constraints.size
  }

  var rewriter = Rewriter { variables: number_variables(problem), original: proof_only(problem) }
  definition_rows = rewriter.add_definitions(problem)
  spec after_definitions = rewriter
  first_helper = rewriter.helpers.size
  objective = rewriter.objective_form(problem)
  var rows = rewriter.constraint_rows(problem)
  proof parts_make_a_draft(after_definitions, rewriter, objective, rows, definition_rows)
  rows.append(definition_rows)
  rewriter.finish(problem, objective, rows, first_helper)
}

// Adds the rows of the helpers from this one on, and puts the linear problem together.
fn Rewriter.finish(
  edit self,
  problem: Problem,
  take objective: Form,
  take rows: List<Row>,
  first_helper: Size,
) -> LinearProblem {
  proved require identical(problem, @original) and is_numbered(@variables)
  proved require @has_drafted(objective, rows, first_helper)
  claim meaning.adds_no_solutions(problem, result) and meaning.loses_no_solutions(problem, result)
  claim meaning.helpers_lead_back(problem, result) and meaning.rows_lead_back(problem, result)
  claim result.goal == problem.goal
    and result.variables == (old @variables).keys()
    and result.is_tidy()
  claim every count: Int {
    if linear.constraints_come_first(old rows, count) {
      linear.constraints_come_first(result.rows, count)
    }
  }

  claim if old @helpers.size == first_helper {
    result.helpers.size == first_helper and result.rows.size == old rows.size
  }

  @add_helper_rows(first_helper, edit rows)
  rewritten = LinearProblem {
    variables: @variables.keys(),
    helpers: @helpers.map(to_helper),
    goal: problem.goal,
    objective: linear.collect_terms(objective.terms),
    offset: objective.constant,
    rows,
  }

  proof helpers_are_stated_bends(self)
  proof trials_settle_it(problem, rewritten, self)
  proof explained_rows_lead_back(rewritten, self)
  rewritten
}

fn to_helper(bend: Subtree) -> Helper { Helper { expression: bend.stated, path: bend.path } }

// A variable gets a column even if it cancels out, so that a solution gives it a value.
fn number_variables(problem: Problem) -> Map<Text, Size> {
  claim is_numbered(result)
  claim every name: Text { result.has(name) == meaning.is_variable_of(problem, name) }

  var variables = Map<Text, Size>()
  number_new_variables(edit variables, problem, problem.objective)
  for constraint in problem.constraints {
    number_new_variables(edit variables, problem, constraint.left)
    number_new_variables(edit variables, problem, constraint.right)
  }

  for definition in problem.definitions.list {
    number_new_variables(edit variables, problem, definition.formula)
  }

  variables
}

fn number_new_variables(edit variables: Map<Text, Size>, problem: Problem, expression: Expr) {
  proved require is_numbered(variables)
  claim is_numbered(variables)
  claim every name: Text {
    variables.has(name)
      == ((old variables).has(name)
        or (meaning.mentions(expression, name)
          and not meaning.defines(problem.definitions.list, name)))
  }

  names = expression.names()
  for position, own in names {
    invariant every name: Text {
      variables.has(name)
        == ((old variables).has(name)
          or (names[..position].any(done => done == name)
            and not meaning.defines(problem.definitions.list, name)))
    }

    if not variables.has(own) and problem.definitions.index_of(own) is none {
      variables[own] = variables.size
    }
  }
}

// Rewrites each definition that the problem uses, once, and returns the rows of their helpers.
fn Rewriter.add_definitions(edit self, problem: Problem) -> List<Row> {
  proved require identical(problem, @original) and not direction.has_misuse(problem)
  proved require @helpers.is_empty() and @slots.is_empty()
  claim @is_settled_by(result)
    and identical(@variables, old @variables)
    and identical(@original, problem)
  claim if direction.has_no_bends(problem) { @helpers.is_empty() and result.is_empty() }

  var rows = List<Row>()
  for index, is_used in usage.used_definitions(problem) {
    // The rows so far keep each earlier definition's form on its safe side, so this one can use it.
    invariant @is_settled_by(rows)

    if is_used {
      @add_definition(
        problem.definitions.list[index].name,
        problem.top(:definition(index)),
        edit rows,
      )
    }
  }

  rows
}

fn Rewriter.add_definition(edit self, name: Text, top: Subtree, edit rows: List<Row>) {
  spec pushed = natural_side(top.full_tree())

  proved require top.is_from(@original)
    and identical(@original.definitions.full_of(name), some(top.full_tree()))
  proved require @is_settled_by(rows) and top.full_tree().curvature() != :unknown
  claim @is_settled_by(rows)
    and identical(@variables, old @variables)
    and identical(@original, old @original)
  claim if top.full_tree().curvature() == :linear {
    @helpers.size == old @helpers.size and rows.size == old rows.size
  }

  first_helper = @helpers.size
  whole = [Piece { factor: Fraction(1), node: top }]
  form = @form_of(whole, proof_only(pushed))
  proof rows_stay_explained(old self, self, rows, [])
  @add_helper_rows(first_helper, edit rows)
  prove every trial: Trial { trial.is_settled(self, rows) }

  prove every trial: Trial {
    if trial.covers(self, 0) {
      trial.covers_definition(@original.definitions, name, @value(form, trial.point))
    }
  } by {
    worth_of_one(trial.at, whole[0])
    rational.identities(trial.at.value(top.full_tree()))
  }

  @share(name, form, proof_only(rows))
}

fn Rewriter.share(edit self, name: Text, form: Form, rows: ProofOnly<List<Row>>) {
  proved require @holds(form)
    and @is_settled_by(rows)
    and @original.definitions.full_of(name) is not none
  proved require every trial: Trial {
    if trial.covers(self, 0) {
      trial.covers_definition(@original.definitions, name, @value(form, trial.point))
    }
  }

  claim @is_settled_by(rows)

  @slots[name] = @flattener.share(form)
  prove every trial: Trial {
    if trial.covers(old self, 0) { trial.covers(self, 0) }
  }

  prove every trial: Trial {
    if trial.is_exact(self) { trial.is_exact(old self) }
  }
}

fn Rewriter.objective_form(edit self, problem: Problem) -> Form {
  spec pushed = direction.of_objective(problem.goal)

  proved require identical(problem, @original) and not direction.has_misuse(problem)
  claim @extends(old self) and columns_exist(result.terms, @column_count())
  claim if direction.has_no_bends(problem) { @helpers.size == old @helpers.size }
  claim every trial: Trial {
    if trial.covers(self, old @helpers.size) {
      compares(
        trial.at.value(problem.objective),
        trial.toward(pushed),
        result.own_value(trial.point),
      )
    }
  }

  whole = [Piece { factor: Fraction(1), node: problem.top(:objective) }]
  proof full_tree_stands_in(problem, whole[0].node, pushed)
  prove every at: Assignment { worth(at, whole) == at.value(whole[0].node.full_tree()) } by {
    worth_of_one(at, whole[0])
    rational.identities(at.value(whole[0].node.full_tree()))
  }

  @flat_form_of(whole, proof_only(pushed))
}

fn Rewriter.constraint_rows(edit self, problem: Problem) -> List<Row> {
  spec constraints = problem.constraints

  proved require identical(problem, @original) and not direction.has_misuse(problem)
  claim @extends(old self) and result.size == constraints.size
  claim rows_are_tidy(result, @column_count())
  claim @explains(result) and linear.constraints_come_first(result, constraints.size)
  claim if direction.has_no_bends(problem) { @helpers.size == old @helpers.size }
  claim every trial: Trial {
    if trial.covers(self, old @helpers.size) {
      trial.restates(result, trial.at.meets_all(constraints))
    }
  }

  var rows = List<Row>()
  for index, constraint in problem.constraints {
    rows.push(@constraint_row(problem, index, constraint))
  }

  rows
}

// Compares the left side minus the right side with 0.
fn Rewriter.constraint_row(
  edit self,
  problem: Problem,
  index: Size,
  constraint: Constraint,
) -> Row {
  proved require identical(problem, @original)
    and not direction.constraint_has_misuse(problem.definitions, constraint)
  proved require identical(@original.constraints.get(index), some(constraint))
  claim @extends(old self) and are_tidy(result.terms, @column_count())
  claim @explains([result]) and result.source == :constraint(index)
  claim if direction.has_no_bends(problem) { @helpers.size == old @helpers.size }
  claim every trial: Trial {
    if trial.covers(self, old @helpers.size) {
      trial.restates([result], trial.at.meets(constraint))
    }
  }

  sides = [
    Piece { factor: Fraction(1), node: problem.top(:left(index)) },
    Piece { factor: Fraction(-1), node: problem.top(:right(index)) },
  ]

  spec pushed = direction.of_left_side(constraint.relation)
  proof full_tree_stands_in(problem, sides[0].node, pushed)
  proof full_tree_stands_in(problem, sides[1].node, pushed.opposite())
  form = @flat_form_of(sides, proof_only(pushed))
  spec sum = form
  row = into_row(form, constraint.relation, :constraint(index))
  prove every at: Assignment {
    if at.obeys(problem.definitions.list) {
      worth(at, sides) == at.value(constraint.left).plus(at.value(constraint.right).negated())
    }
  } by {
    worth_of_one(at, sides[0])
    one_more_piece(at, [sides[0]], sides[1])
    rational.identities(at.value(constraint.left))
  }

  prove every trial: Trial {
    if trial.is_exact(self) { trial.at.explains(row, trial.point, @original, @listed()) }
  }

  prove every trial: Trial {
    if trial.covers(self, old @helpers.size) { trial.restates([row], trial.at.meets(constraint)) }
  } by {
    difference_restates(
      trial,
      row,
      trial.at.value(constraint.left),
      trial.at.value(constraint.right),
      sum.own_value(trial.point),
    )
  }

  row
}

// Adds the rows of the helpers from this one on. Those may bring in more helpers, which then get
// their turn.
fn Rewriter.add_helper_rows(edit self, first: Size, edit rows: List<Row>) {
  proved require @accounts_for(rows) and first <= @helpers.size
  claim @extends(old self) and @accounts_for(rows)
  claim if old @helpers.size == first { @helpers.size == first and rows.size == old rows.size }
  claim every count: Int {
    if linear.constraints_come_first(old rows, count) { linear.constraints_come_first(rows, count) }
  }

  claim every trial: Trial { trial.is_held(self, first, @helpers.size, old rows, rows) }

  var next = first
  while next < @helpers.size {
    // The rows so far hold the first helpers in place, provided that the later ones are.
    invariant every trial: Trial { trial.is_held(self, first, next, old rows, rows) }

    spec before = self
    spec rows_before = rows
    added = @helper_rows(next)
    spec new_rows = added
    proof rows_stay_explained(before, self, rows, added)
    rows.append(added)
    prove every trial: Trial { trial.is_held(self, first, next + 1, old rows, rows) } by {
      one_more_is_held(trial, before, self, first, next, old rows, rows_before, new_rows)
    }

    next += 1
  }
}

fn Rewriter.helper_rows(edit self, index: Size) -> List<Row> {
  proved require index < @helpers.size
  claim @extends(old self) and rows_are_tidy(result, @column_count())
  claim @explains(result) and result.all(row => row.source is :helper(_, _))
  claim every trial: Trial {
    if trial.covers(self, old @helpers.size) {
      trial.restates(result, trial.bounds(old self, index))
    }
  }

  spec bend = @helpers[index].full_tree()
  spec column = @variables.size + index
  options = choices(@helpers[index].full_tree())
  var rows = List<Row>()
  for position, choice in options {
    invariant every trial: Trial {
      if trial.covers(self, old @helpers.size) {
        trial.restates(
          rows,
          bounds_all(trial.at, bend, options[..position], trial.point.of(column)),
        )
      }
    }

    spec before = self
    row = @choice_row(index, choice)
    proof rows_stay_explained(before, self, rows, [row])
    rows.push(row)
  }

  rows
}

// Compares the choice minus the helper with 0.
fn Rewriter.choice_row(edit self, index: Size, choice: Choice) -> Row {
  spec bend = old @helpers[index].full_tree()
  spec column = old @variables.size + index

  proved require index < @helpers.size and choice.is_usable_in(bend)
  claim @extends(old self) and are_tidy(result.terms, @column_count())
  claim @explains([result]) and result.source is :helper(_, _)
  claim every trial: Trial {
    if trial.covers(self, old @helpers.size) {
      trial.restates([result], choice.is_bounded(trial.at, bend, trial.point.of(column)))
    }
  }

  helper = @helpers[index]
  pieces = [Piece { factor: choice.factor, node: helper.child(choice.position) }]
  var form = @flat_form_of(pieces, proof_only(side(bend)))
  spec without_helper = form
  form.add_term(Term { column: @variables.size + index, coefficient: Fraction(-1) })
  spec sum = form
  relation: Relation = if helper.full_tree().bend() == :convex { :at_most } else { :at_least }
  row = into_row(form, relation, :helper(index, choice.position))
  prove every trial: Trial {
    if trial.is_exact(self) { trial.at.explains(row, trial.point, @original, @listed()) }
  } by {
    worth_of_one(trial.at, pieces[0])
    full_tree_stands_in(@original, (old @helpers)[index], :both_ways)
    full_tree_stands_in(@original, pieces[0].node, :both_ways)
    has_stated_shape(@original, (old @helpers)[index])
    prove identical(
      (old @helpers)[index].stated.arguments().get(choice.position),
      some(pieces[0].node.stated),
    )
    prove trial.point.of(column) == trial.at.value(bend)
    prove trial.point.excess(row) == pieces[0].value(trial.at).plus(trial.at.value(bend).negated())
    prove identical(@listed()[index].expression, (old @helpers)[index].stated)
    rational.identities(trial.at.value(pieces[0].node.full_tree()))
  }

  prove every trial: Trial {
    if trial.covers(self, old @helpers.size) {
      trial.restates([row], choice.is_bounded(trial.at, bend, trial.point.of(column)))
    }
  } by {
    limit = trial.point.of(column)
    piece = pieces[0]
    meaning.estimates_add(
      piece.value(trial.at),
      without_helper.own_value(trial.point),
      limit.negated(),
      limit.negated(),
      trial.toward(side(bend)),
    )
    rational.order_is_total(limit.negated(), limit.negated())
    difference_restates(trial, row, piece.value(trial.at), limit, sum.own_value(trial.point))
  }

  row
}

fn choices(bend: Expr) -> List<Choice> {
  proved require is_usable_bend(bend)
  claim every choice in result { choice.is_usable_in(bend) }
  claim every at: Assignment {
    every limit: Rational {
      bounds_all(at, bend, result, limit)
        == compares(at.value(bend), relation_of(side(bend)), limit)
    }
  }

  options: List<Choice> = if bend.operator() is :absolute {
    [Choice { position: 0, factor: Fraction(1) }, Choice { position: 0, factor: Fraction(-1) }]
  } else {
    List.filled_by(bend.arguments().size, position => Choice { position, factor: Fraction(1) })
  }

  prove every at: Assignment {
    every limit: Rational {
      bounds_all(at, bend, options, limit)
        == compares(at.value(bend), relation_of(side(bend)), limit)
    }
  } by {
    choices_bound_the_bend(at, bend, options, limit)
  }

  options
}

fn into_row(take form: Form, relation: Relation, source: Source) -> Row {
  claim result.relation == relation and result.source == source
  claim every point: Point { point.excess(result) == (old form).own_value(point) }
  claim every count: Int {
    if columns_exist(old form.terms, count) { are_tidy(result.terms, count) }
  }

  claim every point: Point {
    point.meets(result) == compares((old form).own_value(point), relation, rational.zero())
  }

  spec whole = form
  proof rational.negating_twice(form.constant.value())
  row = Row {
    terms: linear.collect_terms(form.terms),
    relation,
    bound: form.constant.neg(),
    source,
  }

  prove every point: Point {
    point.meets(row) == compares(whole.own_value(point), relation, rational.zero())
  } by {
    move_across(point.sum(whole.terms), relation, whole.constant.value())
  }

  row
}

// Returns the sum of the pieces in terms of columns alone.
fn Rewriter.flat_form_of(edit self, pieces: [Piece], pushed: ProofOnly<Direction>) -> Form {
  proved require every piece in pieces { piece.suits(pushed) }
  proved require are_from(pieces, @original)
  claim @extends(old self) and columns_exist(result.terms, @column_count())
  claim if pieces.all(is_linear) { @helpers.size == old @helpers.size }
  claim every trial: Trial {
    if trial.covers(self, old @helpers.size) {
      trial.estimates(pieces, pushed, result.own_value(trial.point))
    }
  }

  form = @form_of(pieces, pushed)
  @flattener.flatten(form)
}

// Returns the sum of the pieces, with a new helper in place of each outermost bend.
fn Rewriter.form_of(edit self, pieces: [Piece], pushed: ProofOnly<Direction>) -> Form {
  proved require every piece in pieces { piece.suits(pushed) }
  proved require are_from(pieces, @original)
  claim @extends(old self) and @holds(result)
  claim if pieces.all(is_linear) { @helpers.size == old @helpers.size }
  claim every trial: Trial {
    if trial.covers(self, old @helpers.size) {
      trial.estimates(pieces, pushed, @value(result, trial.point))
    }
  }

  var form = Form {}
  singles = multiply_out(pieces, pushed, @original)
  proof rational.identities(rational.zero())
  proof rational.order_is_total(rational.zero(), rational.zero())
  for position, piece in singles {
    invariant every trial: Trial {
      if trial.covers(self, old @helpers.size) {
        trial.estimates(singles[..position], pushed, @value(form, trial.point))
      }
    }

    spec before = self
    spec form_before = form
    @add_single(edit form, piece, pushed)
    prove every trial: Trial {
      if trial.covers(self, old @helpers.size) {
        trial.estimates(singles[..position + 1], pushed, @value(form, trial.point))
      }
    } by {
      gain_keeps_estimate(
        trial,
        singles[..position],
        piece,
        pushed,
        before.value(form_before, trial.point),
        @value(form, trial.point),
      )
    }
  }

  form
}

// Adds a constant, a use or a variable to the form, or else a new helper for a bend.
fn Rewriter.add_single(edit self, edit form: Form, piece: Piece, pushed: ProofOnly<Direction>) {
  proved require piece.suits(pushed)
    and is_single(piece.node)
    and piece.is_from(@original)
    and @holds(form)
  claim @extends(old self) and @holds(form)
  claim if is_linear(piece) { @helpers.size == old @helpers.size }
  claim every trial: Trial {
    if trial.covers(self, old @helpers.size) {
      trial.gains(piece, pushed, (old self).value(old form, trial.point), @value(form, trial.point))
    }
  }

  Piece { factor, node } = piece
  proof has_stated_shape(@original, node)
  prove every x: Rational { x.is_at_most(x) } by { rational.order_is_total(x, x) }
  if node.full_tree().constant_value() is some(number) {
    form.add_constant(factor.mul(number))
  } else if node.stated.operator() is :variable(name) {
    if @variables.get(name) is some(column) {
      proof full_tree_stands_in(@original, node, pushed)
      form.add_term(Term { column, coefficient: factor })
    } else {
      slot = @slots.get(name) else panic("a definition is rewritten before its uses")
      prove every trial: Trial {
        if trial.covers(self, @helpers.size) {
          compares(
            trial.at.value(node.full_tree()),
            trial.toward(piece.inward(pushed)),
            @flattener.shared.values(trial.point).of(slot),
          )
        }
      } by {
        prove trial.covers_definition(
          @original.definitions,
          name,
          @flattener.shared.values(trial.point).of(slot),
        )
        rational.order_is_total(trial.at.value(node.full_tree()), trial.at.value(node.full_tree()))
      }

      form.add_use(FormUse { slot, factor })
    }
  } else {
    form.add_term(Term { column: @variables.size + @helpers.size, coefficient: factor })
    @helpers.push(node)
  }
}

// Takes sums and products apart, until each piece is a constant, a name or a bend. The pieces stay
// in order from left to right.
fn multiply_out(
  pieces: [Piece],
  pushed: ProofOnly<Direction>,
  problem: ProofOnly<Problem>,
) -> List<Piece> {
  proved require are_from(pieces, problem)
  proved require every piece in pieces { piece.suits(pushed) }
  claim every piece in result { piece.suits(pushed) and is_single(piece.node) }
  claim if pieces.all(is_linear) { result.all(is_linear) }
  claim are_from(result, problem)
  claim every at: Assignment { worth(at, result) == worth(at, pieces) }

  if pieces.all(piece => is_single(piece.node)) { return pieces }
  var done = List<Piece>(), pending = pieces.reversed()
  prove every at: Assignment {
    worth(at, done).plus(worth(at, pending)) == worth(at, pieces)
  } by {
    reversing_keeps_worth(at, pieces)
    rational.identities(worth(at, pending))
  }

  while pending.pop() is some(piece) {
    invariant every piece in pending { piece.suits(pushed) }
    invariant if pieces.all(is_linear) { done.all(is_linear) and pending.all(is_linear) }
    invariant are_from(done, problem) and are_from(pending, problem)
    invariant every at: Assignment {
      worth(at, done).plus(worth(at, pending)) == worth(at, pieces)
    }

    spec done_before = done
    spec last = piece
    spec rest = pending
    if is_single(piece.node) {
      done.push(piece)
    } else {
      push_arguments(edit pending, piece, pushed, problem)
    }

    prove every at: Assignment {
      worth(at, done).plus(worth(at, pending)) == worth(at, pieces)
    } by {
      piece_changes_lists(at, done_before, rest, last)
    }
  }

  prove every at: Assignment { worth(at, done) == worth(at, pieces) } by {
    rational.identities(worth(at, done))
  }

  done
}

// Pushes a sum's or a product's arguments as pieces, with the first of them on top.
fn push_arguments(
  edit pending: List<Piece>,
  piece: Piece,
  pushed: ProofOnly<Direction>,
  problem: ProofOnly<Problem>,
) {
  proved require piece.is_from(problem) and are_from(pending, problem)
  proved require piece.suits(pushed) and not is_single(piece.node)
  proved require every other in pending { other.suits(pushed) }
  claim every other in pending { other.suits(pushed) }
  claim if is_linear(piece) and (old pending).all(is_linear) { pending.all(is_linear) }
  claim are_from(pending, problem)
  claim every at: Assignment {
    worth(at, pending) == worth(at, old pending).plus(piece.value(at))
  }

  proof has_stated_shape(problem, piece.node)
  var factor = piece.factor
  if piece.node.full_tree().operator() is :times(own) {
    factor = factor.mul(own)
    proof rational.sign_of_product(piece.factor.value(), own.value())
  }

  arguments = piece.node.full_tree().arguments()
  prove every at: Assignment {
    worth(at, pending)
      == worth(at, old pending).plus(scaled_total(at, factor, arguments[arguments.size..]))
  } by {
    rational.identities(factor.value())
    rational.identities(worth(at, pending))
  }

  for position, _ in reverse arguments {
    invariant every other in pending { other.suits(pushed) }
    invariant if is_linear(piece) and (old pending).all(is_linear) { pending.all(is_linear) }
    invariant are_from(pending, problem)
    invariant every at: Assignment {
      worth(at, pending)
        == worth(at, old pending).plus(scaled_total(at, factor, arguments[position..]))
    }

    spec before = pending
    pending.push(Piece { factor, node: piece.node.child(position) })
    prove every at: Assignment {
      worth(at, pending)
        == worth(at, old pending).plus(scaled_total(at, factor, arguments[position..]))
    } by {
      one_more_argument(
        at,
        worth(at, old pending),
        before,
        pending[before.size],
        arguments[position..],
      )
    }
  }

  prove every at: Assignment { piece.value(at) == scaled_total(at, factor, arguments) } by {
    factor_moves_inward(at, piece, factor)
  }
}

fn is_single(node: Subtree) -> Bool {
  node.full_tree().constant_value() is not none
    or node.stated.operator() is :variable(_)
    or node.full_tree().bend() != :linear
}
