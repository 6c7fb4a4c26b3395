// Replaces each bend of a problem with a helper, and holds the helper to the bend's arguments.
//
// The private functions' claims use the definitions in proofs/rewrite.stet, which also outlines the
// proof.
part proofs/rewrite

import ./direction { Direction, relation_of, suits }
import ./expression { Expr }
import ./fraction { Fraction }
import ./linear { Helper, LinearProblem, Row, Source, Term, are_tidy, columns_exist, rows_are_tidy }
import ./meaning { Assignment, Point, compares }
import ./problem { Constraint, NodePath, Problem, Relation }
import ./rational { Rational }

// A subtree times a factor.
data Piece { factor: Fraction, expression: Expr, path: NodePath }

// A sum of terms and a constant. A column may be in it more than once.
data Form { terms: List<Term>, constant: Fraction }

type Columns { variables: Map<Text, Size>, helpers: List<Helper>, original: ProofOnly<Problem> }
  claim every helper in @helpers { @original.has_at(helper.path, helper.expression) }
  claim every helper in @helpers { is_usable_bend(helper.expression) }
  claim every _, column in @variables { column < @variables.size }

// One of the values that a bend chooses among: the argument at this position, times 1 or -1.
data Choice { position: Size, factor: Fraction }

pub fn rewrite(problem: Problem) -> LinearProblem {
  proved require not direction.has_misuse(problem)
  claim meaning.adds_no_solutions(problem, result) and meaning.loses_no_solutions(problem, result)
  claim result.goal == problem.goal and result.has_distinct_variables()
  claim every name: Text {
    result.variables.has(name) == meaning.is_variable_of(problem, name)
  }

  claim result.is_tidy()
  claim meaning.helpers_lead_back(problem, result) and meaning.rows_lead_back(problem, result)
  claim linear.constraints_come_first(result.rows, problem.constraints.size)
  claim if direction.has_no_bends(problem) {
    result.helpers.is_empty() and result.rows.size == problem.constraints.size
  }

  proof labels_are_enough(problem)
  var columns = Columns {
    variables: number_variables(problem),
    helpers: [],
    original: proof_only(problem),
  }

  whole = [Piece { factor: Fraction(1), expression: problem.objective, path: NodePath(:objective) }]
  objective = columns.form_of(whole, proof_only(direction.of_objective(problem.goal)))
  var rows = columns.constraint_rows(problem.constraints)
  columns.add_helper_rows(edit rows)

  spec final = columns
  rewritten = LinearProblem {
    variables: columns.variables.keys(),
    helpers: columns.helpers,
    goal: problem.goal,
    objective: linear.collect_terms(objective.terms),
    offset: objective.constant,
    rows,
  }

  prove every trial: Trial {
    if trial.covers(final, 0) {
      compares(
        trial.at.value(problem.objective),
        trial.toward(direction.of_objective(problem.goal)),
        trial.point.objective(rewritten),
      )
    }
  } by {
    worth_of_one(trial.at, whole[0])
    rational.identities(trial.at.value(problem.objective))
  }

  proof trials_settle_it(problem, rewritten, final)
  proof explained_rows_lead_back(rewritten, final)
  rewritten
}

// A variable gets a column even if it cancels out, so that a solution gives it a value.
fn number_variables(problem: Problem) -> Map<Text, Size> {
  claim is_numbered(result)
  claim every name: Text { result.has(name) == meaning.is_variable_of(problem, name) }

  var variables = Map<Text, Size>()
  number_new_variables(edit variables, problem.objective)
  for constraint in problem.constraints {
    number_new_variables(edit variables, constraint.left)
    number_new_variables(edit variables, constraint.right)
  }

  variables
}

fn number_new_variables(edit variables: Map<Text, Size>, expression: Expr) {
  proved require is_numbered(variables)
  claim is_numbered(variables)
  claim every name: Text {
    variables.has(name) == ((old variables).has(name) or meaning.mentions(expression, name))
  }

  nodes = expression.nodes()
  for position, node in nodes {
    invariant every name: Text {
      variables.has(name)
        == ((old variables).has(name) or meaning.has_variable(nodes[..position], name))
    }

    if node.operator() is :variable(name) and not variables.has(name) {
      variables[name] = variables.size
    }
  }
}

fn Columns.constraint_rows(edit self, constraints: [Constraint]) -> List<Row> {
  proved require constraints.all(is_usable) and identical(constraints, @original.constraints)
  claim @extends(old self) and result.size == constraints.size
  claim rows_are_tidy(result, @count())
  claim @explains(result) and linear.constraints_come_first(result, constraints.size)
  claim if constraints.all(is_linear) { @helpers.size == old @helpers.size }
  claim every trial: Trial {
    if trial.covers(self, old @helpers.size) {
      trial.restates(result, trial.at.meets_all(constraints))
    }
  }

  var rows = List<Row>()
  for index, constraint in constraints { rows.push(@constraint_row(index, constraint)) }
  rows
}

// Compares the left side minus the right side with 0.
fn Columns.constraint_row(edit self, index: Size, constraint: Constraint) -> Row {
  proved require is_usable(constraint)
  proved require identical(@original.constraints.get(index), some(constraint))
  claim @extends(old self) and are_tidy(result.terms, @count())
  claim @explains([result]) and result.source == :constraint(index)
  claim if is_linear(constraint) { @helpers.size == old @helpers.size }
  claim every trial: Trial {
    if trial.covers(self, old @helpers.size) {
      trial.restates([result], trial.at.meets(constraint))
    }
  }

  sides = [
    Piece { factor: Fraction(1), expression: constraint.left, path: NodePath(:left(index)) },
    Piece { factor: Fraction(-1), expression: constraint.right, path: NodePath(:right(index)) },
  ]

  form = @form_of(sides, proof_only(direction.of_left_side(constraint.relation)))
  spec sum = form
  row = form.into_row(constraint.relation, :constraint(index))
  prove every at: Assignment {
    worth(at, sides) == at.value(constraint.left).plus(at.value(constraint.right).negated())
  } by {
    worth_of_one(at, sides[0])
    one_more_piece(at, [sides[0]], sides[1])
    rational.identities(at.value(constraint.left))
  }

  prove every trial: Trial {
    if trial.is_exact(self) { trial.at.explains(row, trial.point, @original, @helpers) }
  }

  prove every trial: Trial {
    if trial.covers(self, old @helpers.size) { trial.restates([row], trial.at.meets(constraint)) }
  } by {
    difference_restates(
      trial,
      row,
      trial.at.value(constraint.left),
      trial.at.value(constraint.right),
      sum.value(trial.point),
    )
  }

  row
}

// A helper's rows may bring in more helpers, which then get their turn.
fn Columns.add_helper_rows(edit self, edit rows: List<Row>) {
  proved require @accounts_for(rows)
  claim @extends(old self) and @accounts_for(rows)
  claim if old @helpers.is_empty() { @helpers.is_empty() and rows.size == old rows.size }
  claim every trial: Trial { trial.is_held(self, @helpers.size, old rows, rows) }

  var next: Size = 0
  while next < @helpers.size {
    // The rows so far hold the first helpers in place, provided that the later ones are.
    invariant every trial: Trial { trial.is_held(self, next, old rows, rows) }

    spec before = self
    spec rows_before = rows
    added = @helper_rows(next)
    spec new_rows = added
    proof rows_stay_explained(before, self, rows, added)
    rows.append(added)
    prove every trial: Trial { trial.is_held(self, next + 1, old rows, rows) } by {
      one_more_is_held(trial, before, self, next, old rows, rows_before, new_rows)
    }

    next += 1
  }
}

fn Columns.helper_rows(edit self, index: Size) -> List<Row> {
  proved require index < @helpers.size
  claim @extends(old self) and rows_are_tidy(result, @count())
  claim @explains(result) and result.all(row => row.source is :helper(_, _))
  claim every trial: Trial {
    if trial.covers(self, old @helpers.size) {
      trial.restates(result, trial.bounds(old self, index))
    }
  }

  spec bend = @helpers[index].expression
  spec column = @variables.size + index
  options = choices(@helpers[index].expression)
  var rows = List<Row>()
  for position, choice in options {
    invariant every trial: Trial {
      if trial.covers(self, old @helpers.size) {
        trial.restates(
          rows,
          bounds_all(trial.at, bend, options[..position], trial.point.of(column)),
        )
      }
    }

    spec before = self
    row = @choice_row(index, choice)
    proof rows_stay_explained(before, self, rows, [row])
    rows.push(row)
  }

  rows
}

// Compares the choice minus the helper with 0.
fn Columns.choice_row(edit self, index: Size, choice: Choice) -> Row {
  spec bend = old @helpers[index].expression
  spec column = old @variables.size + index

  proved require index < @helpers.size and choice.is_usable_in(bend)
  claim @extends(old self) and are_tidy(result.terms, @count())
  claim @explains([result]) and result.source is :helper(_, _)
  claim every trial: Trial {
    if trial.covers(self, old @helpers.size) {
      trial.restates([result], choice.is_bounded(trial.at, bend, trial.point.of(column)))
    }
  }

  helper = @helpers[index]
  argument = helper.expression.arguments()[choice.position]
  path = helper.path.child(choice.position)
  pieces = [Piece { factor: choice.factor, expression: argument, path }]
  var form = @form_of(pieces, proof_only(side(bend)))
  spec without_helper = form
  form.terms.push(Term { column: @variables.size + index, coefficient: Fraction(-1) })
  spec sum = form
  relation: Relation = if helper.expression.bend() == :convex { :at_most } else { :at_least }
  row = form.into_row(relation, :helper(index, choice.position))
  prove every trial: Trial {
    if trial.is_exact(self) { trial.at.explains(row, trial.point, @original, @helpers) }
  } by {
    worth_of_one(trial.at, pieces[0])
    term_joins_form(trial.point, without_helper, sum, sum.terms[sum.terms.size - 1])
    rational.identities(trial.at.value(argument))
  }

  prove every trial: Trial {
    if trial.covers(self, old @helpers.size) {
      trial.restates([row], choice.is_bounded(trial.at, bend, trial.point.of(column)))
    }
  } by {
    limit = trial.point.of(column)
    piece = pieces[0]
    term_joins_form(trial.point, without_helper, sum, sum.terms[sum.terms.size - 1])
    meaning.estimates_add(
      piece.value(trial.at),
      without_helper.value(trial.point),
      limit.negated(),
      limit.negated(),
      trial.toward(side(bend)),
    )
    rational.order_is_total(limit.negated(), limit.negated())
    difference_restates(trial, row, piece.value(trial.at), limit, sum.value(trial.point))
  }

  row
}

fn choices(bend: Expr) -> List<Choice> {
  proved require is_usable_bend(bend)
  claim every choice in result { choice.is_usable_in(bend) }
  claim every at: Assignment {
    every limit: Rational {
      bounds_all(at, bend, result, limit)
        == compares(at.value(bend), relation_of(side(bend)), limit)
    }
  }

  options: List<Choice> = if bend.operator() is :absolute {
    [Choice { position: 0, factor: Fraction(1) }, Choice { position: 0, factor: Fraction(-1) }]
  } else {
    List.filled_by(bend.arguments().size, position => Choice { position, factor: Fraction(1) })
  }

  prove every at: Assignment {
    every limit: Rational {
      bounds_all(at, bend, options, limit)
        == compares(at.value(bend), relation_of(side(bend)), limit)
    }
  } by {
    choices_bound_the_bend(at, bend, options, limit)
  }

  options
}

fn Form.into_row(take self, relation: Relation, source: Source) -> Row {
  claim result.relation == relation and result.source == source
  claim every point: Point { point.excess(result) == (old self).value(point) }
  claim every count: Int {
    if columns_exist(old @terms, count) { are_tidy(result.terms, count) }
  }

  claim every point: Point {
    point.meets(result) == compares((old self).value(point), relation, rational.zero())
  }

  spec form = self
  proof rational.negating_twice(@constant.value())
  row = Row { terms: linear.collect_terms(@terms), relation, bound: @constant.neg(), source }
  prove every point: Point {
    point.meets(row) == compares(form.value(point), relation, rational.zero())
  } by {
    move_across(point.sum(form.terms), relation, form.constant.value())
  }

  row
}

// Returns the sum of the pieces, with a new helper in place of each outermost bend.
fn Columns.form_of(edit self, pieces: [Piece], pushed: ProofOnly<Direction>) -> Form {
  proved require every piece in pieces { piece.suits(pushed) }
  proved require are_from(pieces, @original)
  claim @extends(old self) and columns_exist(result.terms, @count())
  claim if pieces.all(is_flat) { @helpers.size == old @helpers.size }
  claim every trial: Trial {
    if trial.covers(self, old @helpers.size) { trial.estimates(pieces, pushed, result) }
  }

  var form = Form { terms: [], constant: Fraction(0) }
  singles = multiply_out(pieces, pushed)
  proof rational.identities(rational.zero())
  proof rational.order_is_total(rational.zero(), rational.zero())
  for position, piece in singles {
    invariant every trial: Trial {
      if trial.covers(self, old @helpers.size) {
        trial.estimates(singles[..position], pushed, form)
      }
    }

    spec before = self
    spec form_before = form
    if piece.expression.constant_value() is some(number) {
      form.constant = form.constant.add(piece.factor.mul(number))
    } else {
      form.terms.push(Term { column: @column_for(piece, pushed), coefficient: piece.factor })
    }

    prove every trial: Trial {
      if trial.covers(self, old @helpers.size) {
        trial.estimates(singles[..position + 1], pushed, form)
      }
    } by {
      covers_both_parts(trial, before, self, old @helpers.size)
      prove singles[..position + 1] == singles[..position] + [piece]
      if piece.expression.constant_value() is not none {
        constant_keeps_estimate(trial, singles[..position], piece, pushed, form_before, form)
      } else {
        term_keeps_estimate(
          trial,
          singles[..position],
          piece,
          pushed,
          form_before,
          form,
          form.terms[form.terms.size - 1],
        )
      }
    }
  }

  form
}

// Returns a variable's column, or adds one for a bend.
fn Columns.column_for(edit self, piece: Piece, pushed: ProofOnly<Direction>) -> Size {
  proved require piece.suits(pushed)
    and is_single(piece.expression)
    and piece.expression.constant_value() is none
  proved require piece.is_from(@original)
  claim @extends(old self) and result < @count()
  claim if is_flat(piece) { @helpers.size == old @helpers.size }
  claim every trial: Trial {
    if trial.covers(self, old @helpers.size) {
      compares(
        trial.at.value(piece.expression),
        trial.toward(piece.inward(pushed)),
        trial.point.of(result),
      )
    }
  }

  if piece.expression.operator() is :variable(name) {
    return @variables.get(name) else panic("every variable was numbered")
  }

  column = @variables.size + @helpers.size
  @helpers.push(Helper { expression: piece.expression, path: piece.path })
  column
}

// Takes sums and products apart, until each piece is a constant, a variable or a bend. The pieces
// stay in order from left to right.
fn multiply_out(pieces: [Piece], pushed: ProofOnly<Direction>) -> List<Piece> {
  proved require every piece in pieces { piece.suits(pushed) }
  claim every piece in result { piece.suits(pushed) and is_single(piece.expression) }
  claim if pieces.all(is_flat) { result.all(is_flat) }
  claim every problem: Problem {
    if are_from(pieces, problem) { are_from(result, problem) }
  }

  claim every at: Assignment { worth(at, result) == worth(at, pieces) }

  var done = List<Piece>(), pending = pieces.reversed()
  prove every at: Assignment {
    worth(at, done).plus(worth(at, pending)) == worth(at, pieces)
  } by {
    reversing_keeps_worth(at, pieces)
    rational.identities(worth(at, pending))
  }

  while pending.pop() is some(piece) {
    invariant every piece in pending { piece.suits(pushed) }
    invariant if pieces.all(is_flat) { done.all(is_flat) and pending.all(is_flat) }
    invariant every problem: Problem {
      if are_from(pieces, problem) { are_from(done, problem) and are_from(pending, problem) }
    }

    invariant every at: Assignment {
      worth(at, done).plus(worth(at, pending)) == worth(at, pieces)
    }

    spec done_before = done
    spec last = piece
    spec rest = pending
    if is_single(piece.expression) {
      done.push(piece)
    } else {
      push_arguments(edit pending, piece, pushed)
    }

    prove every at: Assignment {
      worth(at, done).plus(worth(at, pending)) == worth(at, pieces)
    } by {
      piece_changes_lists(at, done_before, rest, last)
    }
  }

  prove every at: Assignment { worth(at, done) == worth(at, pieces) } by {
    rational.identities(worth(at, done))
  }

  done
}

// Pushes a sum's or a product's arguments as pieces, with the first of them on top.
fn push_arguments(edit pending: List<Piece>, piece: Piece, pushed: ProofOnly<Direction>) {
  proved require piece.suits(pushed) and not is_single(piece.expression)
  proved require every other in pending { other.suits(pushed) }
  claim every other in pending { other.suits(pushed) }
  claim if is_flat(piece) and (old pending).all(is_flat) { pending.all(is_flat) }
  claim every problem: Problem {
    if piece.is_from(problem) and are_from(old pending, problem) { are_from(pending, problem) }
  }

  claim every at: Assignment {
    worth(at, pending) == worth(at, old pending).plus(piece.value(at))
  }

  var factor = piece.factor
  if piece.expression.operator() is :times(own) {
    factor = factor.mul(own)
    proof rational.sign_of_product(piece.factor.value(), own.value())
  }

  arguments = piece.expression.arguments()
  prove every at: Assignment {
    worth(at, pending)
      == worth(at, old pending).plus(scaled_total(at, factor, arguments[arguments.size..]))
  } by {
    rational.identities(factor.value())
    rational.identities(worth(at, pending))
  }

  for position, argument in reverse arguments {
    invariant every other in pending { other.suits(pushed) }
    invariant if is_flat(piece) and (old pending).all(is_flat) { pending.all(is_flat) }
    invariant every problem: Problem {
      if piece.is_from(problem) and are_from(old pending, problem) { are_from(pending, problem) }
    }

    invariant every at: Assignment {
      worth(at, pending)
        == worth(at, old pending).plus(scaled_total(at, factor, arguments[position..]))
    }

    spec before = pending
    pending.push(Piece { factor, expression: argument, path: piece.path.child(position) })
    prove every at: Assignment {
      worth(at, pending)
        == worth(at, old pending).plus(scaled_total(at, factor, arguments[position..]))
    } by {
      one_more_argument(
        at,
        worth(at, old pending),
        before,
        pending[before.size],
        arguments[position..],
      )
    }
  }

  prove every at: Assignment { piece.value(at) == scaled_total(at, factor, arguments) } by {
    factor_moves_inward(at, piece, factor)
  }
}

fn is_single(expression: Expr) -> Bool {
  expression.constant_value() is not none
    or expression.operator() is :variable(_)
    or expression.bend() != :linear
}
