// Replaces each bend of a problem with a helper, and holds the helper to the bend's arguments.
import ./direction
import ./expression { Expr }
import ./fraction { Fraction }
import ./linear { Helper, LinearProblem, Row, Source, Term }
import ./problem { Constraint, NodePath, Problem, Relation }

// A subtree times a factor.
data Piece { factor: Fraction, expression: Expr, path: NodePath }

// A sum of terms and a constant. A column may be in it more than once.
data Form { terms: List<Term>, constant: Fraction }

type Columns { variables: Map<Text, Size>, helpers: List<Helper> }

// One of the values that a bend chooses among: the argument at this position, times 1 or -1.
data Choice { position: Size, factor: Fraction }

pub fn rewrite(problem: Problem) -> LinearProblem fails direction.Refusal {
  direction.check(problem)

  var columns = Columns { variables: number_variables(problem), helpers: [] }
  objective = columns.form_of([
    Piece { factor: Fraction(1), expression: problem.objective, path: NodePath(:objective) },
  ])

  var rows = List<Row>()
  for index, constraint in problem.constraints {
    rows.push(columns.constraint_row(index, constraint))
  }

  // A helper's rows may bring in more helpers, which then get their turn.
  var next: Size = 0
  while next < columns.helpers.size {
    for choice in choices(columns.helpers[next].expression) {
      rows.push(columns.helper_row(next, choice))
    }

    next += 1
  }

  LinearProblem {
    variables: columns.variables.keys(),
    helpers: columns.helpers,
    goal: problem.goal,
    objective: linear.collect_terms(objective.terms),
    offset: objective.constant,
    rows,
  }
}

// A variable gets a column even if it cancels out, so that a solution gives it a value.
fn number_variables(problem: Problem) -> Map<Text, Size> {
  var variables = Map<Text, Size>()
  number_new_variables(edit variables, problem.objective)
  for constraint in problem.constraints {
    number_new_variables(edit variables, constraint.left)
    number_new_variables(edit variables, constraint.right)
  }

  variables
}

fn number_new_variables(edit variables: Map<Text, Size>, expression: Expr) {
  for node in expression.nodes() {
    if node.operator() is :variable(name) and not variables.has(name) {
      variables[name] = variables.size
    }
  }
}

// Compares the left side minus the right side with 0.
fn Columns.constraint_row(edit self, index: Size, constraint: Constraint) -> Row {
  form = @form_of([
    Piece { factor: Fraction(1), expression: constraint.left, path: NodePath(:left(index)) },
    Piece { factor: Fraction(-1), expression: constraint.right, path: NodePath(:right(index)) },
  ])

  form.into_row(constraint.relation, :constraint(index))
}

// Compares the choice minus the helper with 0.
fn Columns.helper_row(edit self, index: Size, choice: Choice) -> Row {
  helper = @helpers[index]
  argument = helper.expression.arguments()[choice.position]
  path = helper.path.child(choice.position)
  var form = @form_of([Piece { factor: choice.factor, expression: argument, path }])
  form.terms.push(Term { column: @variables.size + index, coefficient: Fraction(-1) })
  relation: Relation = if helper.expression.bend() == :convex { :at_most } else { :at_least }
  form.into_row(relation, :helper(index, choice.position))
}

fn choices(bend: Expr) -> List<Choice> {
  if bend.operator() is :absolute {
    return [
      Choice { position: 0, factor: Fraction(1) },
      Choice { position: 0, factor: Fraction(-1) },
    ]
  }

  List.filled_by(bend.arguments().size, position => Choice { position, factor: Fraction(1) })
}

fn Form.into_row(take self, relation: Relation, source: Source) -> Row {
  Row { terms: linear.collect_terms(@terms), relation, bound: @constant.neg(), source }
}

// Returns the sum of the pieces, with a new helper in place of each outermost bend.
fn Columns.form_of(edit self, pieces: [Piece]) -> Form {
  var form = Form { terms: [], constant: Fraction(0) }
  for Piece { factor, expression, path } in multiply_out(pieces) {
    if expression.constant_value() is some(number) {
      form.constant = form.constant.add(factor.mul(number))
    } else if expression.operator() is :variable(name) {
      column = @variables.get(name) else panic("every variable was numbered")
      form.terms.push(Term { column, coefficient: factor })
    } else {
      form.terms.push(Term { column: @variables.size + @helpers.size, coefficient: factor })
      @helpers.push(Helper { expression, path })
    }
  }

  form
}

// Takes sums and products apart, until each piece is a constant, a variable or a bend. The pieces
// stay in order from left to right.
fn multiply_out(pieces: [Piece]) -> List<Piece> {
  var done = List<Piece>(), pending = pieces.reversed()
  while pending.pop() is some(piece) {
    if is_single(piece.expression) {
      done.push(piece)
      continue
    }

    factor = if piece.expression.operator() is :times(own) {
      piece.factor.mul(own)
    } else {
      piece.factor
    }

    for position, argument in reverse piece.expression.arguments() {
      pending.push(Piece { factor, expression: argument, path: piece.path.child(position) })
    }
  }

  done
}

fn is_single(expression: Expr) -> Bool {
  expression.constant_value() is not none
    or expression.operator() is :variable(_)
    or expression.bend() != :linear
}
