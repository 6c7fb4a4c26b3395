import /tests/shorthand { term }

test "like terms are added up, and those that cancel are left out" {
  terms = [term(2, 1), term(0, 5), term(1, 3), term(2, -1), term(0, 1), term(2, 4), term(1, -3)]
  expect collect_terms(terms.list()) == [term(0, 6), term(2, 4)]
}

type Few = Int where 0 <= it <= 3
type Tiny = Int where -2 <= it <= 2

test "collecting terms agrees with a dense row" (entries: List<(Few, Tiny)>) {
  var dense = [0; 4], expected = List<Term>()
  for (column, coefficient) in entries { dense[column] += coefficient }
  for column, coefficient in dense {
    if coefficient != 0 { expected.push(term(column, coefficient)) }
  }

  expect collect_terms(entries.map(((column, coefficient)) => term(column, coefficient)))
    == expected
}

fn sample() -> LinearProblem {
  LinearProblem {
    variables: ["x", "y"],
    helpers: [Helper { expression: Expr.variable("x").abs(), path: NodePath(:objective).child(1) }],
    goal: :minimize,
    objective: [term(1, -2), term(2, 1)],
    offset: Fraction(-1, 2),
    rows: [
      Row { terms: [], relation: :equal, bound: Fraction(1), source: :constraint(0) },
      Row {
        terms: [term(0, -1), term(2, -1)],
        relation: :at_most,
        bound: Fraction(0),
        source: :helper(0, 0),
      },
    ],
  }
}

test "a linear problem prints its rows, and where its helpers are from" {
  expect "{sample()}" == """
    minimize -2 y + #0 - 1/2
      0 = 1
      -x - #0 <= 0
    #0 is objective[1]
    """
}

test "a helper's long path is printed as a count and its last 16 steps" {
  (depth, skipped) = each((16, ""), (17, "[1 step]"), (100, "[84 steps]"))
  var rewritten = sample(), path = NodePath(:right(7))
  for position in 0..depth { path = path.child(position) }
  rewritten.helpers[0].path = path

  steps = List.filled_by(depth, position => "[{position}]")
  expect "{rewritten}".ends_with(
    "#0 is constraints[7].right{skipped}{steps.last_items(16).join("")}"
  )
  expect "{path}" == "constraints[7].right{steps.join("")}"
}

test "dropping the helpers leaves each variable's value" {
  expect sample().drop_helpers([1.5, -2.0, 9.0])
    == Map<Text, F64>.of_pairs([("x", 1.5), ("y", -2.0)])
  expect sample().drop_helpers([1.5, -2.0]) fails WrongSize { columns: 3, values: 2 }
}
