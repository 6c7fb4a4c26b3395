// Short ways to state a problem, for every test and script. This isn't a .tests file, since the
// scripts in test/ couldn't import one.
import linform { Definition, Expr, Fraction, Problem, Term, linearize }

pub fn v(name: Str) -> Expr { Expr.variable(name) }
pub fn x() -> Expr { v("x") }
pub fn y() -> Expr { v("y") }

pub fn named(name: Str, formula: Expr) -> Definition { Definition { name, formula } }

// Adds a definition to the list, and returns a use of it.
pub fn define(edit list: List<Definition>, name: Str, formula: Expr) -> Expr {
  list.push(named(name, formula))
  v(name)
}

pub fn numbers(pairs: [(Text, Int)]) -> Map<Text, Fraction> {
  Map.of(pairs, ((name, number)) => (name, Fraction(number)))
}

pub fn term(column: Size, coefficient: Int) -> Term {
  Term { column, coefficient: Fraction(coefficient) }
}

// Returns the message with which the problem is refused.
pub fn complaint(problem: Problem) -> Text {
  _ = linearize(problem) catch refusal { return "{refusal}" }
  panic("it should have been refused")
}
