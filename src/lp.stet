// Writes a linear problem in the LP format that solvers read.
import ./decimals
import ./fraction { Fraction }
import ./linear { LinearProblem, Row, Term }

// Why a problem has no LP text. Only one that was built or edited by hand can have a bad column,
// which is one that doesn't exist, or that doesn't come after the one before it in its sum.
pub type Unwritable = no_columns | no_exact_decimal(Place, Fraction) | bad_column(Place, Size)

pub type Place = objective | row(Size)

Unwritable is Shown {
  fn text(self) -> Text {
    match self {
      :no_columns => "there's no LP text, since the problem has no columns"
      :no_exact_decimal(place, number) =>
        "there's no LP text, since {number} in {place} has no exact decimal"
      :bad_column(place, column) =>
        "there's no LP text, since column {column} in {place} is unknown, repeated or out of order"
    }
  }
}

Place is Shown {
  fn text(self) -> Text {
    match self {
      :objective => "the objective"
      :row(index) => "row {index}"
    }
  }
}

const terms_per_line = 8

pub fn text(problem: LinearProblem) -> Text fails Unwritable {
  column_count = problem.column_count()
  if column_count == 0 { fail :no_columns }

  var out: Text = match problem.goal {
    :minimize => "Minimize\n obj: "
    :maximize => "Maximize\n obj: "
  }

  add_sum(edit out, problem.objective, column_count, :objective)
  if not problem.offset.is_zero() {
    // An empty sum was written as one term.
    out.add(separator(max(problem.objective.size, 1), problem.offset))
    out.add(magnitude(problem.offset, :objective))
  }

  out.add("\nSubject To\n")
  for index, row in problem.rows { add_row(edit out, index, row, column_count) }

  out.add("Bounds\n")
  for column in 0..column_count { out.add(" c{column} free\n") }
  out.add("End\n")
  out
}

fn add_row(edit out: Text, index: Size, row: Row, column_count: Int) fails Unwritable {
  out.add(" r{index}: ")
  add_sum(edit out, row.terms, column_count, :row(index))
  bound = decimals.exact_text(row.bound) else fail :no_exact_decimal(:row(index), row.bound)
  out.add(" {row.relation.symbol} {bound}\n")
}

fn add_sum(edit out: Text, terms: [Term], column_count: Int, place: Place) fails Unwritable {
  if terms.is_empty() { out.add("0 c0") }
  for position, term in terms {
    if term.column >= column_count or (position > 0 and term.column <= terms[position - 1].column) {
      fail :bad_column(place, term.column)
    }

    out.add(separator(position, term.coefficient))
    factor = magnitude(term.coefficient, place)
    if factor != "1" { out.add("{factor} ") }
    out.add("c{term.column}")
  }
}

// What comes before the term that has this position in a sum, up to and including its sign.
fn separator(position: Size, number: Fraction) -> Str {
  is_negative = number.sign() < 0
  if position == 0 {
    return if is_negative { "-" } else { "" }
  }

  if position % terms_per_line == 0 {
    return if is_negative { "\n  - " } else { "\n  + " }
  }

  if is_negative { " - " } else { " + " }
}

fn magnitude(number: Fraction, place: Place) -> Text fails Unwritable {
  decimals.exact_text(number.abs()) else fail :no_exact_decimal(place, number)
}
