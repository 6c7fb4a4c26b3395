// Writes a linear problem in the LP format that solvers read.
import ./decimals
import ./fraction { Fraction }
import ./linear { LinearProblem, Row, Term }
import ./lp_layout as layout

// Why a problem has no LP text. Only one that was built or edited by hand can have a bad column,
// which is one that doesn't exist, or that doesn't come after the one before it in its sum.
pub type Unwritable = no_columns | no_exact_decimal(Place, Fraction) | bad_column(Place, Size)

pub type Place = objective | row(Size)

Unwritable is Shown {
  fn text(self) -> Text {
    match self {
      :no_columns => "there's no LP text, since the problem has no columns"
      :no_exact_decimal(place, number) =>
        "there's no LP text, since {number} in {place} has no exact decimal"
      :bad_column(place, column) =>
        "there's no LP text, since column {column} in {place} is unknown, repeated or out of order"
    }
  }
}

Place is Shown {
  fn text(self) -> Text {
    match self {
      :objective => "the objective"
      :row(index) => "row {index}"
    }
  }
}

const terms_per_line = 8

pub fn text(problem: LinearProblem) -> Text fails Unwritable {
  claim succeeds == layout.can_be_written(problem)
  claim if succeeds { result.bytes == layout.whole_text(problem) }

  column_count = problem.column_count()
  if column_count == 0 { fail :no_columns }

  var out: Text = match problem.goal {
    :minimize => "Minimize\n"
    :maximize => "Maximize\n"
  }

  add_objective(edit out, problem.objective, problem.offset, column_count)
  out.add("Subject To\n")
  add_rows(edit out, problem.rows, column_count)
  out.add("Bounds\n")
  add_bounds(edit out, column_count)
  out.add("End\n")
  out
}

fn add_objective(edit out: Text, terms: [Term], offset: Fraction, column_count: Int)
    fails Unwritable {
  claim succeeds == (layout.can_write_sum(terms, column_count) and layout.has_decimal(offset))
  claim if succeeds {
    out.bytes == (old out).bytes + layout.objective_text(terms, layout.spelled(offset))
  }

  out.add(" obj: ")
  add_sum(edit out, terms, column_count, :objective)
  constant = spell(offset, :objective)
  if constant != "0" {
    // An empty sum was written as one term.
    out.add(separator(max(terms.size, 1), constant))
    out.add(constant.trim_prefix("-"))
  }

  out.add("\n")
}

fn add_rows(edit out: Text, rows: [Row], column_count: Int) fails Unwritable {
  claim succeeds == every row in rows { layout.can_write_row(row, column_count) }
  claim if succeeds { out.bytes == (old out).bytes + layout.rows_text(rows) }

  for index, row in rows {
    invariant every done in rows[..index] { layout.can_write_row(done, column_count) }
    invariant out.bytes == (old out).bytes + layout.rows_text(rows[..index])

    out.add(" r{index}: ")
    add_sum(edit out, row.terms, column_count, :row(index))
    out.add(" {row.relation.symbol} {spell(row.bound, :row(index))}\n")
  }
}

fn add_bounds(edit out: Text, column_count: Int) {
  claim out.bytes == (old out).bytes + layout.bounds_text(column_count)

  for column in 0..column_count { out.add(" c{column} free\n") }
}

fn add_sum(edit out: Text, terms: [Term], column_count: Int, place: Place) fails Unwritable {
  claim succeeds == layout.can_write_sum(terms, column_count)
  claim if succeeds { out.bytes == (old out).bytes + layout.sum_text(terms) }

  for position, term in terms {
    invariant out.bytes == (old out).bytes + layout.terms_text(terms[..position])

    if term.column >= column_count or (position > 0 and term.column <= terms[position - 1].column) {
      fail :bad_column(place, term.column)
    }

    add_term(edit out, position, spell(term.coefficient, place), term.column)
  }

  if terms.is_empty() { out.add("0 c0") }
}

fn add_term(edit out: Text, position: Size, coefficient: Str, column: Size) {
  claim out.bytes == (old out).bytes + layout.term_text(position + 1, coefficient, column)

  out.add(separator(position, coefficient))
  factor = coefficient.trim_prefix("-")
  if factor != "1" { out.add("{factor} ") }
  out.add("c{column}")
}

// What comes before the term that has this position in a sum, up to and including its sign.
fn separator(position: Size, number: Str) -> Str {
  claim result.bytes == layout.sign_text(position + 1, number)

  (plus, minus) = if position == 0 {
    ("", "-")
  } else if position % terms_per_line == 0 {
    ("\n  + ", "\n  - ")
  } else {
    (" + ", " - ")
  }

  if number.starts_with("-") { minus } else { plus }
}

fn spell(number: Fraction, place: Place) -> Text fails Unwritable {
  decimals.exact_text(number) else fail :no_exact_decimal(place, number)
}
