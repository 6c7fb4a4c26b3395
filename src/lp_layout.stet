// What a problem's LP text has to be, for the claims on the code that writes it. None of this is
// ever compiled.
import ./decimals
import ./fraction { Fraction }
import ./linear { LinearProblem, Row, Term }

pub spec fn can_be_written(problem: LinearProblem) -> Bool {
  count = problem.variables.size + problem.helpers.size
  count > 0
    and can_write_sum(problem.objective, count)
    and has_decimal(problem.offset)
    and every row in problem.rows { can_write_row(row, count) }
}

pub spec fn can_write_row(row: Row, column_count: Int) -> Bool {
  can_write_sum(row.terms, column_count) and has_decimal(row.bound)
}

pub spec fn can_write_sum(terms: [Term], column_count: Int) -> Bool {
  every j, term in terms {
    term.column < column_count
      and (j == 0 or terms[j - 1].column < term.column)
      and has_decimal(term.coefficient)
  }
}

pub spec fn has_decimal(number: Fraction) -> Bool { decimals.exact_text(number) is not none }

// `exact_text` has its own claim, that this is the number's exact value.
pub spec fn spelled(number: Fraction) -> [u8] {
  if decimals.exact_text(number) is some(text) { text.bytes } else { [] }
}

pub spec fn whole_text(problem: LinearProblem) -> [u8] {
  (if problem.goal == :minimize { "Minimize\n" } else { "Maximize\n" })
    + objective_text(problem.objective, spelled(problem.offset))
    + "Subject To\n"
    + rows_text(problem.rows)
    + "Bounds\n"
    + bounds_text(problem.variables.size + problem.helpers.size)
    + "End\n"
}

pub spec fn objective_text(terms: [Term], constant: [u8]) -> [u8] {
  " obj: "
    + sum_text(terms)
    + (if constant == "0" {
      []
    } else {
      sign_text(max(terms.size, 1) + 1, constant) + unsigned(constant)
    })
    + "\n"
}

pub spec fn rows_text(rows: [Row]) -> [u8] {
  last = rows.last() else return []
  rows_text(rows[..rows.size - 1]) + row_text(rows.size - 1, last)
}

pub spec fn row_text(index: Int, row: Row) -> [u8] {
  relation = match row.relation {
    :at_most => " <= "
    :at_least => " >= "
    :equal => " = "
  }

  " r" + signed_decimal(index) + ": " + sum_text(row.terms) + relation + spelled(row.bound) + "\n"
}

pub spec fn bounds_text(column_count: Int) -> [u8] {
  if column_count <= 0 { return [] }
  bounds_text(column_count - 1) + " c" + signed_decimal(column_count - 1) + " free\n"
}

pub spec fn sum_text(terms: [Term]) -> [u8] {
  if terms.size == 0 { "0 c0" } else { terms_text(terms) }
}

pub spec fn terms_text(terms: [Term]) -> [u8] {
  last = terms.last() else return []
  terms_text(terms[..terms.size - 1])
    + term_text(terms.size, spelled(last.coefficient), last.column)
}

pub spec fn term_text(nth: Int, coefficient: [u8], column: Int) -> [u8] {
  factor = if coefficient == "1" or coefficient == "-1" { [] } else { unsigned(coefficient) + " " }
  sign_text(nth, coefficient) + factor + "c" + signed_decimal(column)
}

// Terms are counted from 1, so a line begins with the 9th, the 17th and so on.
pub spec fn sign_text(nth: Int, number: [u8]) -> [u8] {
  is_negative = number.starts_with("-")
  if nth == 1 {
    return if is_negative { "-" } else { "" }
  }

  (if nth % 8 == 1 { "\n  " } else { " " }) + (if is_negative { "- " } else { "+ " })
}

spec fn unsigned(number: [u8]) -> [u8] {
  if number.starts_with("-") { number[1..] } else { number }
}

pub proof fn every_column_is_free(problem: LinearProblem) {
  spec count = problem.variables.size + problem.helpers.size

  claim every column in 0..count {
    whole_text(problem).contains(" c" + signed_decimal(column) + " free\n")
  } by {
    bound_follows_earlier_ones(count, column)
  }
}

proof fn bound_follows_earlier_ones(count: Int, column: Int) {
  require 0 <= column < count
  claim appears_at(
    bounds_text(count),
    " c" + signed_decimal(column) + " free\n",
    bounds_text(column).size,
  )

  if column < count - 1 { bound_follows_earlier_ones(count - 1, column) }
}
