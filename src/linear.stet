// The linear problem that a solver is given, and the way back from it.
import ./expression { Expr }
import ./fraction { Fraction }
import ./lp { Unwritable }
import ./lp_layout
import ./meaning { Point }
import ./notation
import ./problem { Goal, NodePath, Relation }
import ./rational

// The columns are the variables and then the helpers, counted from 0. Every column is free: it may
// be negative, which many solvers have to be told.
//
// Each list of terms is in order of column, with no column twice and no coefficient of 0.
pub data LinearProblem {
  variables: List<Text>,
  helpers: List<Helper>,
  goal: Goal,
  objective: List<Term>,
  offset: Fraction,  // The objective's constant. `objective` leaves it out, but the LP text has it.
  rows: List<Row>,   // One for each constraint, in the same order, and then those of each helper.
}

pub data Term { column: Size, coefficient: Fraction }

// Says that the sum of the terms is at most, at least or equal to the bound.
pub data Row { terms: List<Term>, relation: Relation, bound: Fraction, source: Source }

// A row either restates the constraint that has this index, or ties the helper that has the first
// index to the argument that has the second.
pub type Source = constraint(Size) | helper(Size, Size)

// A column that stands for a maximum, a minimum or an absolute value. A solver may leave slack in a
// helper that doesn't affect the best value, so have the problem evaluate the expression to get its
// true value.
pub data Helper { expression: Expr, path: NodePath }

pub data WrongSize { columns: Int, values: Int }

WrongSize is Shown {
  fn text(self) -> Text {
    "the solution has {@values} values, but there are {@columns} columns"
  }
}

pub fn LinearProblem.column_count(self) -> Int { @variables.size + @helpers.size }

pub spec fn LinearProblem.has_distinct_variables(self) -> Bool {
  every j in 0..@variables.size {
    every i in 0..j { @variables[i] != @variables[j] }
  }
}

pub spec fn LinearProblem.is_tidy(self) -> Bool {
  count = @variables.size + @helpers.size
  are_tidy(@objective, count) and rows_are_tidy(@rows, count)
}

pub spec fn rows_are_tidy(rows: [Row], column_count: Int) -> Bool {
  every row in rows { are_tidy(row.terms, column_count) }
}

pub spec fn are_tidy(terms: [Term], column_count: Int) -> Bool {
  columns_exist(terms, column_count) and are_collected(terms)
}

pub spec fn columns_exist(terms: [Term], column_count: Int) -> Bool {
  every term in terms { term.column < column_count }
}

// The terms are in order of column, with no column twice and no coefficient of 0.
pub spec fn are_collected(terms: [Term]) -> Bool {
  opaque
  every j, term in terms {
    term.coefficient.value().numerator != 0 and every i in 0..j { terms[i].column < term.column }
  }
}

// The rows begin with one for each of this many constraints, in order, and the rest are helpers'.
pub spec fn constraints_come_first(rows: [Row], count: Int) -> Bool {
  rows.size >= count and every index, row in rows {
    match row.source {
      :constraint(own) => own == index and index < count
      :helper(_, _) => index >= count
    }
  }
}

// Returns the text of an LP file, in which column j is `cj`, row i is `ri`, and every column is
// free. Nothing is rounded, so it fails on a number such as 1/3.
pub fn LinearProblem.lp_text(self) -> Text fails Unwritable {
  claim succeeds == lp_layout.can_be_written(self)
  claim if succeeds { result.bytes == lp_layout.whole_text(self) }

  // A solver never meets a column that it would take to be at least 0.
  claim if succeeds {
    columns_exist(@objective, @column_count())
      and every row in @rows { columns_exist(row.terms, @column_count()) }
  }

  claim if succeeds {
    every column in 0..@column_count() { result.contains(" c{column} free\n") }
  } by {
    lp_layout.every_column_is_free(self)
  }

  lp.text(self)
}

// Takes a value for each column, in whatever type the solver uses, and returns the variables' own.
pub fn LinearProblem.drop_helpers<T: Copy + Owned>(self, solution: [T]) -> Map<Text, T>
    fails WrongSize {
  claim fails == (solution.size != @variables.size + @helpers.size)
  claim if succeeds {
    every name: Text { result.has(name) == @variables.has(name) }
  }

  claim if succeeds and @has_distinct_variables() {
    every column, name in @variables { identical(result.get(name), some(solution[column])) }
  }

  if solution.size != @column_count() {
    fail WrongSize { columns: @column_count(), values: solution.size }
  }

  var values = Map<Text, T>()
  for column, name in @variables { values[name] = solution[column] }
  values
}

// Sorts the terms by column, adds up each column's, and leaves out those that come to 0.
pub fn collect_terms(take terms: List<Term>) -> List<Term> {
  claim every point: Point { point.sum(result) == point.sum(old terms) }
  claim are_collected(result)
  claim every count: Int {
    if columns_exist(old terms, count) { columns_exist(result, count) }
  }

  var sorted = terms, collected = List<Term>()
  sorted.sort_by_int(term => term.column)
  prove every point: Point { point.sum(sorted) == point.sum(old terms) } by {
    order_is_ignored(point, sorted, old terms)
  }

  for position, term in sorted {
    invariant every point: Point { point.sum(collected) == point.sum(sorted[..position]) }
    invariant every kept in collected {
      position > 0 and kept.column <= sorted[position - 1].column
    }

    spec before = collected
    var coefficient = term.coefficient
    if collected.last() is some(last) and last.column == term.column {
      coefficient = last.coefficient.add(coefficient)
      _ = collected.pop()
    }

    spec merged = Term { column: term.column, coefficient }
    if not coefficient.is_zero() { collected.push(Term { column: term.column, coefficient }) }
    prove every point: Point { point.sum(collected) == point.sum(sorted[..position + 1]) } by {
      prove sorted[..position + 1] == sorted[..position] + [term]
      one_more_term(point, sorted[..position], term)
      if before.last() is some(previous) and previous.column == term.column {
        others = before[..before.size - 1]
        prove before == others + [previous]
        like_terms_add_up(point, others, previous, term, merged)
        one_more_term(point, others, merged)
        prove collected == others or collected == others + [merged]
      } else {
        one_more_term(point, before, term)
        prove collected == before or collected == before + [term]
      }
    }
  }

  collected
}

// A loop that adds n bends makes paths of up to n steps, and all of those wouldn't fit in memory.
const max_steps_shown = 16

// This is for people to read. Helpers are written #0, #1 and so on.
LinearProblem is Shown {
  fn text(self) -> Text {
    var text = "{@goal} {@weighted_sum(@objective, @offset)}"
    for row in @rows {
      text.add("\n  {@weighted_sum(row.terms, Fraction(0))} {row.relation.symbol} {row.bound}")
    }

    for index, helper in @helpers {
      text.add("\n#{index} is {helper.path.abridged(max_steps_shown)}")
    }

    text
  }
}

fn LinearProblem.weighted_sum(self, terms: [Term], constant: Fraction) -> Text {
  first = terms.first() else return "{constant}"
  var text = notation.factor_prefix(first.coefficient) + @column_name(first.column)
  for term in terms[1..] {
    text.add(sign_between(term.coefficient))
    text.add(notation.factor_prefix(term.coefficient.abs()) + @column_name(term.column))
  }

  if not constant.is_zero() { text.add("{sign_between(constant)}{constant.abs()}") }
  text
}

fn sign_between(number: Fraction) -> Text {
  if number.sign() < 0 { " - " } else { " + " }
}

fn LinearProblem.column_name(self, column: Size) -> Text {
  if column < @variables.size { @variables[column] } else { "#{column - @variables.size}" }
}

pub proof fn order_is_ignored(point: Point, first: [Term], second: [Term]) {
  require is_permutation(first, second)
  claim point.sum(first) == point.sum(second)

  rational.total_ignores_order(
    first.map(term => point.weigh(term)),
    second.map(term => point.weigh(term)),
  )
}

pub proof fn one_more_term(point: Point, terms: [Term], term: Term) {
  claim point.sum(terms + [term]) == point.sum(terms).plus(point.weigh(term))
  claim if term.coefficient.value().numerator == 0 { point.sum(terms + [term]) == point.sum(terms) }

  rational.identities(term.coefficient.value())
  rational.identities(point.of(term.column))
  rational.identities(point.sum(terms))
}

pub proof fn like_terms_add_up(
  point: Point,
  others: [Term],
  first: Term,
  second: Term,
  merged: Term,
) {
  require first.column == second.column and second.column == merged.column
  require merged.coefficient.value() == first.coefficient.value().plus(second.coefficient.value())
  claim point.sum(others + [merged]) == point.sum(others + [first]).plus(point.weigh(second))

  value = point.of(merged.column)
  one_more_term(point, others, first)
  one_more_term(point, others, merged)
  rational.plus_associates(point.sum(others), point.weigh(first), point.weigh(second))
  rational.times_distributes(value, first.coefficient.value(), second.coefficient.value())
}
