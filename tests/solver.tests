// A tiny exact solver, by Fourier-Motzkin elimination. It's only fit for a handful of columns.
import linform { Fraction }

// A coefficient for each column, and then a constant. As a condition, it says "this is at most 0".
pub type Affine = List<Fraction>

pub type Best = value(Fraction) | infeasible | unbounded

pub fn scale(form: Affine, factor: Fraction) -> Affine { form.map(number => number.mul(factor)) }

pub fn negate(form: Affine) -> Affine { scale(form, Fraction(-1)) }

pub fn add(a: Affine, b: Affine) -> Affine { List.filled_by(a.size, i => a[i].add(b[i])) }

// Returns the least value of the objective among the points that meet the conditions.
pub fn least(objective: Affine, conditions: [Affine]) -> Best {
  // A new first column is held at or above the objective, and all the others are eliminated.
  var rows = conditions.map(row => [Fraction(0)].list() + row)
  rows.push([Fraction(-1)].list() + objective)
  for column in reverse 1..objective.size { rows = eliminate(rows, column) }

  var best = Best.unbounded
  for row in rows {
    constant = row[row.size - 1]
    if constant.div(row[0].neg()) is some(floor) {
      if best is not :value(known) or floor.compare(known) > 0 { best = :value(floor) }
    } else if constant.sign() > 0 {
      return :infeasible
    }
  }

  best
}

fn eliminate(rows: [Affine], column: Int) -> List<Affine> {
  var kept = rows.filter(row => row[column].is_zero())
  for upper in rows.filter(row => row[column].sign() > 0) {
    for lower in rows.filter(row => row[column].sign() < 0) {
      kept.push(add(scale(upper, lower[column].neg()), scale(lower, upper[column])))
    }
  }

  without_parallels(kept)
}

// Of the rows that differ only in scale and in their constant, keeps the strictest.
fn without_parallels(rows: [Affine]) -> List<Affine> {
  var strictest = Map<List<Fraction>, Affine>()
  for row in rows {
    last = row.size - 1
    leading = row[..last].first_where(number => not number.is_zero()) else Fraction(1)
    unit = scale(row, Fraction(1).div(leading.abs()) else panic("the leading number isn't 0"))
    edit known = strictest.get_or_insert(copy unit[..last], unit)
    if unit[last].compare(known[last]) > 0 { known = unit }
  }

  strictest.values()
}

fn affine(numbers: [Int]) -> Affine { numbers.map(number => Fraction(number)) }

test "the solver finds a corner, and knows when there's none" {
  // Minimize x + y, with 2x + y >= 2 and x + 3y >= 3.
  corner = [affine([-2, -1, 2]), affine([-1, -3, 3])]
  expect least(affine([1, 1, 0]), corner) == :value(Fraction(7, 5))
  expect least(affine([-1, 1, 0]), corner) == :unbounded
  expect least(affine([1, 1, 0]), corner.list() + [affine([1, 1, -1])]) == :infeasible
}
