// Weighted sums of columns, and of other such sums that many rows share.
part proofs/forms

import ./form_uses { FormUse, SlotValues }
import ./fraction { Fraction }
import ./linear { Term, columns_exist }
import ./meaning { Point }
import ./rational { Rational }

// A sum of terms, a constant and multiples of shared forms. A column may be in it more than once.
pub data Form { terms: List<Term> = [], constant: Fraction = Fraction(0), uses: List<FormUse> = [] }

pub spec fn Form.own_value(self, point: Point) -> Rational {
  point.sum(@terms).plus(@constant.value())
}

pub spec fn Form.value(self, point: Point, shared: SlotValues) -> Rational {
  opaque
  @own_value(point).plus(shared.sum(@uses))
}

pub fn Form.add_constant(edit self, number: Fraction) {
  claim every point: Point {
    every shared: SlotValues {
      @value(point, shared) == (old self).value(point, shared).plus(number.value())
    }
  } by {
    any_part_may_grow(
      point.sum(old @terms),
      (old @constant).value(),
      shared.sum(old @uses),
      number.value(),
    )
  }

  @constant = @constant.add(number)
}

pub fn Form.add_term(edit self, term: Term) {
  claim every point: Point {
    @own_value(point) == (old self).own_value(point).plus(point.weigh(term))
  } by {
    rational.swap_last_two(point.sum(old @terms), point.weigh(term), @constant.value())
  }

  claim every point: Point {
    every shared: SlotValues {
      @value(point, shared) == (old self).value(point, shared).plus(point.weigh(term))
    }
  } by {
    any_part_may_grow(
      point.sum(old @terms),
      (old @constant).value(),
      shared.sum(old @uses),
      point.weigh(term),
    )
  }

  proof sum_gains_term(@terms, term)
  @terms.push(term)
}

pub fn Form.add_use(edit self, use: FormUse) {
  claim every point: Point {
    every shared: SlotValues {
      @value(point, shared) == (old self).value(point, shared).plus(shared.weigh(use))
    }
  } by {
    any_part_may_grow(
      point.sum(old @terms),
      (old @constant).value(),
      shared.sum(old @uses),
      shared.weigh(use),
    )
  }

  proof form_uses.one_more_use(@uses, use)
  @uses.push(use)
}

// The room that a form takes, and so the work of reading it, counted in short terms.
pub fn Form.size(self) -> Size {
  @constant.bulk()
    + @terms.sum(term => term.coefficient.bulk())
    + @uses.sum(use => use.factor.bulk())
}

pub fn scale(terms: [Term], factor: Fraction) -> List<Term> {
  claim every point: Point { point.sum(result) == factor.value().times(point.sum(terms)) } by {
    scaling_scales_sum(point, terms, factor.value(), result)
  }

  claim every count: Int {
    if columns_exist(terms, count) { columns_exist(result, count) }
  }

  terms.map(term => Term { column: term.column, coefficient: factor.mul(term.coefficient) })
}
