// The laws of arithmetic and of order. The package's other proofs use only these.
part of rational

proof fn lowest_terms_are_unique(a: Int, b: Int, c: Int, d: Int) {
  require b > 0, d > 0, a * d == c * b
  decreases b
  claim lowest_terms(a, b) == lowest_terms(c, d)

  whole = a.floor_div(b)
  rest = a - whole * b
  other_rest = c - whole * d
  prove 0 <= other_rest < d
  prove c.floor_div(d) == whole
  if rest != 0 { lowest_terms_are_unique(b, rest, d, other_rest) }
}

pub proof fn equal_ratios(a: Int, b: Int, c: Int, d: Int) {
  require b > 0, d > 0, a * d == c * b
  claim ratio(a, b) == ratio(c, d)

  lowest_terms_are_unique(a, b, c, d)
}

proof fn is_own_ratio(x: Rational) { claim x == ratio(x.numerator, x.denominator) }

pub proof fn sum_of_ratios(a: Int, b: Int, c: Int, d: Int) {
  require b > 0, d > 0
  claim ratio(a, b).plus(ratio(c, d)) == ratio(a * d + c * b, b * d)

  x = ratio(a, b)
  y = ratio(c, d)
  above = x.numerator * y.denominator + y.numerator * x.denominator
  equal_ratios(above, x.denominator * y.denominator, a * d + c * b, b * d)
}

pub proof fn product_of_ratios(a: Int, b: Int, c: Int, d: Int) {
  require b > 0, d > 0
  claim ratio(a, b).times(ratio(c, d)) == ratio(a * c, b * d)

  x = ratio(a, b)
  y = ratio(c, d)
  equal_ratios(x.numerator * y.numerator, x.denominator * y.denominator, a * c, b * d)
}

pub proof fn quotient_of_ratios(a: Int, b: Int, c: Int, d: Int) {
  require b > 0, d > 0
  claim (ratio(c, d).numerator == 0) == (c == 0)
  claim if c > 0 { ratio(a * d, b * c).times(ratio(c, d)) == ratio(a, b) }
  claim if c < 0 { ratio(-(a * d), -(b * c)).times(ratio(c, d)) == ratio(a, b) }

  if c > 0 {
    product_of_ratios(a * d, b * c, c, d)
    equal_ratios(a * d * c, b * c * d, a, b)
  } else if c < 0 {
    equal_ratios(-(a * d) * c, -(b * c) * d, a, b)
  }
}

pub proof fn sign_of_ratio(a: Int, b: Int) {
  require b > 0
  claim ratio(a, b).numerator.sign() == a.sign()
}

pub proof fn plus_commutes(x: Rational, y: Rational) { claim x.plus(y) == y.plus(x) }

pub proof fn plus_associates(x: Rational, y: Rational, z: Rational) {
  claim x.plus(y).plus(z) == x.plus(y.plus(z))

  Rational { numerator: a, denominator: b } = x
  Rational { numerator: c, denominator: d } = y
  Rational { numerator: e, denominator: f } = z
  is_own_ratio(x)
  sum_of_ratios(a * d + c * b, b * d, e, f)
  sum_of_ratios(a, b, c * f + e * d, d * f)
}

pub proof fn times_associates(x: Rational, y: Rational, z: Rational) {
  claim x.times(y).times(z) == x.times(y.times(z))

  Rational { numerator: a, denominator: b } = x
  Rational { numerator: c, denominator: d } = y
  Rational { numerator: e, denominator: f } = z
  is_own_ratio(x)
  product_of_ratios(a * c, b * d, e, f)
  product_of_ratios(a, b, c * e, d * f)
}

pub proof fn times_commutes(x: Rational, y: Rational) { claim x.times(y) == y.times(x) }

pub proof fn times_distributes(x: Rational, y: Rational, z: Rational) {
  claim x.times(y.plus(z)) == x.times(y).plus(x.times(z))

  Rational { numerator: a, denominator: b } = x
  Rational { numerator: c, denominator: d } = y
  Rational { numerator: e, denominator: f } = z
  is_own_ratio(x)
  product_of_ratios(a, b, c * f + e * d, d * f)
  sum_of_ratios(a * c, b * d, a * e, b * f)
  equal_ratios(a * (c * f + e * d), b * (d * f), a * c * (b * f) + a * e * (b * d), b * d * (b * f))
}

pub proof fn identities(x: Rational) {
  claim x.plus(zero()) == x and zero().plus(x) == x
  claim ratio(1, 1).times(x) == x
  claim x.times(zero()) == zero() and zero().times(x) == zero()
  claim x.plus(x.negated()) == zero()
  claim (x.numerator == 0) == (x == zero())

  Rational { numerator: a, denominator: b } = x
  is_own_ratio(x)
  sum_of_ratios(a, b, 0, 1)
  product_of_ratios(1, 1, a, b)
  product_of_ratios(0, 1, a, b)
  equal_ratios(0, b, 0, 1)
  product_of_ratios(-1, 1, a, b)
  sum_of_ratios(a, b, -a, b)
  equal_ratios(0, b * b, 0, 1)
}

pub proof fn negating_twice(x: Rational) {
  claim x.negated().negated() == x

  times_associates(ratio(-1, 1), ratio(-1, 1), x)
  identities(x)
}

pub proof fn sign_of_product(x: Rational, y: Rational) {
  claim x.times(y).numerator.sign() == x.numerator.sign() * y.numerator.sign()
}

// Two numbers are ordered by the sign of their difference.
pub proof fn order_by_difference(x: Rational, y: Rational) {
  claim x.is_at_most(y) == (x.plus(y.negated()).numerator <= 0)
  claim y.is_at_most(x) == (x.plus(y.negated()).numerator >= 0)
  claim (x == y) == (x.plus(y.negated()).numerator == 0)

  Rational { numerator: a, denominator: b } = x
  Rational { numerator: c, denominator: d } = y
  is_own_ratio(x)
  is_own_ratio(y)
  product_of_ratios(-1, 1, c, d)
  sum_of_ratios(a, b, -c, d)
  sign_of_ratio(a * d + -c * b, b * d)
  if a * d == c * b { equal_ratios(a, b, c, d) }
}

pub proof fn order_is_transitive(x: Rational, y: Rational, z: Rational) {
  claim if x.is_at_most(y) and y.is_at_most(z) { x.is_at_most(z) }
}

pub proof fn adding_keeps_order(x: Rational, y: Rational, z: Rational) {
  claim x.plus(z).is_at_most(y.plus(z)) == x.is_at_most(y)

  Rational { numerator: a, denominator: b } = x
  Rational { numerator: c, denominator: d } = y
  Rational { numerator: e, denominator: f } = z
  order_of_ratios(a * f + e * b, b * f, c * f + e * d, d * f)
}

proof fn order_of_ratios(a: Int, b: Int, c: Int, d: Int) {
  require b > 0, d > 0
  claim ratio(a, b).is_at_most(ratio(c, d)) == (a * d <= c * b)
}

// A positive factor keeps the order of two numbers, and a negative one reverses it.
pub proof fn scaling_and_order(factor: Rational, x: Rational, y: Rational) {
  claim if factor.numerator >= 0 and x.is_at_most(y) { factor.times(x).is_at_most(factor.times(y)) }
  claim if factor.numerator <= 0 and x.is_at_most(y) { factor.times(y).is_at_most(factor.times(x)) }

  order_by_difference(x, y)
  order_by_difference(factor.times(x), factor.times(y))
  times_distributes(factor, x, y.negated())
  times_associates(factor, ratio(-1, 1), y)
  times_associates(ratio(-1, 1), factor, y)
  sign_of_product(factor, x.plus(y.negated()))
}

pub proof fn order_is_total(x: Rational, y: Rational) {
  claim x.is_at_most(y) or y.is_at_most(x)
  claim (x.is_at_most(y) and y.is_at_most(x)) == (x == y)

  order_by_difference(x, y)
}

pub proof fn total_of_one(x: Rational) {
  claim total([x]) == x

  identities(x)
}

pub proof fn greatest_is_least_upper_bound(numbers: [Rational], limit: Rational) {
  require numbers.size > 0
  claim greatest(numbers).is_at_most(limit) == every number in numbers { number.is_at_most(limit) }

  if numbers.size > 1 {
    others = numbers[..numbers.size - 1]
    greatest_is_least_upper_bound(others, limit)
  }
}

pub proof fn least_is_greatest_lower_bound(numbers: [Rational], limit: Rational) {
  require numbers.size > 0
  claim limit.is_at_most(least(numbers)) == every number in numbers { limit.is_at_most(number) }

  if numbers.size > 1 {
    others = numbers[..numbers.size - 1]
    least_is_greatest_lower_bound(others, limit)
  }
}

// Of a number and its negation, the greater is the one that isn't negative.
pub proof fn greatest_of_both_signs(x: Rational) {
  claim greatest([x, x.negated()]) == if x.numerator < 0 { x.negated() } else { x }

  is_own_ratio(x)
  product_of_ratios(-1, 1, x.numerator, x.denominator)
}

pub proof fn total_of_two_lists(first: [Rational], second: [Rational]) {
  claim total(first + second) == total(first).plus(total(second))

  identities(total(first))
  if second.last() is some(last) {
    others = second[..second.size - 1]
    total_of_two_lists(first, others)
    plus_associates(total(first), total(others), last)
  }
}

proof fn total_without(numbers: [Rational], index: Int) {
  require 0 <= index < numbers.size
  claim total(numbers) == total(numbers.without(index)).plus(numbers[index])

  before = numbers[..index]
  after = numbers[index + 1..]
  total_of_two_lists(before + [numbers[index]], after)
  swap_last_two(total(before), numbers[index], total(after))
}

pub proof fn swap_last_two(x: Rational, y: Rational, z: Rational) {
  claim x.plus(y).plus(z) == x.plus(z).plus(y)

  plus_associates(x, y, z)
  plus_associates(x, z, y)
}

pub proof fn total_ignores_order(first: [Rational], second: [Rational]) {
  require is_permutation(first, second)
  decreases first.size
  claim total(first) == total(second)

  if first.last() is some(last) {
    index = second.find(last) else 0
    total_without(second, index)
    total_ignores_order(first[..first.size - 1], second.without(index))
  }
}

pub proof fn reversing_changes_nothing(numbers: [Rational]) {
  claim total(numbers.reversed()) == total(numbers)
  claim greatest(numbers.reversed()) == greatest(numbers)
  claim least(numbers.reversed()) == least(numbers)

  reversed = numbers.reversed()
  total_ignores_order(reversed, numbers)
  if numbers.size > 0 {
    extremes_are_bounds(numbers)
    extremes_are_bounds(reversed)
    greatest_is_least_upper_bound(reversed, greatest(numbers))
    order_is_total(greatest(numbers), greatest(reversed))
    least_is_greatest_lower_bound(numbers, least(reversed))
    least_is_greatest_lower_bound(reversed, least(numbers))
    order_is_total(least(numbers), least(reversed))
  }
}

pub proof fn extremes_are_bounds(numbers: [Rational]) {
  require numbers.size > 0
  claim every number in numbers {
    least(numbers).is_at_most(number) and number.is_at_most(greatest(numbers))
  }

  greatest_is_least_upper_bound(numbers, greatest(numbers))
  least_is_greatest_lower_bound(numbers, least(numbers))
}
