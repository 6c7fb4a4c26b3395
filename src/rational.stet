// The rational numbers of mathematics, which the package's claims are stated in. None of this is
// ever compiled.
part proofs/rational

// Each number has just one form, so `==` compares values.
pub spec data Rational { numerator: Int, denominator: Int }
  where denominator > 0 and lowest_terms(numerator, denominator) == (numerator, denominator)

// Euclid's algorithm takes the fraction apart, and it's put together again with no common factor.
spec fn lowest_terms(numerator: Int, denominator: Int) -> (Int, Int) {
  opaque

  require denominator > 0
  decreases denominator
  claim result.1 > 0 and result.0 * denominator == numerator * result.1

  whole = numerator.floor_div(denominator)
  rest = numerator - whole * denominator
  if rest == 0 { return (whole, 1) }
  (above, below) = lowest_terms(denominator, rest)
  (whole * above + below, above)
}

pub spec fn ratio(numerator: Int, denominator: Int) -> Rational {
  opaque

  require denominator > 0
  claim result.numerator * denominator == numerator * result.denominator

  (above, below) = lowest_terms(numerator, denominator)
  proof lowest_terms_are_unique(above, below, numerator, denominator)
  Rational { numerator: above, denominator: below }
}

pub spec fn zero() -> Rational { ratio(0, 1) }

pub spec fn Rational.plus(self, other: Rational) -> Rational {
  opaque
  ratio(
    @numerator * other.denominator + other.numerator * @denominator,
    @denominator * other.denominator,
  )
}

pub spec fn Rational.times(self, other: Rational) -> Rational {
  opaque
  ratio(@numerator * other.numerator, @denominator * other.denominator)
}

pub spec fn Rational.negated(self) -> Rational { ratio(-1, 1).times(self) }

pub spec fn Rational.is_at_most(self, other: Rational) -> Bool {
  opaque
  @numerator * other.denominator <= other.numerator * @denominator
}

pub spec fn total(numbers: [Rational]) -> Rational {
  last = numbers.last() else return zero()
  total(numbers[..numbers.size - 1]).plus(last)
}

// No expression asks for the greatest or the least of no numbers.
pub spec fn greatest(numbers: [Rational]) -> Rational {
  last = numbers.last() else return zero()
  others = greatest(numbers[..numbers.size - 1])
  if numbers.size == 1 or others.is_at_most(last) { last } else { others }
}

pub spec fn least(numbers: [Rational]) -> Rational {
  last = numbers.last() else return zero()
  others = least(numbers[..numbers.size - 1])
  if numbers.size == 1 or last.is_at_most(others) { last } else { others }
}
