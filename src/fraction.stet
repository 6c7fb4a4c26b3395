// Exact fractions of any size.
import big { Integer }
import decimal
import ./rational { Rational, ratio }

// A fraction is always in lowest terms, and is small if it can be, so `==` compares values.
pub type Fraction { parts: Parts }

Fraction is Equal

// Nearly every coefficient is small, and those need no memory of their own.
type Parts = small(SmallNumerator, SmallDenominator) | large(Frozen<Large>)
type SmallNumerator = Int where it > Int.min_value()
type SmallDenominator = Int where it > 0
data Large { numerator: Integer, denominator: Integer } where denominator.sign() > 0

// The number that a fraction stands for.
pub spec fn Fraction.value(self) -> Rational {
  opaque
  match @parts {
    :small(numerator, denominator) => ratio(numerator, denominator)
    :large(large) => ratio(large.numerator.value(), large.denominator.value())
  }
}

// `Fraction(3)` is three, and `Fraction(1, 3)` is a third.
pub fn Fraction.new(numerator: Int, denominator: Int = 1) -> Fraction {
  require denominator != 0
  claim result.value() == ratio(numerator * denominator.sign(), denominator * denominator.sign())

  if denominator < 0 { return reduce(-i128(numerator), -i128(denominator)) }
  reduce(numerator, denominator)
}

// Returns none if the denominator is 0.
pub fn Fraction.from_integers(numerator: Integer, denominator: Integer) -> Fraction? {
  spec sign = denominator.value().sign()

  claim (result is none) == (denominator.value() == 0)
  claim if result is some(number) {
    number.value() == ratio(numerator.value() * sign, denominator.value() * sign)
  }

  if denominator.is_zero() { return none }
  if denominator.sign() < 0 { return reduce_large(numerator.neg(), denominator.neg()) }
  reduce_large(numerator, denominator)
}

// Reads text such as "-3", "0.1", "2.5e-7" or "1/3". Returns none for anything else, or if the
// digits or the exponent of a number exceed max_digits, since "1e999999999" would fill the memory.
pub fn Fraction.parse(text: Str, max_digits: Size = big.max_decimal_digits) -> Fraction? {
  (above, below) = text.cut('/')
  numerator = try parse_decimal(above, max_digits)
  denominator = below else return numerator
  numerator.div(try parse_decimal(denominator, max_digits))
}

fn parse_decimal(text: Str, max_digits: Size) -> Fraction? {
  written = try decimal.split(text)
  if written.exponent.abs() > max_digits { return none }
  magnitude = try big.Nat.parse_decimal(written.digits(), max_digits)
  digits = Integer.from_sign_and_magnitude(written.is_negative, magnitude)
  times_power(digits, 10, written.scale())
}

// Returns the float's exact value, or none for NaN or an infinity. The float 0.1 isn't quite a
// tenth, so read data that people wrote with `parse`.
pub fn Fraction.from_float(number: F64) -> Fraction? {
  (mantissa, exponent) = number.frexp()
  times_power(try Integer.from_float(mantissa * F64(1 << 53)), 2, exponent - 53)
}

fn times_power(number: Integer, base: Int, exponent: Int) -> Fraction? {
  power = Integer.from_int(base).pow(exponent.abs())
  if exponent < 0 { return Fraction.from_integers(number, power) }
  Fraction.from_integers(number.mul(power), Integer.from_int(1))
}

// Returns the nearest float, or none if that would be infinite.
pub fn Fraction.to_float(self) -> F64? { @numerator().divide_to_float(@denominator()) }

pub fn Fraction.numerator(self) -> Integer {
  match @parts {
    :small(numerator, _) => Integer.from_int(numerator)
    :large(large) => large.numerator
  }
}

// This is always positive.
pub fn Fraction.denominator(self) -> Integer {
  claim result.value() > 0 and @value() == ratio(@numerator().value(), result.value())

  match @parts {
    :small(_, denominator) => Integer.from_int(denominator)
    :large(large) => large.denominator
  }
}

// About how many terms with small coefficients would take as much room as one with this.
internal fn Fraction.bulk(self) -> Int {
  :large(large) = @parts else return 1
  1 + (large.numerator.magnitude.limbs.size + large.denominator.magnitude.limbs.size) / 4
}

// Returns -1, 0 or 1.
pub fn Fraction.sign(self) -> Int {
  claim result == @value().numerator.sign()

  proof rational.sign_of_ratio(@numerator().value(), @denominator().value())
  match @parts {
    :small(numerator, _) => numerator.sign()
    :large(large) => large.numerator.sign()
  }
}

pub fn Fraction.is_zero(self) -> Bool { @sign() == 0 }

// Returns -1, 0 or 1, as this fraction is less than, equal to or greater than the other.
pub fn Fraction.compare(self, other: Fraction) -> Int {
  claim -1 <= result <= 1
  claim (result <= 0) == @value().is_at_most(other.value())
  claim (result >= 0) == other.value().is_at_most(@value())

  proof rational.order_by_difference(@value(), other.value())
  @sub(other).sign()
}

pub fn Fraction.neg(self) -> Fraction {
  claim result.value() == @value().negated()

  Fraction(-1).mul(self)
}

pub fn Fraction.abs(self) -> Fraction {
  claim result.value() == rational.greatest([@value(), @value().negated()])

  proof rational.greatest_of_both_signs(@value())
  if @sign() < 0 { @neg() } else { self }
}

pub fn Fraction.add(self, other: Fraction) -> Fraction {
  claim result.value() == @value().plus(other.value())

  proof rational.sum_of_ratios(
    @numerator().value(),
    @denominator().value(),
    other.numerator().value(),
    other.denominator().value(),
  )
  if @parts is :small(a, b) and other.parts is :small(c, d) {
    return reduce(i128(a) * d + i128(c) * b, i128(b) * d)
  }

  add_large(@numerator(), @denominator(), other.numerator(), other.denominator())
}

pub fn Fraction.sub(self, other: Fraction) -> Fraction {
  claim result.value() == @value().plus(other.value().negated())

  @add(other.neg())
}

pub fn Fraction.mul(self, other: Fraction) -> Fraction {
  claim result.value() == @value().times(other.value())

  proof rational.product_of_ratios(
    @numerator().value(),
    @denominator().value(),
    other.numerator().value(),
    other.denominator().value(),
  )
  if @parts is :small(a, b) and other.parts is :small(c, d) {
    return reduce(i128(a) * c, i128(b) * d)
  }

  mul_large(@numerator(), @denominator(), other.numerator(), other.denominator())
}

// Returns none if the divisor is 0.
pub fn Fraction.div(self, divisor: Fraction) -> Fraction? {
  claim (result is none) == (divisor.value().numerator == 0)
  claim if result is some(quotient) { quotient.value().times(divisor.value()) == @value() }

  proof rational.quotient_of_ratios(
    @numerator().value(),
    @denominator().value(),
    divisor.numerator().value(),
    divisor.denominator().value(),
  )
  if divisor.is_zero() { return none }
  above = divisor.denominator().mul_int(divisor.sign())
  mul_large(@numerator(), @denominator(), above, divisor.numerator().abs())
}

Fraction is Shown {
  fn text(self) -> Text {
    if @denominator().to_int() == 1 { "{@numerator()}" } else { "{@numerator()}/{@denominator()}" }
  }
}

fn reduce(numerator: i128, denominator: i128) -> Fraction {
  require denominator > 0
  claim result.value() == ratio(numerator, denominator)

  if not (Int.min_value() < numerator <= Int.max_value() and denominator <= Int.max_value()) {
    return reduce_large(Integer.from_i128(numerator), Integer.from_i128(denominator))
  }

  above = Int(numerator)
  below = Int(denominator)
  if below == 1 { return Fraction { parts: :small(above, 1) } }
  common = above.gcd(below)
  proof rational.equal_ratios(above / common, below / common, above, below)
  Fraction { parts: :small(above / common, below / common) }
}

fn reduce_large(numerator: Integer, denominator: Integer) -> Fraction {
  require denominator.sign() > 0
  claim result.value() == ratio(numerator.value(), denominator.value())

  (above, below, _) = cancel(numerator, denominator)
  proof rational.equal_ratios(above.value(), below.value(), numerator.value(), denominator.value())
  from_lowest_terms(above, below)
}

// The gcd of two long numbers takes time that grows with the square of their length, so the next
// two don't reduce their results. They take a/b and c/d in lowest terms, and cancel only where a
// common factor could be, which is quick if either is short (Knuth, volume 2, section 4.5.1).

fn add_large(a: Integer, b: Integer, c: Integer, d: Integer) -> Fraction {
  require b.sign() > 0, d.sign() > 0
  claim result.value()
    == ratio(a.value() * d.value() + c.value() * b.value(), b.value() * d.value())

  (only_b, only_d, common) = cancel(b, d)
  (above, rest_of_common, _) = cancel(a.mul(only_d).add(c.mul(only_b)), common)
  below = only_b.mul(only_d).mul(rest_of_common)
  proof rational.equal_ratios(
    above.value(),
    below.value(),
    a.value() * d.value() + c.value() * b.value(),
    b.value() * d.value(),
  )
  from_lowest_terms(above, below)
}

fn mul_large(a: Integer, b: Integer, c: Integer, d: Integer) -> Fraction {
  require b.sign() > 0, d.sign() > 0
  claim result.value() == ratio(a.value() * c.value(), b.value() * d.value())

  (only_a, only_d, _) = cancel(a, d)
  (only_c, only_b, _) = cancel(c, b)
  above = only_a.mul(only_c)
  below = only_b.mul(only_d)
  proof rational.equal_ratios(
    above.value(),
    below.value(),
    a.value() * c.value(),
    b.value() * d.value(),
  )
  from_lowest_terms(above, below)
}

// Returns each number divided by their greatest common divisor, and then that divisor.
fn cancel(first: Integer, second: Integer) -> (Integer, Integer, Integer) {
  require second.sign() > 0
  claim result.0.value() * result.2.value() == first.value()
  claim result.1.value() * result.2.value() == second.value()
  claim result.1.value() > 0 and result.2.value() > 0

  common = first.magnitude.gcd(second.magnitude).to_integer()
  (divide_exactly(first, common), divide_exactly(second, common), common)
}

fn from_lowest_terms(take numerator: Integer, take denominator: Integer) -> Fraction {
  require denominator.sign() > 0
  claim result.value() == ratio((old numerator).value(), (old denominator).value())

  if numerator.to_int() is some(a) and a > Int.min_value() and denominator.to_int() is some(b) {
    return Fraction { parts: :small(a, b) }
  }

  Fraction { parts: :large(Frozen.of(Large { numerator, denominator })) }
}

fn divide_exactly(number: Integer, divisor: Integer) -> Integer {
  claim result.value() * divisor.value() == number.value()

  division = number.div_rem_truncated(divisor) else panic("the gcd of a denominator isn't 0")
  if not division.remainder.is_zero() { panic("a gcd divides both of its numbers") }
  division.quotient
}
