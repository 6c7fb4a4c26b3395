// Writes fractions as plain decimals, without ever rounding them.
import big { Integer, Nat }
import ./fraction { Fraction }

// Returns text such as "3", "-0.5" or "0.125", or none if the digits would never end, as for 1/3.
pub fn exact_text(number: Fraction) -> Text? {
  denominator = number.denominator()
  if denominator.to_int() == 1 { return number.numerator().decimal() }

  places = places_for(denominator.magnitude)
  scale =
    Nat.from_u64(10).pow(places).div_rem(denominator.magnitude) else panic("a denominator isn't 0")
  if not scale.remainder.is_zero() { return none }
  with_point(number.numerator().mul(scale.quotient.to_integer()), places)
}

// A decimal ends only if its denominator is 2^a 5^b, and it then has the larger of a and b places.
// Dividing by 5 again and again would be slow on a long number, so b is found from the length of
// 5^b, which is at most one bit more than b log2(5).
fn places_for(denominator: Nat) -> Size {
  twos = denominator.trailing_zeros() else panic("a denominator isn't 0")
  fives = (F64(denominator.bit_length() - twos) / F64(5).log2()).round()
  max(twos, fives.to_int() else panic("a count of bits fits in an Int"))
}

fn with_point(units: Integer, places: Size) -> Text {
  digits = units.magnitude.decimal().pad_start(places + 1, '0')
  point = digits.size - places
  "{if units.negative { "-" } else { "" }}{digits[..point]}.{digits[point..]}"
}
