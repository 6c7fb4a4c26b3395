// Writes fractions as plain decimals, without ever rounding them.
part proofs/decimals

import big { Integer, Nat }
import ./fraction { Fraction }
import ./rational { Rational, ratio }

// The number that a solver is to read: an optional minus sign, and digits with an optional point.
pub spec fn value_of(text: [u8]) -> Rational? {
  is_negative = text.size > 0 and text[0] == '-'
  (whole, rest) = (if is_negative { text[1..] } else { text }).cut('.')
  places = rest else []
  if whole.size == 0 or not are_all_digits(whole + places) { return none }
  units = value_of_digits(whole + places, 10)
  ratio(if is_negative { -units } else { units }, big.power(10, places.size))
}

spec fn are_all_digits(text: [u8]) -> Bool {
  every byte in text { '0' <= byte <= '9' }
}

// Returns text such as "3", "-0.5" or "0.125", or none if the digits would never end, as for 1/3.
pub fn exact_text(number: Fraction) -> Text? {
  claim if result is some(text) { value_of(text) == some(number.value()) }

  denominator = number.denominator()
  proof whole_number_reads_back(number.numerator().value())
  if denominator.to_int() == 1 { return number.numerator().decimal() }

  places = places_for(denominator.magnitude)
  scale =
    Nat.from_u64(10).pow(places).div_rem(denominator.magnitude) else panic("a denominator isn't 0")
  if not scale.remainder.is_zero() { return none }
  units = number.numerator().mul(scale.quotient.to_integer())
  proof rational.equal_ratios(
    units.value(),
    big.power(10, places),
    number.numerator().value(),
    denominator.value(),
  )
  with_point(units, places)
}

// A decimal ends only if its denominator is 2^a 5^b, and it then has the larger of a and b places.
// Dividing by 5 again and again would be slow on a long number, so b is found from the length of
// 5^b, which is at most one bit more than b log2(5).
fn places_for(denominator: Nat) -> Size {
  twos = denominator.trailing_zeros() else panic("a denominator isn't 0")
  fives = (F64(denominator.bit_length() - twos) / F64(5).log2()).round()
  max(twos, fives.to_int() else panic("a count of bits fits in an Int"))
}

fn with_point(units: Integer, places: Size) -> Text {
  claim value_of(result) == some(ratio(units.value(), big.power(10, places)))

  digits = units.magnitude.decimal().pad_start(places + 1, '0')
  point = digits.size - places
  proof padding_keeps_value(
    units.magnitude.value(),
    places + 1 - decimal(units.magnitude.value()).char_count(),
  )
  prove digits.bytes[..point] + digits.bytes[point..] == digits.bytes
  proof point_reads_back(digits.bytes[..point], digits.bytes[point..])
  "{if units.negative { "-" } else { "" }}{digits[..point]}.{digits[point..]}"
}
