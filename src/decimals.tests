fn written(fraction: Str) -> Text? {
  exact_text(Fraction.parse(fraction) else panic("the test's number is well formed"))
}

test written {
  "3"                     => "3"
  "-0"                    => "0"
  "1e6"                   => "1000000"
  "-1/2"                  => "-0.5"
  "1/8"                   => "0.125"
  "1/125"                 => "0.008"
  "100.500"               => "100.5"
  "-2.5e-7"               => "-0.00000025"
  "1e25"                  => "10000000000000000000000000"
  "-9223372036854775808"  => "-9223372036854775808"
  "9223372036854775807/2" => "4611686018427387903.5"
  "3/6"                   => "0.5"
  "1/3"                   => none
  "-7/60"                 => none
  "1/3e40"                => none
}

test "a float is written with all of its digits" {
  expect exact_text(try Fraction.from_float(0.1))
    == "0.1000000000000000055511151231257827021181583404541015625"
}

// The text has no exponent, no plus sign and no needless zeros.
fn is_plain(text: Str) -> Bool {
  (whole, rest) = text.trim_prefix("-").cut('.')
  if rest is some(places) and (not are_digits(places) or places.ends_with("0")) { return false }
  text != "-0" and are_digits(whole) and (whole == "0" or not whole.starts_with("0"))
}

fn are_digits(text: Str) -> Bool { text.size > 0 and text.bytes.all(byte => byte.is_digit()) }

fn power(base: Int, exponent: Size) -> Integer { Integer.from_int(base).pow(exponent) }

test "a fraction of twos and fives reads back as it was" (above: Int, twos: u8, fives: u8) {
  number = try Fraction.from_integers(Integer.from_int(above), power(2, twos).mul(power(5, fives)))
  text = try exact_text(number)
  expect is_plain(text) and Fraction.parse(text) == number
  expect exact_text(number.add(Fraction(1, each(3, 7, Int.max_value())))) is none
}

test "a denominator is refused just if it has a prime factor other than 2 and 5" {
  for below in 1..=4000 {
    expect (exact_text(Fraction(1, below)) is none) == (1_000_000_000_000 % below != 0)
  }
}

test "each power of five needs as many places as its exponent" {
  var below = Integer.from_int(1)
  for exponent in 0..=10_000 {
    expect places_for(below.magnitude) == exponent
    below = below.mul_int(5)
  }
}
