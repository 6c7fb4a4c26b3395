fn shown(text: Str) -> Text? { "{try Fraction.parse(text)}" }

test shown {
  "3"         => "3"
  "-0"        => "0"
  "0.1"       => "1/10"
  "-2.50"     => "-5/2"
  "2.5e-7"    => "1/4000000"
  "1e20"      => "100000000000000000000"
  "6/-4"      => "-3/2"
  "0.5/0.25"  => "2"
  "1/0"       => none
  "1/2/3"     => none
  "1/"        => none
  ""          => none
  " 1"        => none
  "inf"       => none
  "1e9999999" => none
}

test "the limit on digits can be raised" {
  expect Fraction.parse("1e6000") is none
  expect "{try Fraction.parse("1e6000", max_digits: 6000)}".size == 6001
}

test "a tenth and two tenths make three tenths" {
  expect Fraction(1, 10).add(Fraction(2, 10)) == Fraction(3, 10)
  expect Fraction(1, 3).sub(Fraction(1, 2)) == Fraction(1, -6)
  expect Fraction(2, 3).mul(Fraction(9, 4)) == Fraction(3, 2)
  expect Fraction(2, 3).div(Fraction(-4)) == Fraction(-1, 6)
  expect Fraction(1).div(Fraction(0)) is none
  expect Fraction(-1, 2).abs() == Fraction(1, 2) and Fraction(1, 3).compare(Fraction(1, 2)) == -1
}

test "numbers grow past 64 bits, and come back equal" {
  least = Fraction(Int.min_value())
  expect "{least.neg()}" == "9223372036854775808"
  expect "{least.mul(least)}" == "85070591730234615865843651857942052864"
  expect least.add(Fraction(1)) == Fraction(Int.min_value() + 1)
  expect Fraction(Int.min_value(), Int.min_value()) == Fraction(1)
  expect Fraction(1, Int.min_value()).mul(least) == Fraction(1)
}

type Nonzero = Int where it != 0

test "equal values are ==, however they were reached" (a: Int, b: Nonzero, c: Int, d: Nonzero) {
  x = Fraction(a, b)
  y = Fraction(c, d)
  expect x.add(y).sub(y) == x
  expect x.add(y).mul(x) == x.mul(x).add(y.mul(x))
  expect x.mul(y).div(y) == if c == 0 { none } else { some(x) }
  expect (x.compare(y) == 0) == (x == y)
  expect Fraction.parse("{x.mul(y)}") == x.mul(y)
}

test "a float is read exactly" {
  expect Fraction.from_float(-0.75) == Fraction(-3, 4)
  expect Fraction.from_float(0.1) == Fraction(3602879701896397, 1 << 55)
  expect Fraction.from_float(F64.infinity()) is none and Fraction.from_float(0.0 / 0.0) is none
  expect (try Fraction.parse("1e400")).to_float() is none
}

test "a float comes back as it was" (number: F64) {
  expect Fraction.from_float(number)?.to_float()
    == if number.is_finite() { some(number) } else { none }
}
