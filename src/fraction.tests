import random

fn shown(text: Str) -> Text? { "{try Fraction.parse(text)}" }

test shown {
  "3"         => "3"
  "-0"        => "0"
  "0.1"       => "1/10"
  "-2.50"     => "-5/2"
  "2.5e-7"    => "1/4000000"
  "1e20"      => "100000000000000000000"
  "6/-4"      => "-3/2"
  "0.5/0.25"  => "2"
  "1/0"       => none
  "1/2/3"     => none
  "1/"        => none
  ""          => none
  " 1"        => none
  "inf"       => none
  "1e9999999" => none
}

test "the limit on digits can be raised" {
  expect Fraction.parse("1e6000") is none
  expect "{try Fraction.parse("1e6000", max_digits: 6000)}".size == 6001
}

// Every part of the text is held to the limit, since any one of them could fill the memory.
test "a number is read up to the limit and no further, on either side of a slash" {
  limit = each(3, 5000, 5100)
  (before, after) = each(("", ""), ("", "/7"), ("7/", ""))
  (within, beyond) = each(
    ("1e{limit}", "1e{limit + 1}"),
    ("1e-{limit}", "1e-{limit + 1}"),
    ("9".repeat(limit), "9".repeat(limit + 1)),
    ("-9.{"9".repeat(limit - 1)}", "-9.{"9".repeat(limit)}"),
  )

  expect Fraction.parse("{before}{within}{after}", limit) is not none
  expect Fraction.parse("{before}{beyond}{after}", limit) is none
  if limit == 5000 {
    expect Fraction.parse("{before}{within}{after}") is not none
    expect Fraction.parse("{before}{beyond}{after}") is none
  }
}

test "an exponent that's too long for an Int is refused" {
  expect Fraction.parse("{each("", "1/")}1e{each("", "-")}{"9".repeat(30)}") is none
}

fn power(base: Int, exponent: Int) -> Fraction {
  var product = Fraction(1)
  step = if exponent < 0 { Fraction(1, base) } else { Fraction(base) }
  for _ in 0..exponent.abs() { product = product.mul(step) }
  product
}

test "a decimal is read exactly" (whole: u32, millionths: u16, exponent: i8) {
  text = "{whole}.{millionths.zero_pad(6)}e{exponent}"
  expected = Fraction(whole).add(Fraction(millionths, 1_000_000)).mul(power(10, exponent))
  expect Fraction.parse(text) == expected
  expect Fraction.parse("-{text}") == expected.neg()
}

test "a tenth and two tenths make three tenths" {
  expect Fraction(1, 10).add(Fraction(2, 10)) == Fraction(3, 10)
  expect Fraction(1, 3).sub(Fraction(1, 2)) == Fraction(1, -6)
  expect Fraction(2, 3).mul(Fraction(9, 4)) == Fraction(3, 2)
  expect Fraction(2, 3).div(Fraction(-4)) == Fraction(-1, 6)
  expect Fraction(1).div(Fraction(0)) is none
  expect Fraction(-1, 2).abs() == Fraction(1, 2) and Fraction(1, 3).compare(Fraction(1, 2)) == -1
}

test "numbers grow past 64 bits, and come back equal" {
  least = Fraction(Int.min_value())
  expect "{least.neg()}" == "9223372036854775808"
  expect "{least.mul(least)}" == "85070591730234615865843651857942052864"
  expect least.add(Fraction(1)) == Fraction(Int.min_value() + 1)
  expect Fraction(Int.min_value(), Int.min_value()) == Fraction(1)
  expect Fraction(1, Int.min_value()).mul(least) == Fraction(1)
}

type Nonzero = Int where it != 0

test "equal values are ==, however they were reached" (a: Int, b: Nonzero, c: Int, d: Nonzero) {
  x = Fraction(a, b)
  y = Fraction(c, d)
  expect x.add(y).sub(y) == x
  expect x.add(y).mul(x) == x.mul(x).add(y.mul(x))
  expect x.mul(y).div(y) == if c == 0 { none } else { some(x) }
  expect (x.compare(y) == 0) == (x == y)
  expect Fraction.parse("{x.mul(y)}") == x.mul(y)
}

// These share factors often, and fall on both sides of where a fraction changes its form.
fn draw_product(edit rng: random.Rng) -> Integer {
  factors = [-1, 2, 3, 6, 35, 1 << 62, Int.max_value(), Int.min_value()]
  var product = Integer.from_int(1)
  for _ in 0..rng.below(5) { product = product.mul_int(factors[rng.below(factors.size)]) }
  product
}

test "each result is the schoolbook one, in lowest terms" (seed: u64) {
  var rng = random.new(seed)
  for _ in 0..20 {
    a = draw_product(edit rng).mul_int(rng.below(8))
    b = draw_product(edit rng)
    c = draw_product(edit rng).mul_int(rng.below(8))
    d = draw_product(edit rng)
    x = try Fraction.from_integers(a, b)
    y = try Fraction.from_integers(c, d)
    expect "{x.numerator().magnitude.gcd(x.denominator().magnitude)}" == "1"
    expect x.add(y) == Fraction.from_integers(a.mul(d).add(c.mul(b)), b.mul(d))
    expect x.sub(y) == Fraction.from_integers(a.mul(d).sub(c.mul(b)), b.mul(d))
    expect x.mul(y) == Fraction.from_integers(a.mul(c), b.mul(d))
    expect x.div(y) == Fraction.from_integers(a.mul(d), b.mul(c))
    expect x.sub(x) == Fraction(0) and x.add(y).sub(y) == x
  }
}

test "a float is read exactly" {
  expect Fraction.from_float(-0.75) == Fraction(-3, 4)
  expect Fraction.from_float(0.1) == Fraction(3602879701896397, 1 << 55)
  expect Fraction.from_float(F64.infinity()) is none and Fraction.from_float(0.0 / 0.0) is none
  expect (try Fraction.parse("1e400")).to_float() is none
}

test "a float comes back as it was" (number: F64) {
  expect Fraction.from_float(number)?.to_float()
    == if number.is_finite() { some(number) } else { none }
}

test "a float's value is the one that its bits spell" (bits: u64) {
  exponent = Int((bits >> 52) & 0x7ff)
  mantissa = Int(bits & ((1 << 52) - 1)) + if exponent == 0 { 0 } else { 1 << 52 }
  signed = Fraction(if bits >> 63 == 1 { -mantissa } else { mantissa })
  expect Fraction.from_float(F64.from_bits(bits))
    == if exponent == 0x7ff { none } else { some(signed.mul(power(2, max(exponent, 1) - 1075))) }
}

test "a fraction is rounded once, and not as a numerator and then as a quotient" {
  expect Fraction(9007199254740993, 7).to_float() == 1286742750677284.8
  expect Fraction(-9007199254740993, 7).to_float() == -1286742750677284.8
  expect Fraction(1, 9007199254740993).to_float() == 1.1102230246251564e-16
}

test "a tie goes to the even float, even at the ends of their range" {
  expect Fraction((1 << 53) + 1).to_float() == 9007199254740992.0
  expect Fraction((1 << 53) + 3).to_float() == 9007199254740996.0

  expect power(2, -1075).to_float() == 0.0
  expect power(2, -1075).add(power(2, -1200)).to_float() == F64.from_bits(1)

  overflow = power(2, 1024).sub(power(2, 970))
  expect overflow.to_float() is none and overflow.neg().to_float() is none
  expect overflow.sub(Fraction(1, 3)).to_float() == F64.max_value()
}

test "a fraction has a float, though its parts are too large for one" {
  expect Fraction(3).add(power(10, -400)).to_float() == 3.0
}

fn distance(number: Fraction, bits: u64) -> Fraction {
  number.sub(Fraction.from_float(F64.from_bits(bits)) else panic("the float is finite")).abs()
}

// Generated Ints are mostly small, and only those of more than 53 bits can be rounded twice.
test "neither neighbor of a fraction's float is any nearer" (seed: u64) {
  var rng = random.new(seed), number = Fraction(1)
  for _ in 0..4 {
    number = number.mul(Fraction(-1 - rng.below(1 << 56), 1 + rng.below(1 << rng.below(57))))
    bits = (try number.to_float()).bits()
    expect distance(number, bits).compare(distance(number, bits - 1)) <= 0
    expect distance(number, bits).compare(distance(number, bits + 1)) <= 0
  }
}
