// Exact coefficients grow long, a step at a time. So a step that combines a long fraction with a
// short one has to take just a few passes over the long one's digits.
import big { Integer }
import linform { Fraction }
import random

// A step needs about 10 passes. One whose work grew with the square of the length needs thousands.
const max_passes = 200

type Step = add | sub | mul | div | compare | neg | abs | to_float

fn main() -> u8 {
  var rng = random.new(1), slow = Set<Step>()
  for _ in 0..3 {
    long = draw(edit rng, 20_000)
    one_pass = time_one_pass(long)

    // The short one fits in 64 bits, and then doesn't.
    for short in [draw(edit rng, 1), draw(edit rng, 2).neg()] {
      for step in Step.all {
        limit = one_pass * max_passes
        if not (step.can_finish(long, short, limit) and step.can_finish(short, long, limit)) {
          slow.add(step)
        }
      }
    }
  }

  for step in slow { Log.line("{step} is too slow on a long fraction") }
  if slow.is_empty() { 0 } else { 1 }
}

// Returns a fraction near -1, whose parts have about 50 bits for each unit of the length.
fn draw(edit rng: random.Rng, length: Size) -> Fraction {
  above = Integer.from_int((1 << 49) + rng.below(1 << 30)).pow(length)
  below = Integer.from_int((1 << 49) + rng.below(1 << 30)).pow(length)
  Fraction.from_integers(above.neg(), below) else panic("a power of a positive number isn't 0")
}

fn time_one_pass(number: Fraction) -> Duration {
  start = Clock.monotonic()
  _ = number.numerator().div_rem_truncated(Integer.from_int(1_000_003))
  Clock.monotonic() - start
}

// It gets several tries, since a busy machine may interrupt some.
fn Step.can_finish(self, a: Fraction, b: Fraction, limit: Duration) -> Bool {
  for _ in 0..5 {
    start = Clock.monotonic()
    if @gives_zero(a, b) { panic("the fractions differ in size, and neither is 0") }
    if Clock.monotonic() - start <= limit { return true }
  }

  false
}

// The answer is looked at, so that the compiler can't drop the work.
fn Step.gives_zero(self, a: Fraction, b: Fraction) -> Bool {
  match self {
    :add => a.add(b).is_zero()
    :sub => a.sub(b).is_zero()
    :mul => a.mul(b).is_zero()
    :div => a.div(b) == Fraction(0)
    :compare => a.compare(b) == 0
    :neg => a.neg().is_zero()
    :abs => a.abs().is_zero()
    :to_float => a.to_float() == 0.0
  }
}
