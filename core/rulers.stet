// Gives any of a ticker's next ticks directly, so that many can be worked out side by side.
import ./rates { Ticker }

// Times here are counted from some recent moment. Their ranges let vector code do without overflow
// checks. What doesn't fit them gets no ruler, and is left to the ticker.
internal type ShortOffset = Int where -(1 << 40) <= it <= 1 << 40
internal type Offset = Int where -(1 << 47) <= it <= 1 << 47

internal const tick_count = 1 << 14
internal type TickIndex = Int where 0 <= it < tick_count
internal type Period = Int where 0 <= it < 1 << 31

// A part of a nanosecond, in fixed point.
const fraction_bits = 48
type Fraction = Int where 0 <= it < 1 << fraction_bits

internal type Ruler {
  first: ShortOffset = 0,
  pub readonly period: Period = 0,
  fraction: Fraction = 0,
  carry: Fraction = 0,
}

internal fn Ruler.zero() -> Ruler { Ruler {} }

internal fn Ruler.new(ticker: Ticker, origin: Int) -> Ruler? {
  // Each fraction is rounded up, by less than a unit. With this denominator, all of that together
  // is less than one of the ticker's own steps, so no tick is pushed into the next nanosecond.
  if ticker.denominator > (1 << fraction_bits) / tick_count { return none }

  Ruler {
    first: try ShortOffset.of(ticker.at - origin),
    period: try Period.of(ticker.period),
    fraction: in_fixed_point(ticker.fraction, ticker.denominator),
    carry: in_fixed_point(ticker.carry, ticker.denominator),
  }
}

fn in_fixed_point(numerator: Int, denominator: Int) -> Fraction {
  Fraction(((i128(numerator) << fraction_bits) + denominator - 1) / denominator)
}

internal inline fn Ruler.tick(self, n: TickIndex) -> Offset {
  // AVX2 can only shift a 64-bit number if it's unsigned.
  @first + n * @period + Int(u64(@carry + n * @fraction) >> fraction_bits)
}
