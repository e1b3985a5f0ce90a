// Gives any of a ticker's next ticks directly, so that many can be worked out side by side.
import ./rates { ExactClock, Pace, Ticker, fractions_add_up }

// Times here are counted from some recent moment. Their ranges let vector code do without overflow
// checks. What doesn't fit them gets no ruler, and is left to the ticker.
internal type ShortOffset = Int where -(1 << 40) <= it <= 1 << 40
internal type Offset = Int where -(1 << 47) <= it <= 1 << 47

internal const tick_count = 1 << 14
internal type TickIndex = Int where 0 <= it < tick_count
internal type Period = Int where 0 <= it < 1 << 31

// A part of a nanosecond, in fixed point.
const fraction_bits = 48
type Fraction = Int where 0 <= it < 1 << fraction_bits

internal type Ruler {
  first: ShortOffset = 0,
  pub readonly period: Period = 0,
  fraction: Fraction = 0,
  carry: Fraction = 0,
  pub readonly exact: ProofOnly<ExactClock>,
}
  claim @period == @exact.pace.shortest_period()
  claim gives_ticks_of(@exact, @first, @period, @fraction, @carry)

spec fn gives_ticks_of(
  clock: ExactClock,
  first: Int,
  period: Int,
  fraction: Int,
  carry: Int,
) -> Bool {
  opaque

  every n in 0..tick_count {
    clock.time(n) == first + n * period + (carry + n * fraction) / (1 << fraction_bits)
  }
}

internal fn Ruler.zero() -> Ruler {
  pace = Pace { count: 1_000_000_000, seconds: 1 }
  Ruler { period: 1, exact: proof_only(ExactClock { pace, first: 0, ticks: 0 }) }
}

internal fn Ruler.new(ticker: Ticker, origin: Int) -> Ruler? {
  spec exact = ticker.exact.since(origin)

  claim if result is some(ruler) { ruler.exact == exact }

  // Each fraction is rounded up, by less than a unit. With this denominator, all of that together
  // is less than one of the ticker's own steps, so no tick is pushed into the next nanosecond.
  if ticker.denominator > (1 << fraction_bits) / tick_count { return none }

  fraction = in_fixed_point(ticker.fraction, ticker.denominator)
  carry = in_fixed_point(ticker.carry, ticker.denominator)
  prove every n in 0..tick_count {
    exact.time(n)
      == ticker.at - origin + n * ticker.period + (carry + n * fraction) / (1 << fraction_bits)
  } by {
    fractions_add_up(ticker.exact, ticker.fraction, ticker.carry, n)
    rounding_is_harmless(
      ticker.carry + n * ticker.fraction,
      ticker.denominator,
      carry + n * fraction,
    )
  }

  Ruler {
    first: try ShortOffset.of(ticker.at - origin),
    period: try Period.of(ticker.period),
    fraction,
    carry,
    exact: proof_only(exact),
  }
}

proof fn rounding_is_harmless(numerator: Int, denominator: Int, rounded: Int) {
  spec one = 1 << fraction_bits

  require numerator >= 0 and denominator > 0
  require numerator * one <= rounded * denominator < (numerator + 1) * one

  claim rounded / one == numerator.floor_div(denominator)
}

fn in_fixed_point(numerator: Int, denominator: Int) -> Fraction {
  proved require 0 <= numerator < denominator
  claim 0 <= result * denominator - (numerator << fraction_bits) < denominator

  Fraction(((i128(numerator) << fraction_bits) + denominator - 1) / denominator)
}

internal inline fn Ruler.tick(self, n: TickIndex) -> Offset {
  claim result == @exact.time(n)

  // AVX2 can only shift a 64-bit number if it's unsigned.
  @first + n * @period + Int(u64(@carry + n * @fraction) >> fraction_bits)
}
