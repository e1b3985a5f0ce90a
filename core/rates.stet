// Exact rates, and the fractional accumulator that turns one into times.

internal const nanoseconds_per_second = 1_000_000_000

// Times are 64-bit counts of nanoseconds. A faster rate would be distorted by their rounding, and
// one below 1 Hz could soon overflow them.
internal const max_hertz = 1_000_000

// A length of time. The limit, of 36 years, leaves room to add a few of them to the clock.
pub type Nanoseconds = Int where 0 <= it <= 1 << 60

// `count` frames or refreshes every `seconds` seconds. A console's is usually its clock's frequency
// over its cycles per frame, so a Game Boy's is `Rate { count: 4_194_304, seconds: 70_224 }`.
pub data Rate { count: u32, seconds: u32 = 1 }
  where 1 <= seconds <= count <= Int(seconds) * max_hertz, "must be from 1 Hz to 1 MHz"

// A whole number that one rate is multiplied or divided by to get near another.
internal type Factor = Int where 1 <= it <= max_hertz + 1

type Term = Int where 1 <= it < 1 << 52

// A Rate that has been scaled, and so needs larger numbers to stay exact.
pub data Pace { count: Term, seconds: Term }

internal fn Rate.pace(self, times: Factor = 1, over: Factor = 1) -> Pace {
  Pace { count: Int(@count) * times, seconds: Int(@seconds) * over }
}

internal fn Rate.period_rounded_down(self) -> Int {
  Int(@seconds) * nanoseconds_per_second / @count
}

pub fn Pace.hertz(self) -> F64 { F64(@count) / F64(@seconds) }

internal fn Pace.period_rounded_up(self) -> Int {
  Int((i128(@seconds) * nanoseconds_per_second + @count - 1) / @count)
}

internal fn Pace.is_at_most(self, other: Pace) -> Bool {
  i128(@count) * other.seconds <= i128(other.count) * @seconds
}

type Remainder = Int where 0 <= it < 1 << 52

// A clock that ticks at an exact pace. Its period is `period + fraction / denominator` nanoseconds,
// and the fractions add up in `carry`, so it never drifts from the true time by a whole nanosecond.
internal type Ticker {
  pub readonly at: Int,
  pub readonly period: Int,
  pub readonly fraction: Remainder,
  pub readonly denominator: Term,
  pub readonly carry: Remainder,
} where fraction < denominator and carry < denominator

internal fn Ticker.new(pace: Pace, first_tick: Int) -> Ticker {
  nanoseconds = i128(pace.seconds) * nanoseconds_per_second
  Ticker {
    at: first_tick,
    period: Int(nanoseconds / pace.count),
    fraction: Int(nanoseconds % pace.count),
    denominator: pace.count,
    carry: 0,
  }
}

internal fn Ticker.tick(edit self) {
  // The exact time moves on by exactly one period.
  claim @at * @denominator + @carry
    == old @at * @denominator + old @carry + @period * @denominator + @fraction

  sum = @carry + @fraction
  overflows = sum >= @denominator
  @at += @period + Int(overflows)
  @carry = if overflows { sum - @denominator } else { sum }
}

// Makes many ticks at once, or takes them back if the number is negative.
internal fn Ticker.skip(edit self, ticks: Int) {
  claim @at * @denominator + @carry
    == old @at * @denominator + old @carry + ticks * (@period * @denominator + @fraction)

  sum = @carry + ticks * @fraction
  @at += ticks * @period + sum.floor_div(@denominator)
  @carry = sum.floor_mod(@denominator)
}

internal fn Ticker.skipped(take self, ticks: Int) -> Ticker {
  @skip(ticks)
  self
}
