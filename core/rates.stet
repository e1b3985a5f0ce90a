// Exact rates, and the fractional accumulator that turns one into times.

internal const nanoseconds_per_second = 1_000_000_000

// Times are 64-bit counts of nanoseconds. A faster rate would be distorted by their rounding, and
// one below 1 Hz could soon overflow them.
internal const max_hertz = 1_000_000

// A length of time. The limit, of 36 years, leaves room to add a few of them to the clock.
pub type Nanoseconds = Int where 0 <= it <= 1 << 60

// `count` frames or refreshes every `seconds` seconds. A console's is usually its clock's frequency
// over its cycles per frame, so a Game Boy's is `Rate { count: 4_194_304, seconds: 70_224 }`.
pub data Rate { count: u32, seconds: u32 = 1 }
  where 1 <= seconds <= count <= Int(seconds) * max_hertz, "must be from 1 Hz to 1 MHz"

// A whole number that one rate is multiplied or divided by to get near another.
internal type Factor = Int where 1 <= it <= max_hertz + 1

type Term = Int where 1 <= it < 1 << 52

// A Rate that has been scaled, and so needs larger numbers to stay exact.
pub data Pace { count: Term, seconds: Term }

internal fn Rate.pace(self, times: Factor = 1, over: Factor = 1) -> Pace {
  Pace { count: Int(@count) * times, seconds: Int(@seconds) * over }
}

pub fn Pace.hertz(self) -> F64 { F64(@count) / F64(@seconds) }

internal fn Pace.period_rounded_down(self) -> Int {
  claim result == @shortest_period()

  Int(i128(@seconds) * nanoseconds_per_second / @count)
}

internal fn Pace.period_rounded_up(self) -> Int {
  claim result == @longest_period()

  Int((i128(@seconds) * nanoseconds_per_second + @count - 1) / @count)
}

// A share of the exact period, rounded down.
internal fn Pace.percent_of_period(self, percent: u8) -> Int {
  claim result == @tick_time(percent) / 100

  Int(i128(percent) * @seconds * nanoseconds_per_second / @count / 100)
}

internal fn Pace.is_at_most(self, other: Pace) -> Bool {
  i128(@count) * other.seconds <= i128(other.count) * @seconds
}

// How long after its first tick a clock at this pace makes its nth, rounded down.
pub spec fn Pace.tick_time(self, n: Int) -> Int {
  opaque

  (n * @seconds * 1_000_000_000).floor_div(@count)
}

// The exact period, rounded down and up.
pub spec fn Pace.shortest_period(self) -> Int {
  opaque

  claim result >= 0

  @seconds * 1_000_000_000 / @count
}

pub spec fn Pace.longest_period(self) -> Int {
  opaque

  claim @shortest_period() <= result <= @shortest_period() + 1

  (@seconds * 1_000_000_000 + @count - 1) / @count
}

internal proof fn slower_is_longer(slower: Pace, faster: Pace) {
  require slower.count * faster.seconds <= faster.count * slower.seconds
  claim faster.shortest_period() <= slower.shortest_period()
  claim faster.longest_period() <= slower.longest_period()

  (short, long) = (faster.shortest_period(), slower.longest_period())
  cross_multiply(short, slower.count, slower.seconds, faster.count, faster.seconds)
}

// Compares a period with those of two paces, of which a / b is no faster than c / d.
internal proof fn cross_multiply(period: Int, a: Int, b: Int, c: Int, d: Int) {
  require period >= 0 and a > 0 and b > 0 and c > 0 and d > 0 and a * d <= c * b
  claim if period * c <= d * 1_000_000_000 { period * a <= b * 1_000_000_000 }
  claim if period * a >= b * 1_000_000_000 { period * c >= d * 1_000_000_000 }
}

internal proof fn ticks_are_a_period_apart(pace: Pace, n: Int) {
  claim pace.shortest_period() <= pace.tick_time(n + 1) - pace.tick_time(n) <= pace.longest_period()
}

internal proof fn ticks_are_in_order(pace: Pace, m: Int, n: Int) {
  claim if m <= n { pace.tick_time(m) <= pace.tick_time(n) }
  claim if m < n {
    pace.tick_time(m) + pace.shortest_period() <= pace.tick_time(n)
  }
}

internal proof fn ticks_span_periods(pace: Pace, from: Int, count: Int) {
  spec span = pace.tick_time(from + count) - pace.tick_time(from)

  require count >= 0
  decreases count

  claim count * pace.shortest_period() <= span <= count * (pace.shortest_period() + 1)

  if count > 0 {
    ticks_span_periods(pace, from, count - 1)
    ticks_are_a_period_apart(pace, from + count - 1)
  }
}

// The exact clock that a ticker or a ruler stands for. It has made `ticks` ticks since `first`.
internal spec data ExactClock { pace: Pace, first: Int, ticks: Int }

internal spec fn ExactClock.time(self, ahead: Int) -> Int {
  @first + @pace.tick_time(@ticks + ahead)
}

internal spec fn ExactClock.after(self, ticks: Int) -> ExactClock {
  ExactClock { ..self, ticks: @ticks + ticks }
}

// The same clock, with its times counted from `origin`.
internal spec fn ExactClock.since(self, origin: Int) -> ExactClock {
  ExactClock { ..self, first: @first - origin }
}

// How many more ticks it takes to reach a moment.
internal spec fn ExactClock.ticks_until(self, moment: Int) -> Int {
  opaque

  claim result >= 0

  max(((moment - @first) * @pace.count).ceil_div(@pace.seconds * 1_000_000_000) - @ticks, 0)
}

internal proof fn reaches_moment(clock: ExactClock, moment: Int, ticks: Int) {
  claim if ticks >= 0 {
    (moment <= clock.time(ticks)) == (clock.ticks_until(moment) <= ticks)
  }

  prove (moment <= clock.time(ticks))
    == ((moment - clock.first) * clock.pace.count
      <= (clock.ticks + ticks) * clock.pace.seconds * 1_000_000_000)
}

// Whether these are the parts of a nanosecond in the clock's period and in its time.
internal spec fn ExactClock.has_fractions(self, fraction: Int, carry: Int) -> Bool {
  opaque

  nanoseconds = @pace.seconds * 1_000_000_000
  nanoseconds == @pace.shortest_period() * @pace.count + fraction
    and @ticks * nanoseconds == @pace.tick_time(@ticks) * @pace.count + carry
}

// Adding the fractions up gives any other tick exactly.
internal proof fn fractions_add_up(clock: ExactClock, fraction: Int, carry: Int, ticks: Int) {
  require clock.has_fractions(fraction, carry)

  spec sum = carry + ticks * fraction

  claim clock.time(ticks)
    == clock.time(0) + ticks * clock.pace.shortest_period() + sum.floor_div(clock.pace.count)
  claim clock.after(ticks).has_fractions(fraction, sum.floor_mod(clock.pace.count))

  (count, nanoseconds) = (clock.pace.count, clock.pace.seconds * 1_000_000_000)
  whole = clock.pace.tick_time(clock.ticks) + ticks * clock.pace.shortest_period()
  prove (whole * count + sum).floor_div(count) == whole + sum.floor_div(count)
}

// Dividing the distance to a moment by the period counts the ticks until then. Both are in parts of
// a nanosecond. Importers prove this again without our saved proofs, so it has to be quick.
proof fn ticks_cover_distance(
  clock: ExactClock,
  fraction: Int,
  carry: Int,
  moment: Int,
  distance: Int,
  period: Int,
  ticks: Int,
) {
  spec count = clock.pace.count

  require clock.has_fractions(fraction, carry)
  require distance == (moment - clock.time(0)) * count - carry and distance > 0
  require period == clock.pace.shortest_period() * count + fraction
  require period > 0 and ticks == (distance + period - 1) / period

  claim ticks == clock.ticks_until(moment)

  // The time from the clock's first tick is the periods that it has ticked, plus the distance.
  prove (moment - clock.first) * count == clock.ticks * period + distance
  whole_periods_divide(clock.ticks, period, distance)
}

proof fn whole_periods_divide(whole: Int, period: Int, rest: Int) {
  require period > 0 and rest > 0
  claim (whole * period + rest).ceil_div(period) == whole + (rest + period - 1) / period
}

type Remainder = Int where 0 <= it < 1 << 52

// A clock that ticks at an exact pace. Its period is `period + fraction / denominator` nanoseconds,
// and the fractions add up in `carry`, so it never drifts from the true time by a whole nanosecond.
internal type Ticker {
  pub readonly at: Int,
  pub readonly period: Int,
  pub readonly fraction: Remainder,
  pub readonly denominator: Term,
  pub readonly carry: Remainder,
  pub readonly exact: ProofOnly<ExactClock>,
} where fraction < denominator and carry < denominator
  claim @at == @exact.time(0) and @period == @exact.pace.shortest_period()
  claim @denominator == @exact.pace.count and @exact.has_fractions(@fraction, @carry)

internal fn Ticker.new(pace: Pace, first_tick: Int) -> Ticker {
  claim result.exact == ExactClock { pace, first: first_tick, ticks: 0 } and result.at == first_tick

  period = pace.period_rounded_down()
  Ticker {
    at: first_tick,
    period,
    fraction: Int(i128(pace.seconds) * nanoseconds_per_second - i128(period) * pace.count),
    denominator: pace.count,
    carry: 0,
    exact: proof_only(ExactClock { pace, first: first_tick, ticks: 0 }),
  }
}

internal fn Ticker.tick(edit self) {
  // The exact time moves on by exactly one period.
  claim @at * @denominator + @carry
    == old @at * @denominator + old @carry + @period * @denominator + @fraction

  claim @exact == (old @exact).after(1)
  claim @period <= @at - old @at <= @exact.pace.longest_period()

  proof fractions_add_up(@exact, @fraction, @carry, 1)
  @exact = proof_only(@exact.after(1))
  sum = @carry + @fraction
  overflows = sum >= @denominator
  @at += @period + Int(overflows)
  @carry = if overflows { sum - @denominator } else { sum }
}

// Makes many ticks at once, or takes them back if the number is negative.
internal fn Ticker.skip(edit self, ticks: Int) {
  claim @at * @denominator + @carry
    == old @at * @denominator + old @carry + ticks * (@period * @denominator + @fraction)

  claim @exact == (old @exact).after(ticks)

  proof fractions_add_up(@exact, @fraction, @carry, ticks)
  @exact = proof_only(@exact.after(ticks))
  sum = i128(ticks) * @fraction + @carry
  whole = sum.floor_div(@denominator)
  @at += ticks * @period + Int(whole)
  @carry = Int(sum - whole * @denominator)
}

// Moves on to its first tick that's no sooner than a moment, unless it's there already.
internal fn Ticker.skip_to(edit self, moment: Int) {
  claim @exact == (old @exact).after((old @exact).ticks_until(moment)) and moment <= @at

  if moment <= @at { return }

  // These count the parts of a nanosecond, as `carry` does.
  distance = i128(moment - @at) * @denominator - @carry
  period = i128(@period) * @denominator + @fraction
  ticks = Int((distance + period - 1) / period)
  proof ticks_cover_distance(@exact, @fraction, @carry, moment, distance, period, ticks)
  @skip(ticks)
}

internal fn Ticker.skipped(take self, ticks: Int) -> Ticker {
  claim result.exact == @exact.after(ticks)

  @skip(ticks)
  self
}

// How far it is ahead of a ticker of the same clock, exactly and then rounded down.
internal fn Ticker.time_since(self, other: Ticker) -> Int {
  spec ticks = @exact.ticks - other.exact.ticks

  proved require @exact == other.exact.after(ticks)
  claim result == @exact.pace.tick_time(ticks)

  @at - other.at - Int(@carry < other.carry)
}
