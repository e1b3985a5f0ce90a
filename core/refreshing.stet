// Decides when the display refreshes.
import ./ledgers { Ledger }
import ./planning { Display, Plan }
import ./rates { Nanoseconds, Ticker }

// How far behind its beat the display may stay for good, as a share of a frame.
const lag_percent = 30

// The display has 300 frames on time to get that near. It spends most of them trying to catch up,
// since falling back costs a stutter. The rest are enough to fall back in, given a range of 1%.
const frames_to_catch_up = 200
const frames_to_fall_back = 90

// Its planned refreshes are its beat. A fixed display never leaves the beat. A variable one leaves
// it to wait for a late frame, and then catches up as fast as its limits allow. If that would take
// too long, it falls back instead, until it meets the following beat.
internal type Refresher {
  pub readonly beat: Ticker,
  waits_for_frames: Bool,
  // Whether it's planned to refresh more than once for each frame.
  repeats_frames: Bool,
  frame_period: Int,
  shortest_gap: Nanoseconds,
  // The beat's period, rounded up.
  planned_gap: Nanoseconds,
  longest_gap: Nanoseconds,
  // A frame that's no later than this is slightly late, and can be waited for without a stutter.
  slight_lateness: Int,
  // The next refresh has to be between these times.
  pub readonly earliest: Int,
  pub readonly latest: Int,
  // How late it expects the next frame to be. Its repeats are timed by that, unless it's 0.
  expected_lateness: Int = 0,
  // When it last waited for a late frame, or showed one.
  held_up_at: Int = 0,
}
  claim 0 < @shortest_gap <= @beat.period
  claim @beat.exact.pace.longest_period() == @planned_gap <= @longest_gap
  claim 0 <= @slight_lateness <= @longest_gap - @planned_gap
  claim if @waits_for_frames { @earliest <= @latest } else { @earliest == @beat.at == @latest }
  claim @expected_lateness == 0 or (@waits_for_frames and @repeats_frames)

// Whether it has the display's limits, and any time that it could choose next keeps to them.
internal spec fn Refresher.matches(self, ledger: Ledger) -> Bool {
  display = ledger.terms.settings.display
  @shortest_gap == display.shortest_gap()
    and @longest_gap == display.longest_gap()
    and ledger.may_refresh_at(@earliest)
    and ledger.may_refresh_at(@latest)
    and @waits_for_frames == ledger.terms.plan.waits_for_frames
    and @frame_period == ledger.terms.period()
    and @beat.exact.pace == ledger.terms.plan.refreshes
    and if ledger.has_refreshed { @keeps_gap_after(ledger.refreshed_at) }
}

// Whether its next refresh is sure to be a gap that it allows after this time.
spec fn Refresher.keeps_gap_after(self, at: Int) -> Bool {
  at + @shortest_gap <= @earliest
    and @latest <= at + @longest_gap
    and (@waits_for_frames or @beat.period <= @beat.at - at <= @beat.exact.pace.longest_period())
}

internal fn Refresher.new(
  display: Display,
  plan: Plan,
  frame_period: Int,
  first_refresh: Int,
) -> Refresher {
  proved require display.allows(plan.refreshes)

  planned_gap = plan.refreshes.period_rounded_up()
  longest_gap = display.slowest.pace().period_rounded_up()
  Refresher {
    beat: Ticker.new(plan.refreshes, first_refresh),
    waits_for_frames: plan.waits_for_frames,
    repeats_frames: not plan.refreshes.is_at_most(plan.frames),
    frame_period,
    // Rounding outward lets a beat at the very edge of the range be followed exactly.
    shortest_gap: display.fastest.period_rounded_down(),
    planned_gap,
    longest_gap,
    slight_lateness: min(longest_gap - planned_gap, plan.frames.percent_of_period(lag_percent)),
    earliest: first_refresh,
    latest: first_refresh,
  }
}

internal fn Refresher.period(self) -> Int { @beat.period }

// When to refresh next, given when the next frame is due and when it's ready. That's none if it
// hasn't been started. Waiting until a frame is ready needs no foresight, so a real display could
// do the same.
internal fn Refresher.next_time(self, now: Int, due: Int, ready: Int?) -> Int {
  if not @waits_for_frames { return @beat.at }

  arrival = max(due, ready else @latest)
  wanted = if @expected_lateness > 0 {
    min(arrival, @repeat_time(due + @expected_lateness))
  } else if due <= @beat.at {
    arrival
  } else {
    @beat.at
  }

  max(wanted, now).clamp(@earliest, @latest)
}

// A refresh that comes before a frame is ready is at the same time however much longer that takes.
pub proof fn needs_no_foresight(display: Refresher, now: Int, due: Int, ready: Int, later: Int) {
  require ready <= later
  claim if display.next_time(now, due, ready) returns at and at < ready {
    display.next_time(now, due, later) == at
  }
}

// When to repeat the picture, if the next frame hasn't come. The display has to rest after that, so
// it's the last moment that still leaves it free when the frame is expected.
fn Refresher.repeat_time(self, expected: Int) -> Int {
  last_refresh = @earliest - @shortest_gap
  gaps = @gaps_to_span(expected - last_refresh)
  if gaps == 1 { @latest } else { expected - (gaps - 1) * @shortest_gap }
}

// How many gaps to divide the time until the next frame into. They should leave half of the
// display's range to spare, in case the frame is later than expected, and more if it could be that
// much later and still be only slightly late.
fn Refresher.gaps_to_span(self, time: Int) -> Int {
  // They can always be stretched that far, so the display doesn't have to give up on the frame.
  claim result >= 1 and time <= result * @longest_gap

  // Nor does it have to give up on any frame that's only slightly late.
  claim if @expected_lateness > 0 {
    time - @expected_lateness + @slight_lateness <= result * @longest_gap
  }

  // Repeats only hold the frame up if the plan itself has that many in the time.
  claim if result > 1 {
    result * @shortest_gap <= time or (result - 1) * @planned_gap < time
  }

  if time <= @shortest_gap { return 1 }
  spare = max((@longest_gap - @shortest_gap) / 2, @slight_lateness - @expected_lateness)
  gaps = (time + spare).ceil_div(@longest_gap)
  if gaps * @shortest_gap <= time { gaps } else { min(gaps, time.ceil_div(@planned_gap)) }
}

internal fn Refresher.can_keep_beat(self) -> Bool {
  @expected_lateness == 0 and @earliest <= @beat.at <= @latest
}

// Records a number of refreshes that were all on the beat, and returns the time of the last.
internal fn Refresher.record_beats(edit self, count: Int) -> Int {
  require count >= 1
  claim result == (old @beat).exact.time(count - 1)
    and @beat.exact == (old @beat).exact.after(count)
  claim @can_keep_beat() and @keeps_gap_after(result)

  @beat.skip(count - 1)
  at = @beat.at
  (@earliest, @latest) = (at, at)
  @record_refresh(at, lateness: 0)
  at
}

// `lateness` is how long after it was due the frame that's now on screen was finished, or else 0.
internal inline fn Refresher.record_refresh(edit self, at: Int, lateness: Int) {
  claim if old @earliest <= at <= old @latest { @keeps_gap_after(at) }
  claim at < @beat.at and @beat.exact.pace == (old @beat).exact.pace
  claim if at == old @beat.at {
    @beat.exact == (old @beat).exact.after(1) and if lateness == 0 { @can_keep_beat() }
  }

  // It only holds a refresh back of its own accord if it's more than 30% of a frame behind.
  claim if @waits_for_frames and @earliest > at + @shortest_gap {
    10 * (at + @shortest_gap - @beat.at) > 3 * @frame_period
  }

  has_waited = at > max(@earliest, @beat.at)

  // One tick is enough, unless the display has waited past a whole beat.
  if @beat.at <= at { @beat.tick() }
  if @beat.at <= at { @beat.skip_to(at + 1) }

  if @waits_for_frames {
    if @repeats_frames { @expected_lateness = lateness }
    if has_waited or lateness > 0 { @held_up_at = at }
    @earliest = at + @shortest_gap
    @latest = at + @longest_gap
    if @should_fall_back(at) { @earliest = @time_to_fall_back_to(at) }
  } else {
    @earliest = @beat.at
    @latest = @beat.at
  }
}

// Whether frames have long been on time, and catching up would still leave it too far behind.
fn Refresher.should_fall_back(self, now: Int) -> Bool {
  lag = @earliest - @beat.at
  if lag <= 0 or now - @held_up_at < frames_to_catch_up * @frame_period { return false }

  // The most that one refresh can gain on the beat, or lose.
  (gain, loss) = (@beat.period - @shortest_gap, @longest_gap - @beat.period)
  refreshes_left = frames_to_fall_back * @frame_period / @beat.period
  loss > gain and 100 * (lag - refreshes_left * gain) > lag_percent * @frame_period
}

// Each gap is stretched by a quarter at most, which isn't enough to be a stutter.
fn Refresher.time_to_fall_back_to(self, now: Int) -> Int {
  stretched = now + min(@beat.period + @beat.period / 4, @longest_gap)
  min(stretched, @beat.skipped(1).at)
}
