// Decides when the display refreshes.
import ./buffers { Slot, Times }
import ./ledgers { Ledger }
import ./planning { Display, Plan }
import ./rates { Nanoseconds, Ticker }

// The display has 300 frames on time to get near its beat. It spends most of them trying to gain on
// the beat, since falling back costs a stutter. The rest are enough to fall back in, given a range
// of 1%.
const frames_to_gain = 200
const frames_to_fall_back = 90

// Where a display that waits stands, after its latest refresh. Each new frame decides that afresh,
// in `state_after_frame`. A repeat can only end a fall back, in `state_after_repeat`. Following a
// forecast leaves it near its beat, in `record_beats`.
type State =
  // It's no more than `longest_lag` behind, and may stay that way for good.
  | near_beat
  // It was further behind than that, and gains on its beat as fast as its limits allow.
  | gaining
  // Gaining would take too long, so it stretches its gaps until it meets the following beat.
  | falling_back

// What a display that waits remembers of the frames so far, to get back to its beat.
type Recovery {
  state: State = :near_beat,
  // The count since the last frame that was more than slightly late. It leaves out a forecast's
  // frames, since it takes another such frame to put a display that's on its beat too far behind.
  frames_on_time: Int = 0,
  // How late it expects the next frame to be. Its repeats are timed by that, unless it's 0.
  expected_lateness: Int = 0,
}

// Its planned refreshes are its beat. A display that waits leaves the beat for a late frame, and
// then has to get back to it. Any other never leaves the beat, or its first state.
internal type Refresher {
  pub readonly beat: Ticker,
  waits_for_frames: Bool,
  // Whether it's planned to refresh more than once for each frame.
  repeats_frames: Bool,
  frame_period: Int,
  shortest_gap: Nanoseconds,
  // The beat's period, rounded up.
  planned_gap: Nanoseconds,
  longest_gap: Nanoseconds,
  // How far behind its beat it may stay for good, which is as far as isn't a stutter.
  longest_lag: Int,
  // A frame that's no later than this is slightly late, and can be waited for without a stutter.
  slight_lateness: Int,
  // The next refresh has to be between these times.
  pub readonly earliest: Int,
  pub readonly latest: Int,
  recovery: Recovery = Recovery {},
}
  claim 0 < @shortest_gap <= @beat.period
  claim @beat.exact.pace.longest_period() == @planned_gap <= @longest_gap
  claim @frame_period >= 0 and @longest_lag >= 3 * @frame_period / 10
  claim 0 <= @slight_lateness <= @longest_gap - @planned_gap
  claim if @waits_for_frames { @earliest <= @latest } else { @earliest == @beat.at == @latest }
  claim @recovery.expected_lateness == 0 or (@waits_for_frames and @repeats_frames)

// Whether it has the display's limits, and any time that it could choose next keeps to them.
internal spec fn Refresher.matches(self, ledger: Ledger) -> Bool {
  display = ledger.terms.settings.display
  @shortest_gap == display.shortest_gap()
    and @longest_gap == display.longest_gap()
    and ledger.may_refresh_at(@earliest)
    and ledger.may_refresh_at(@latest)
    and @waits_for_frames == ledger.terms.plan.waits_for_frames
    and @frame_period == ledger.terms.period()
    and @beat.exact.pace == ledger.terms.plan.refreshes
    and if ledger.has_refreshed { @keeps_gap_after(ledger.refreshed_at) }
}

// Whether its next refresh is sure to be a gap that it allows after this time.
spec fn Refresher.keeps_gap_after(self, at: Int) -> Bool {
  at + @shortest_gap <= @earliest
    and @latest <= at + @longest_gap
    and (@waits_for_frames or @beat.period <= @beat.at - at <= @beat.exact.pace.longest_period())
}

internal fn Refresher.new(display: Display, plan: Plan, first_refresh: Int) -> Refresher {
  proved require display.allows(plan.refreshes)

  planned_gap = plan.refreshes.period_rounded_up()
  longest_gap = display.slowest.pace().period_rounded_up()
  longest_lag = plan.stutter_limit()
  Refresher {
    beat: Ticker.new(plan.refreshes, first_refresh),
    waits_for_frames: plan.waits_for_frames,
    repeats_frames: not plan.refreshes.is_at_most(plan.frames),
    frame_period: plan.frames.period_rounded_down(),
    // Rounding outward lets a beat at the very edge of the range be followed exactly.
    shortest_gap: display.fastest.pace().period_rounded_down(),
    planned_gap,
    longest_gap,
    longest_lag,
    slight_lateness: min(longest_gap - planned_gap, longest_lag),
    earliest: first_refresh,
    latest: first_refresh,
  }
}

internal fn Refresher.period(self) -> Int { @beat.period }

// When to refresh next, given when the next frame is due and when it's ready. That's none if it
// hasn't been started. Waiting until a frame is ready needs no foresight, so a real display could
// do the same.
internal fn Refresher.next_time(self, now: Int, due: Int, ready: Int?) -> Int {
  if not @waits_for_frames { return @beat.at }

  arrival = max(due, ready else @latest)
  lateness = @recovery.expected_lateness
  wanted = if lateness > 0 {
    min(arrival, @repeat_time(due + lateness))
  } else if due <= @beat.at {
    arrival
  } else {
    @beat.at
  }

  max(wanted, now).clamp(@earliest, @latest)
}

// A refresh that comes before a frame is ready is at the same time however much longer that takes.
pub proof fn needs_no_foresight(display: Refresher, now: Int, due: Int, ready: Int, later: Int) {
  require ready <= later
  claim if display.next_time(now, due, ready) returns at and at < ready {
    display.next_time(now, due, later) == at
  }
}

// When to repeat the picture, if the next frame hasn't come. The display has to rest after that, so
// it's the last moment that still leaves it free when the frame is expected.
fn Refresher.repeat_time(self, expected: Int) -> Int {
  last_refresh = @earliest - @shortest_gap
  gaps = @gaps_to_span(expected - last_refresh)
  if gaps == 1 { @latest } else { expected - (gaps - 1) * @shortest_gap }
}

// How many gaps to divide the time until the next frame into. They should leave half of the
// display's range to spare, in case the frame is later than expected. They also allow for any
// slightly late frame, unless the display is too far behind, and leaving a repeat out gets it back.
fn Refresher.gaps_to_span(self, time: Int) -> Int {
  // They can always be stretched that far, so the display doesn't have to give up on the frame.
  claim result >= 1 and time <= result * @longest_gap

  // Nor does it have to give up on a slightly late frame, while it's within 30% of a frame.
  claim if @recovery.state is :near_beat and @recovery.expected_lateness > 0 {
    time - @recovery.expected_lateness + @slight_lateness <= result * @longest_gap
  }

  // Repeats only hold the frame up if the plan itself has that many in the time.
  claim if result > 1 {
    result * @shortest_gap <= time or (result - 1) * @planned_gap < time
  }

  if time <= @shortest_gap { return 1 }
  var spare = (@longest_gap - @shortest_gap) / 2
  if @recovery.state is :near_beat {
    spare = max(spare, @slight_lateness - @recovery.expected_lateness)
  }

  gaps = (time + spare).ceil_div(@longest_gap)
  if gaps * @shortest_gap <= time { gaps } else { min(gaps, time.ceil_div(@planned_gap)) }
}

internal fn Refresher.can_keep_beat(self) -> Bool {
  @recovery.expected_lateness == 0 and @earliest <= @beat.at <= @latest
}

// Records a number of refreshes that were all on the beat, and returns the time of the last.
internal inline fn Refresher.record_beats(edit self, count: Int) -> Int {
  require count >= 1
  proved require @can_keep_beat()
  claim result == (old @beat).exact.time(count - 1)
    and @beat.exact == (old @beat).exact.after(count)
  claim @can_keep_beat() and @keeps_gap_after(result)

  // Skip to just before the last. The limits go along, since a display that doesn't wait has to
  // have them on its beat at all times.
  @beat.skip(count - 1)
  at = @beat.at
  (@earliest, @latest) = (at, at)
  @move_past(at)

  // Meeting the beat ends any fall back.
  @recovery.state = :near_beat
  at
}

// Takes each frame in turn, once it's known how late it was. That's at the refresh that shows it or
// passes it over, unless it loses its buffer before then.
internal inline fn Refresher.count_frame(edit self, frame: Times) {
  if frame.lateness() == 0 { @recovery.frames_on_time += 1 }
  if frame.lateness() > @slight_lateness { @recovery.frames_on_time = 0 }
}

// `arrivals` are the frames that have come since the last refresh. The newest is now on screen.
internal inline fn Refresher.record_refresh(edit self, at: Int, arrivals: [Slot]) {
  spec debut = arrivals.last()?.times

  claim if old @earliest <= at <= old @latest { @keeps_gap_after(at) }
  claim at < @beat.at and @beat.exact.pace == (old @beat).exact.pace
  claim if at == old @beat.at {
    is_on_time = if debut is some(frame) {
      frame.ready <= frame.due and at == frame.due
    } else {
      old @recovery.expected_lateness == 0
    }

    @beat.exact == (old @beat).exact.after(1) and if is_on_time { @can_keep_beat() }
  }

  // It only holds a refresh back of its own accord if it's more than 30% of a frame behind.
  claim if @waits_for_frames and @earliest > at + @shortest_gap {
    behind = if debut is some(frame) { at - frame.due } else { at + @shortest_gap - @beat.at }
    10 * behind > 3 * @frame_period
  }

  if not @waits_for_frames {
    @move_past(at)
    return
  }

  has_waited = at > @earliest
  @move_past(at)
  for arrival in arrivals { @count_frame(arrival.times) }
  if arrivals.last()?.times is some(frame) {
    @recovery.state = @state_after_frame(frame, at)
    @recovery.expected_lateness = @lateness_after(frame)
  } else if @recovery.state is :falling_back {
    @recovery.state = @state_after_repeat(has_waited)
  }

  if @recovery.state is :falling_back { @earliest = @time_to_fall_back_to(at) }
}

// Moves the beat past a refresh, and sets the limits on the next one.
inline fn Refresher.move_past(edit self, at: Int) {
  // One tick is enough, unless the display has waited past a whole beat.
  if @beat.at <= at { @beat.tick() }
  if @beat.at <= at { @beat.skip_to(at + 1) }

  if @waits_for_frames {
    (@earliest, @latest) = (at + @shortest_gap, at + @longest_gap)
  } else {
    (@earliest, @latest) = (@beat.at, @beat.at)
  }
}

// A frame is due on a beat, so how long after that it appears is how far behind the display is.
inline fn Refresher.state_after_frame(self, frame: Times, appeared: Int) -> State {
  lag = appeared - frame.due
  if lag <= @longest_lag { return :near_beat }
  if @should_fall_back(lag) { :falling_back } else { :gaining }
}

// Whether a fall back goes on. A repeat never starts one, since it may have left the beat to suit a
// late frame.
inline fn Refresher.state_after_repeat(self, has_waited: Bool) -> State {
  // The repeat came later than falling back called for, so the display was waiting for a late frame
  // that still hasn't come. Stretching the next gap would only hold that frame up further.
  if has_waited { return :gaining }

  // A repeat has no time when it's due, so this asks how far the next refresh must miss its beat.
  if @should_fall_back(lag: @earliest - @beat.at) { :falling_back } else { :gaining }
}

// It expects the next frame to be as late as this one, if it has repeats that it's free to time.
inline fn Refresher.lateness_after(self, frame: Times) -> Int {
  if @repeats_frames and @recovery.state is not :falling_back { frame.lateness() } else { 0 }
}

// Whether many frames have been on time, and gaining would still leave it too far behind.
fn Refresher.should_fall_back(self, lag: Int) -> Bool {
  if @recovery.frames_on_time < frames_to_gain { return false }

  // The most that one refresh can gain on the beat, or lose.
  (gain, loss) = (@beat.period - @shortest_gap, @longest_gap - @beat.period)
  refreshes_left = frames_to_fall_back * @frame_period / @beat.period
  loss > gain and lag - refreshes_left * gain > @longest_lag
}

// Each gap is stretched by a quarter at most, which isn't enough to be a stutter. If it meets a
// beat whose frame is slightly late, it stays on the beat, a frame behind, until one is on time.
fn Refresher.time_to_fall_back_to(self, now: Int) -> Int {
  stretched = now + min(@beat.period + @beat.period / 4, @longest_gap)
  min(stretched, if @earliest <= @beat.at { @beat.at } else { @beat.skipped(1).at })
}
