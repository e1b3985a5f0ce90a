// The plain version of the pacer, with no shortcuts, for the real one to be compared with. It takes
// only the plan from the package, and works each time out afresh instead of accumulating it.
import pacer { BufferIndex, Counts, Mix, Nanoseconds, Pace, Picture, Plan, Refresh, Settings }
import pacer { Source, Start }
import ./audit { period_rounded_up, tick_time }

// `on_time` is the count of frames on time, up to and including this one.
type Frame { source: Source, ready: Int, due: Int, on_time: Int, was_alone: Bool = false }

pub type PlainPacer {
  settings: Settings,
  plan: Plan,
  period: Int,
  lead: Int,
  head_starts: List<Int>,
  shortest_gap: Int,
  longest_gap: Int,
  // The frames that are in buffers, oldest first. The first `showing` of them are on screen.
  frames: List<Frame> = [],
  showing: Int = 0,
  free: List<BufferIndex> = [0, 1, 2],
  made: Int = 0,
  shown: Int = 0,
  dropped: Int = 0,
  pub readonly misses: Int = 0,
  // How many ticks of the timetable have been skipped.
  lost: Int = 0,
  // The display's next planned refresh, and the limits on its next real one.
  beat: Int = 0,
  earliest: Int,
  latest: Int,
  refreshed_at: Int = 0,
  // The count since the last frame that was more than slightly late.
  on_time: Int = 0,
  // When the frame on screen appeared.
  appeared_at: Int = 0,
  is_falling_back: Bool = false,
  console_free: Int = 0,
  was_slow: Bool = false,
  now: Int = 0,
  has_ended: Bool = false,
}

pub fn PlainPacer.new(settings: Settings, costs: [Nanoseconds]) -> PlainPacer {
  plan = settings.plan()
  period = tick_time(plan.frames, 1)
  lead = settings.lead else period
  (slowest, fastest) = (settings.display.slowest, settings.display.fastest)
  shortest_gap = tick_time(Pace { count: fastest.count, seconds: fastest.seconds }, 1)
  longest_gap = period_rounded_up(Pace { count: slowest.count, seconds: slowest.seconds })
  PlainPacer {
    settings,
    plan,
    period,
    lead,
    head_starts: head_starts(settings, lead, costs),
    shortest_gap,
    longest_gap,
    earliest: lead,
    latest: lead,
  }
}

// The head start of each frame, and of one more.
fn head_starts(settings: Settings, lead: Int, costs: [Nanoseconds]) -> List<Int> {
  var chosen = List.filled(costs.size + 1, lead)
  margin = settings.margin else return chosen
  var previous = 0, first: Int = settings.stretch, length: Int = settings.stretch
  while first <= costs.size {
    var longest = costs[previous..first].max() else panic("a stretch is empty")
    var has_miss = false
    for n in first..min(first + length, chosen.size) {
      chosen[n] = min(margin + longest, lead)
      cost = costs.get(n) else break
      if is_miss(cost, chosen[n], lead) { has_miss = true }
      longest = max(longest, cost)
    }

    (previous, first) = (first, first + length)
    if has_miss and length < 16 * settings.stretch { length *= 2 }
  }

  chosen
}

fn is_miss(cost: Int, head_start: Int, lead: Int) -> Bool { head_start < min(lead, cost) }

pub fn PlainPacer.next_refresh(edit self, draw: fn(Start) -> Nanoseconds?) -> Refresh? {
  while @next_start() is some(start) {
    if draw(start) is some(cost) { @add_frame(start.at, cost) } else { @has_ended = true }
  }

  if @has_ended and @frames.size == @showing and @showing <= 1 { none } else { @refresh() }
}

pub fn PlainPacer.counts(self) -> Counts {
  waiting = @frames.size - @showing
  blended = @made - @shown - @dropped - waiting
  Counts { made: @made, shown: @shown, blended, dropped: @dropped, waiting }
}

pub fn PlainPacer.time_lost(self) -> Int { tick_time(@plan.frames, @lost) }

pub fn PlainPacer.next_head_start(self) -> Int { @head_starts[@made] }

fn PlainPacer.timetable(self) -> Int { tick_time(@plan.frames, @made + @lost) }

fn PlainPacer.next_due(self) -> Int { @timetable() + @lead }

fn PlainPacer.next_beat(self) -> Int { @lead + tick_time(@plan.refreshes, @beat) }

fn PlainPacer.fade(self) -> Int {
  if @plan.method is :blend { min(@period, tick_time(@plan.refreshes, 1)) } else { 0 }
}

fn PlainPacer.has_arrived(self, position: Int, at: Int) -> Bool {
  @frames.get(position) is some(frame) and frame.ready <= at and frame.due + @fade() <= at
}

fn PlainPacer.next_start(edit self) -> Start? {
  at = max(@next_due() - @next_head_start(), max(@console_free, @now))
  if @has_ended or at > @refresh_time() { return none }
  if @free.is_empty() {
    if not @has_arrived(@showing + 1, @earliest) { return none }
    @release(@showing)
  }

  Start { at, frame: @made, buffer: @free[0] }
}

fn PlainPacer.add_frame(edit self, started: Int, cost: Nanoseconds) {
  if @was_slow and i128(@console_free - @next_due()) > i128(@settings.max_catch_up) * @period {
    while @next_due() < started { @lost += 1 }
  }

  (@now, @console_free, @was_slow) = (started, started + cost, cost > @period)
  source = Source { frame: @made, buffer: @free.remove(0) }
  if @console_free <= @next_due() { @on_time += 1 }
  if @console_free > @next_due() + @slight_lateness() { @on_time = 0 }
  @frames.push(Frame { source, ready: @console_free, due: @next_due(), on_time: @on_time })
  if is_miss(cost, @next_head_start(), @lead) { @misses += 1 }
  @made += 1
}

fn PlainPacer.release(edit self, position: Int) {
  @free.push(@frames.remove(position).source.buffer)
  if position < @showing { @showing -= 1 } else { @dropped += 1 }
}

fn PlainPacer.refresh_time(self) -> Int {
  next = @frames.get(@showing)
  (due, ready) = (next?.due else @next_due(), next?.ready else @latest)
  var wanted = if due <= @next_beat() { max(due, ready) } else { @next_beat() }
  if @plan.waits_for_frames
      and @refreshes_per_frame() > 1
      and @lateness() > 0
      and not @is_falling_back {
    wanted = min(max(due, ready), @repeat_time(due))
  }

  max(wanted, @now).clamp(@earliest, @latest)
}

fn PlainPacer.refreshes_per_frame(self) -> Int {
  Plan { frames, refreshes, .. } = @plan
  Int(i128(refreshes.count) * frames.seconds / (i128(frames.count) * refreshes.seconds))
}

// How late the frame on screen was. It's negative for one that was early.
fn PlainPacer.lateness(self) -> Int {
  if @showing > 0 { @frames[0].ready - @frames[0].due } else { 0 }
}

// The display's room, between its rounded gaps, or 30% of a frame if that's less.
fn PlainPacer.slight_lateness(self) -> Int {
  min(@longest_gap - period_rounded_up(@plan.refreshes), tick_time(@plan.frames, 3) / 10)
}

// Adds repeats until the display could wait half its range beyond the expected time, and for any
// slightly late frame if it's within 30%. One that the plan has no time for is only added if it
// wouldn't hold the frame up.
fn PlainPacer.repeat_time(self, due: Int) -> Int {
  expected = due + @lateness()
  var waits_until = expected + (@longest_gap - @shortest_gap) / 2
  if @appeared_at - @frames[0].due <= tick_time(@plan.frames, 3) / 10 {
    waits_until = max(waits_until, due + @slight_lateness())
  }

  var repeats = 0
  while @latest + repeats * @longest_gap < waits_until {
    is_planned = @refreshed_at + (repeats + 1) * period_rounded_up(@plan.refreshes) < expected
    if not is_planned and @earliest + (repeats + 1) * @shortest_gap > expected { break }
    repeats += 1
  }

  if repeats == 0 { @latest } else { expected - repeats * @shortest_gap }
}

fn PlainPacer.refresh(edit self) -> Refresh {
  @now = @refresh_time()
  @refreshed_at = @now
  has_waited = @now > @earliest
  while @next_beat() <= @now { @beat += 1 }
  if @plan.waits_for_frames {
    (@earliest, @latest) = (@now + @shortest_gap, @now + @longest_gap)
  } else {
    (@earliest, @latest) = (@next_beat(), @next_beat())
  }

  is_new = @has_arrived(@showing, @now)
  if is_new { @appeared_at = @now }
  picture = @show_newest()
  lag = if is_new { @now - @frames[0].due } else { @earliest - @next_beat() }
  may_fall_back = is_new or (@is_falling_back and not has_waited)
  @is_falling_back = @plan.waits_for_frames and may_fall_back and @has_to_fall_back(lag)
  if @is_falling_back {
    reachable_beat = @lead + tick_time(@plan.refreshes, @beat + Int(@next_beat() < @earliest))
    @earliest = min(min(@now + tick_time(@plan.refreshes, 1) * 5 / 4, @latest), reachable_beat)
  }

  Refresh { at: @now, picture }
}

// After 200 frames on time, the display falls back if 90 more wouldn't bring it within 30%.
fn PlainPacer.has_to_fall_back(self, lag: Int) -> Bool {
  gap = tick_time(@plan.refreshes, 1)

  // With one refresh for each frame, at least 0.4% below the top rate, it never has to.
  if @refreshes_per_frame() == 1 and @shortest_gap * 1000 <= gap * 996 { return false }

  lag_left = lag - 90 * @period / gap * (gap - @shortest_gap)
  @frames[0].on_time >= 200
    and lag_left > tick_time(@plan.frames, 3) / 10
    and 2 * gap < @shortest_gap + @longest_gap
}

fn PlainPacer.show_newest(edit self) -> Picture {
  var newest = @showing - 1
  while @has_arrived(newest + 1, @now) { newest += 1 }
  if newest < 0 { return :blank }
  for _ in 0..newest { @release(0) }

  var weight = 0
  if @frames.get(1) is some(next) and next.ready <= @now and next.due < @now {
    weight = (@now - next.due) * 256 / @fade()
  }

  if weight > 0 {
    @showing = 2
    return :mix(Mix { older: @frames[0].source, newer: @frames[1].source, weight: u8(weight) })
  }

  @showing = 1
  if not @frames[0].was_alone { @shown += 1 }
  @frames[0].was_alone = true
  :single(@frames[0].source)
}
