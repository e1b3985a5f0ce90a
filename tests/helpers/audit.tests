// Checks a report against the rules that one run can show. It works from the starts and refreshes
// alone, and calls none of the package's code.
import pacer { Figures, Nanoseconds, Pace, Picture, Plan, Report, Settings, Source }

pub fn audit(settings: Settings, costs: [Nanoseconds], report: Report) {
  expect report.starts.map(start => start.frame) == List.filled_by(costs.size, n => n)
  audit_buffers(costs, report)
  audit_order(report)
  audit_speed(settings, costs, report)
  audit_time_lost(settings, costs, report)
  audit_counts(report)
  audit_display(settings, report)
  audit_freezes(report)
  audit_figures(report)
  if report.plan.waits_for_frames {
    audit_even_motion(settings, costs, report)
    audit_slightly_late(settings, costs, report)
    audit_recovery(settings, costs, report)
  }
}

pub fn sources(picture: Picture) -> List<Source> {
  match picture {
    :blank => []
    :single(source) => [source]
    :mix(mix) => [mix.older, mix.newer]
  }
}

// When a clock that runs at this pace makes its nth tick, rounded down.
pub fn tick_time(pace: Pace, n: Int) -> Int {
  Int(i128(n) * 1_000_000_000 * pace.seconds / pace.count)
}

// A frame that's on screen was finished in that buffer, and nothing else is started there until the
// next refresh.
fn audit_buffers(costs: [Nanoseconds], report: Report) {
  var overwritten = List.filled(costs.size, Int.max_value()), holder = Map<Int, Int>()
  for start in report.starts {
    if holder.get(start.buffer) is some(frame) { overwritten[frame] = start.at }
    holder[start.buffer] = start.frame
  }

  for i, refresh in report.refreshes {
    until = report.refreshes.get(i + 1)?.at else Int.max_value()
    for source in sources(refresh.picture) {
      start = report.starts[source.frame]
      expect start.buffer == source.buffer
      expect start.at + costs[source.frame] <= refresh.at
      expect until <= overwritten[source.frame]
    }
  }
}

fn audit_order(report: Report) {
  frames =
    report.refreshes.flat_map(refresh => sources(refresh.picture).map(source => source.frame))
  expect frames.is_sorted()
  expect frames.last() == report.starts.last()?.frame

  is_lit = report.refreshes.map(refresh => refresh.picture is not :blank)
  expect is_lit.is_sorted()
}

// The console makes one frame at a time, and neither it nor the picture gets ahead of a console
// that runs as fast as the tolerance allows.
fn audit_speed(settings: Settings, costs: [Nanoseconds], report: Report) {
  for n in 1..costs.size {
    expect report.starts[n].at >= report.starts[n - 1].at + costs[n - 1]
  }

  for start in report.starts { expect start.at >= soonest(settings, start.frame) }
  for refresh in report.refreshes {
    for source in sources(refresh.picture) {
      expect refresh.at - report.refreshes[0].at >= soonest(settings, source.frame)
    }
  }
}

fn soonest(settings: Settings, frame: Int) -> Int {
  top_speed = i128(settings.console.count) * (1_000_000 + settings.tolerance)
  Int(i128(frame) * 1_000_000_000 * 1_000_000 * settings.console.seconds / top_speed)
}

// Only a slow frame loses time, and the report says how much was really lost.
fn audit_time_lost(settings: Settings, costs: [Nanoseconds], report: Report) {
  period = tick_time(report.plan.frames, 1)
  if costs.all(cost => cost <= period) { expect report.time_lost == 0 }

  // The time lost is a difference of rounded times, so lateness can be out by a nanosecond.
  lead = settings.lead else period
  limit = settings.max_catch_up * period
  for n in 1..costs.size {
    due = tick_time(report.plan.frames, n) + report.time_lost + lead
    if costs[n - 1] > period {
      expect report.starts[n - 1].at + costs[n - 1] - due <= limit + 1
    }

    // Whatever the limit, a mix can keep the console waiting for up to a frame.
    longest_wait = if report.plan.method is :blend { period } else { 0 }
    expect report.starts[n].at - due <= max(limit, longest_wait) + 1
  }

  // Whole frames are lost, so the one that resumes can start up to a frame before it's due.
  if report.starts.last() is some(last) {
    due = tick_time(report.plan.frames, last.frame) + report.time_lost + lead
    expect due - last.at <= max(lead, period) + 1
  }
}

fn audit_counts(report: Report) {
  var alone = Set<Int>(), seen = Set<Int>()
  for refresh in report.refreshes {
    if refresh.picture is :single(source) { alone.add(source.frame) }
    for source in sources(refresh.picture) { seen.add(source.frame) }
  }

  counts = report.counts
  expect counts.made == report.starts.size and counts.waiting == 0
  expect counts.shown == alone.size
  expect counts.blended == seen.size - alone.size
  expect counts.dropped == report.starts.size - seen.size
}

// Each gap is within the display's limits, give or take the rounding to a whole nanosecond.
fn audit_display(settings: Settings, report: Report) {
  (slowest, fastest) = (settings.display.slowest, settings.display.fastest)
  for i in 1..report.refreshes.size {
    gap = i128(report.refreshes[i].at - report.refreshes[i - 1].at)
    expect (gap + 1) * fastest.count > i128(fastest.seconds) * 1_000_000_000
    expect (gap - 1) * slowest.count < i128(slowest.seconds) * 1_000_000_000
  }
}

// When each frame that was seen appeared, in order. A mix counts as its older frame followed by its
// newer one, each for its share of the refresh.
pub fn appearances(report: Report) -> Map<Int, Int> {
  var appeared = Map<Int, Int>()
  for refresh in report.refreshes {
    if sources(refresh.picture).first() is some(source) {
      _ = appeared.get_or_insert(source.frame, refresh.at)
    }

    if refresh.picture is :mix(mix) {
      older_share = tick_time(report.plan.refreshes, 1) * (256 - Int(mix.weight)) / 256
      _ = appeared.get_or_insert(mix.newer.frame, refresh.at + older_share)
    }
  }

  appeared
}

// The planned frame period or refresh period, whichever is longer, rounded up.
fn turn(plan: Plan) -> Int {
  max(period_rounded_up(plan.frames), period_rounded_up(plan.refreshes))
}

pub fn period_rounded_up(pace: Pace) -> Int {
  Int((i128(pace.seconds) * 1_000_000_000 + pace.count - 1) / pace.count)
}

fn audit_figures(report: Report) {
  seen = appearances(report).entry_list()
  delays = seen.map(entry => entry.value - report.starts[entry.key].at)
  var judders = List<Int>()
  for i in 1..seen.size {
    (before, after) = (seen[i - 1], seen[i])
    game_time = tick_time(report.plan.frames, after.key) - tick_time(report.plan.frames, before.key)
    real_time = after.value - before.value
    judders.push(max((real_time - game_time).abs(), real_time - turn(report.plan)))
  }

  Plan { frames, waits_for_frames, .. } = report.plan
  three_frames = if waits_for_frames { tick_time(frames, 3) } else { 3 * tick_time(frames, 1) }
  expect report.figures == Figures {
    mean_delay: delays.sum() / max(delays.size, 1),
    worst_delay: delays.max() else 0,
    mean_judder: judders.sum() / max(judders.size, 1),
    worst_judder: judders.max() else 0,
    stutters: judders.count(judder => judder * 10 > three_frames),
  }
}

// There's a stutter for each picture that stays up more than 30% of a frame beyond its turn. This
// only watches the screen, and knows nothing of judder or game time.
fn audit_freezes(report: Report) {
  var changes = report.refreshes.filter(refresh => refresh.picture is not :blank)
  changes.dedup_by(refresh => refresh.picture)

  frames = report.plan.frames
  var freezes = 0
  for i in 1..changes.size {
    overstay = i128(changes[i].at - changes[i - 1].at - turn(report.plan))
    if overstay * frames.count > i128(frames.seconds) * 300_000_000 { freezes += 1 }
  }

  expect report.figures.stutters >= freezes
}

// Frames that all take the same time settle into even motion, if the machine keeps up.
fn audit_even_motion(settings: Settings, costs: [Nanoseconds], report: Report) {
  period = tick_time(report.plan.frames, 1)
  is_steady = costs.all(cost => cost == costs[0] and cost <= period)
  if is_steady and (settings.lead else period) <= tick_time(report.plan.frames, 2) {
    expect report.figures.stutters <= 4
  }
}

// Works out when each frame is due, as moved by the time that was lost before it.
pub type Timetable { settings: Settings, frames: Pace, ticks: Int = 0, has_moved: Bool = false }

pub fn Timetable.new(settings: Settings, plan: Plan) -> Timetable {
  Timetable { settings, frames: plan.frames }
}

pub fn Timetable.next_due(self, started: Int) -> Int { @due_at(@next_tick(started)) }

pub fn Timetable.record_frame(edit self, started: Int, cost: Nanoseconds) {
  period = tick_time(@frames, 1)
  @ticks = @next_tick(started) + 1
  @has_moved = cost > period and started + cost - @due_at(@ticks) > @settings.max_catch_up * period
}

fn Timetable.next_tick(self, started: Int) -> Int {
  if not @has_moved { return @ticks }
  nanoseconds = i128(@frames.seconds) * 1_000_000_000
  Int((i128(started - @due_at(0)) * @frames.count + nanoseconds - 1) / nanoseconds)
}

fn Timetable.due_at(self, tick: Int) -> Int {
  (@settings.lead else tick_time(@frames, 1)) + tick_time(@frames, tick)
}

// `lateness` is negative for a frame that was early.
type Timing { due: Int, lateness: Int }

fn timings(settings: Settings, costs: [Nanoseconds], report: Report) -> List<Timing> {
  var timetable = Timetable.new(settings, report.plan), all = List<Timing>()
  for n, start in report.starts {
    due = timetable.next_due(start.at)
    all.push(Timing { due, lateness: start.at + costs[n] - due })
    timetable.record_frame(start.at, costs[n])
  }

  all
}

// The most that a slightly late frame is late by: the display's room, or 30% of a frame if that's
// less. Both are exact, and then rounded down.
pub fn slight_lateness(settings: Settings, plan: Plan) -> Int {
  (slowest, planned) = (settings.display.slowest, plan.refreshes)
  difference = i128(slowest.seconds) * planned.count - i128(planned.seconds) * slowest.count
  room = Int(difference * 1_000_000_000 / (i128(slowest.count) * planned.count))
  min(room, tick_time(plan.frames, 3) / 10)
}

// If the first frame is on time and none is more than slightly late, none stutters or is dropped.
fn audit_slightly_late(settings: Settings, costs: [Nanoseconds], report: Report) {
  slight = slight_lateness(settings, report.plan)
  for n, timing in timings(settings, costs, report) {
    if timing.lateness > (if n == 0 { 0 } else { slight }) { return }
  }

  expect report.figures.stutters == 0 and report.counts.dropped == 0
}

// Once 300 frames have been on time since the last that was more than slightly late, the rest
// appear within 30% of a frame of when they're due. So do all those after any one that has, and so
// none is dropped to make up that little.
fn audit_recovery(settings: Settings, costs: [Nanoseconds], report: Report) {
  (slowest, fastest) = (settings.display.slowest, settings.display.fastest)
  is_excused =
    i128(fastest.count) * slowest.seconds * 100 < i128(slowest.count) * fastest.seconds * 101

  (appeared, slight) = (appearances(report), slight_lateness(settings, report.plan))
  longest_lag = tick_time(report.plan.frames, 3) / 10
  var on_time = 0, has_recovered = false
  for n, timing in timings(settings, costs, report) {
    if timing.lateness > slight {
      (on_time, has_recovered) = (0, false)
      continue
    }

    is_prompt = appeared.get(n) is some(at) and at - timing.due <= longest_lag
    if has_recovered or (on_time >= 300 and not is_excused) { expect is_prompt }
    has_recovered = is_prompt
    if timing.lateness <= 0 { on_time += 1 }
  }
}
