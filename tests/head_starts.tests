// With a margin, each frame is started as late as it safely can be.
import pacer { Nanoseconds, Pacer, Player, Report, Settings, StretchLength }
import random { Rng }
import /core/fixtures { Jammed, fixed, hz, nes, variable }
import ./helpers/audit { appearances, tick_time }
import ./helpers/runs { audited_run, frame_period, ms, sequence, steady, with_hitch }

const nes_with_margin = Settings { console: nes, display: fixed(60), tolerance: 5000, margin: ms }

const stretches_of_two = Settings {
  ..nes_with_margin,
  console: hz(50),
  display: fixed(50),
  stretch: 2,
}

fn from_ms(times: [Int]) -> List<Int> { times.map(time => time * ms) }

fn start_times(report: Report) -> List<Int> { report.starts.map(start => start.at) }

test "after the first stretch, the delay is the cost plus the margin" {
  settings = Settings { ..nes_with_margin, display: each(fixed(60), variable(48, 60)) }
  report = audited_run(settings, steady(1800, 3 * ms))
  delays = appearances(report).map((frame, at) => at - report.starts[frame].at)
  expect delays == List.filled(300, 16_666_666) + List.filled(1500, 4 * ms)
  expect report.misses == 0 and report.figures.stutters == 0 and report.counts.dropped == 0
  expect report.next_head_start == 4 * ms
}

test "the head start follows the longest recent cost" {
  costs = from_ms([5, 3, 2, 2, 3, 1, 1, 1, 1]).map(cost => Nanoseconds(cost))
  report = audited_run(stretches_of_two, costs)
  expect start_times(report) == from_ms([0, 20, 54, 74, 97, 116, 136, 156, 178])
  expect appearances(report).values() == from_ms([20, 40, 60, 80, 100, 120, 140, 160, 180])
  expect report.misses == 0 and report.next_head_start == 2 * ms
}

const ten_frames = steady(10, 3 * ms)
const starts_around_miss = from_ms([0, 20, 56, 70, 90, 110, 130, 150, 176, 196])

test "a miss costs a fixed display a stutter" {
  report = audited_run(stretches_of_two, with_hitch(ten_frames, 2, 9 * ms))
  expect start_times(report) == starts_around_miss
  expect sequence(report) == "0 1 1 3 4 5 6 7 8 9"
  expect report.misses == 1 and report.figures.stutters == 1
}

test "a variable display waits for a frame that misses" {
  report = audited_run(
    Settings { ..stretches_of_two, display: variable(40, 144) },
    with_hitch(ten_frames, 2, 9 * ms),
  )
  expect start_times(report) == starts_around_miss
  expect appearances(report).get(2) == 65 * ms
  expect report.misses == 1 and report.figures.stutters == 0
}

test "a display with two refreshes for each frame waits for one that misses" {
  settings = Settings { ..stretches_of_two, display: variable(48, 144) }
  report = audited_run(settings, with_hitch(ten_frames, 2, 9 * ms))
  expect report.plan.refreshes.hertz() == 100.0
  expect sequence(report) == "0 0 1 1 2 2 3 3 4 4 5 5 6 6 7 7 8 8 9 9"
  expect appearances(report).get(2) == 65 * ms
  expect report.misses == 1 and report.figures.stutters == 0 and report.next_head_start == 4 * ms
}

// A console whose first try at each frame fails.
type Jamming { costs: List<Nanoseconds>, frames_tried: Int = 0 }

fn Jamming.draw(edit self, frame: Int) -> Nanoseconds? {
  if frame < @frames_tried { return @costs.get(frame) }
  @frames_tried += 1
  fail Jammed {}
}

// After a failure, a pacer should have taken in the frames before it, and nothing else.
fn Jamming.expect_no_trace(self, jammed: Pacer, settings: Settings) {
  report = pacer.run(settings, @costs[..@frames_tried - 1])
  expect jammed.misses() == report.misses and jammed.next_head_start() == report.next_head_start
}

test "a Pacer gives the same answers if the first try at each frame fails" {
  settings = Settings { ..stretches_of_two, display: each(fixed(50), variable(40, 144)) }
  var console = Jamming { costs: with_hitch(ten_frames, 2, 9 * ms) }, stepped = Pacer.new(settings)
  report = pacer.run(settings, console.costs)
  var refreshes = List<pacer.Refresh>()
  loop {
    refresh = stepped.next_refresh(start => {
      expect start.frame == 10 or start == report.starts[start.frame]
      console.draw(start.frame)
    }) catch _ {
      console.expect_no_trace(stepped, settings)
      continue
    }

    refreshes.push(refresh else break)
  }

  expect refreshes == report.refreshes and stepped.figures() == report.figures
  expect stepped.misses() == 1 and stepped.next_head_start() == 4 * ms
}

test "a Player gives the same answers if the first try at each frame fails" {
  settings = Settings { ..stretches_of_two, display: each(fixed(50), variable(40, 144)) }
  var console = Jamming { costs: with_hitch(ten_frames, 2, 9 * ms) }
  var player = Player.new(settings, 1)
  var refreshes = List<pacer.Refresh>(), screen = [u32(0)]
  loop {
    refresh = player.next_refresh(
      edit screen,
      (frame, edit _buffer) => console.draw(frame),
    ) catch _ {
      console.expect_no_trace(player.pacer, settings)
      continue
    }

    refreshes.push(refresh else break)
  }

  report = pacer.run(settings, console.costs)
  expect refreshes == report.refreshes and player.pacer.figures() == report.figures
  expect player.pacer.misses() == 1 and player.pacer.next_head_start() == 4 * ms
}

// Each frame whose head start differs from the one before. A failure stops the Pacer at every
// frame.
fn head_start_changes(settings: Settings, costs: [Nanoseconds]) -> List<(Int, Int)> {
  var console = Jamming { costs }, stepped = Pacer.new(settings), changes = List<(Int, Int)>()
  while changes.size <= costs.size {
    _ = stepped.next_refresh(start => console.draw(start.frame)) catch _ {
      changes.push((changes.size, stepped.next_head_start()))
    }
  }

  changes.dedup_by(change => change.1)
  changes
}

fn ten_minutes_with(heavy: Nanoseconds) -> List<Nanoseconds> {
  List.filled_by(36_000, n => if n % 1000 == 500 { heavy } else { Nanoseconds(3 * ms) })
}

test "a heavy frame that keeps coming back stops missing" {
  (settings, heavy) =
    each((nes_with_margin, 9 * ms), (Settings { ..nes_with_margin, lead: 30 * ms }, 25 * ms))
  costs = ten_minutes_with(heavy)
  report = audited_run(settings, costs)
  expect head_start_changes(settings, costs)[1..]
    == [(300, 4 * ms), (501, heavy + ms), (1200, 4 * ms), (1501, heavy + ms)]
  expect report.misses == 2 and report.figures.stutters == 2
}

test "a short lead with no margin stutters at every heavy frame" {
  report = audited_run(
    Settings { ..nes_with_margin, margin: none, lead: 4 * ms },
    ten_minutes_with(9 * ms),
  )
  expect report.misses == 0 and report.figures.stutters == 36
}

test "a stretch grows to 16 times its length, and no further" {
  costs =
    List.filled_by(700, n => Nanoseconds(if n > 0 and n % 100 == 0 { 9 * ms } else { 3 * ms }))
  settings = Settings { ..stretches_of_two, margin: 0, stretch: 1 }
  var expected: List<(Int, Int)> = [(0, 20 * ms), (1, 3 * ms)]
  for (first, last) in [(101, 102), (201, 204), (301, 308), (401, 420), (501, 516), (601, 628)] {
    expected.extend([(first, 9 * ms), (last + 1, 3 * ms)])
  }

  expect head_start_changes(settings, costs) == expected
  expect audited_run(settings, costs).misses == 6
}

test "the frame after a stall doesn't wait for the timetable that has moved" {
  report = audited_run(stretches_of_two, with_hitch(ten_frames, 2, 200 * ms))
  expect start_times(report) == from_ms([0, 20, 56, 256, 260, 280, 300, 320, 356, 376])
  appeared = appearances(report)
  expect not appeared.has(2) and appeared.get(3) == 260 * ms
  expect report.misses == 1 and report.time_lost == 180 * ms
}

test "blended, fast and slow consoles look the same with a margin" {
  (console, may_blend, extra) =
    each((hz(50), true, ""), (hz(120), false, ""), (hz(30), false, " 600"))
  settings = Settings { ..nes_with_margin, console, may_blend }
  report = audited_run(settings, steady(601, 3 * ms))
  usual = audited_run(Settings { ..settings, margin: none }, steady(601, 3 * ms))
  for start in report.starts[300..] {
    expect report.refreshes[0].at + tick_time(report.plan.frames, start.frame) - start.at == 4 * ms
  }

  expect report.misses == 0 and sequence(report) == sequence(usual) + extra
  for i, refresh in usual.refreshes { expect report.refreshes[i].at == refresh.at }
}

test "a wide margin or a long stretch leaves every frame the whole lead" {
  settings = each(
    Settings { ..nes_with_margin, margin: 20 * ms },
    Settings { ..nes_with_margin, stretch: 1_000_000 },
  )
  report = audited_run(settings, steady(1800, 3 * ms))
  expect report == pacer.run(Settings { ..nes_with_margin, margin: none }, steady(1800, 3 * ms))
  expect report.misses == 0 and report.next_head_start == 16_666_666
}

test "a stretch is from 1 to 1,000,000 frames" {
  expect [0, 1, 1_000_000, 1_000_001].filter(length => StretchLength.of(length) is not none)
    == [1, 1_000_000]
}

// Draws settings for any method. Periods of a few thousand nanoseconds make ties common.
fn settings_with_margin(edit rng: Rng) -> Settings {
  fastest = 200_000 + 5000 * rng.below(60)
  slowest = fastest - rng.below(2) * rng.below(fastest * 3 / 4)
  Settings {
    console: hz(u32(50_000 + 5000 * rng.below(1 + rng.below(190)))),
    display: variable(u32(slowest), u32(fastest)),
    tolerance: rng.below(2) * 200_000,
    may_blend: rng.below(2) == 0,
    lead: if rng.below(3) == 0 { none } else { Nanoseconds(rng.below(20_000)) },
    max_catch_up: rng.below(3),
    margin: Nanoseconds(rng.below(2) * rng.below(500)),
    stretch: 1 + rng.below(5),
  }
}

test "a margin changes no picture while every frame keeps to its head start" {
  var rng = random.new(each(0..1000))
  settings = settings_with_margin(edit rng)
  var costs = List<Nanoseconds>()
  period = frame_period(settings)

  // Half of the frames take the most that they can, without being slow or a miss.
  for _ in 0..60 {
    head_start = pacer.run(settings, costs).next_head_start
    most = if head_start == (settings.lead else period) { period } else { min(head_start, period) }
    costs.push(Nanoseconds(most - rng.below(2) * rng.below(most + 1)))
  }

  // The audit then compares it with a run that has no margin.
  expect audited_run(settings, costs).misses == 0
}

test "no start depends on the cost of its own frame or a later one" {
  var rng = random.new(each(0..500))
  settings = settings_with_margin(edit rng)
  period = frame_period(settings)
  costs = List.filled_by(40, _ => Nanoseconds(rng.below(3 * period) >> rng.below(8)))
  frame = rng.below(costs.size)
  changed = costs[..frame] + steady(5, Nanoseconds(rng.below(3 * period)))
  expect audited_run(settings, costs).starts[..frame + 1]
    == audited_run(settings, changed).starts[..frame + 1]
}
