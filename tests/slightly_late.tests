// Frames that are barely late mustn't spoil a display that waits for them.
import pacer { Nanoseconds, Rate, Settings }
import random
import /core/fixtures { hz, variable }
import ./helpers/audit { slight_lateness }
import ./helpers/runs { audited_run, expect_shown_within, frame_period, ms, steady }
import ./helpers/setups { nes_on_40_to_60, nes_on_48_to_60 }
import ./helpers/drawn { any_waiting_settings, costs_for, one_of, slightly_late, up_to }

fn in_turn(frames: Size, even: Nanoseconds, odd: Nanoseconds) -> List<Nanoseconds> {
  List.filled_by(frames, n => if n % 2 == 0 { even } else { odd })
}

const pal = Settings { console: hz(50), display: variable(48, 144), tolerance: 5000 }

test "a PAL game's late frames move evenly on a display that starts at 48 Hz" {
  display = variable(48, each(144, 120))
  (lead, costs) = each((4 * ms, in_turn(3000, 5 * ms, 6 * ms)), (0, in_turn(3000, 3 * ms, 4 * ms)))
  report = audited_run(Settings { ..pal, display, lead }, costs)
  expect report.figures.stutters <= 4 and report.counts.dropped == 0
}

test "a PAL game on a slightly slow machine seldom stutters there" {
  settings = Settings { ..pal, display: variable(48, each(144, 120)) }
  report = audited_run(settings, steady(3000, 21 * ms))
  expect report.time_lost == 2900 * ms and report.counts.dropped == 0
  expect report.figures.stutters <= 60
}

test "a film's frame that's a microsecond late doesn't stutter" {
  settings = Settings { console: hz(24), display: variable(48, 75), tolerance: 5000, lead: 6 * ms }
  costs = List.filled_by(3000, n => Nanoseconds(if n % 100 == 50 { 6_001_000 } else { 3 * ms }))
  report = audited_run(settings, costs)
  expect report.figures.stutters == 0 and report.counts.dropped == 0
}

test "slightly late frames don't stutter on a display that repeats them" {
  (count, display, heavy) = each(
    (30_000, variable(60, 90), 9_000_000),
    (24_000, variable(48, 75), 10_000_000),
    (60_000, variable(60, 120), 10_500_000),
  )

  console = Rate { count: u32(count), seconds: 1001 }
  settings = Settings { console, display, tolerance: 5000, lead: 6 * ms }
  report = audited_run(settings, steady(1, 3 * ms) + in_turn(3000, heavy, 6_100_000))
  expect report.figures.stutters == 0 and report.counts.dropped == 0
}

test "frames that are all slightly late don't stutter, and aren't dropped" {
  report = audited_run(Settings { ..nes_on_48_to_60, lead: 0 }, steady(3600, 3 * ms))
  expect report.figures.stutters == 0 and report.counts.dropped == 0
}

test "a frame that's late by exactly 30% isn't a stutter, though its period has to be rounded" {
  // 5 ms is 30% of a sixtieth of a second.
  settings = Settings { console: hz(60), display: variable(40, 144), tolerance: 5000, lead: 6 * ms }
  expect audited_run(settings, [3 * ms, 11 * ms, 3 * ms]).figures.stutters == 0
  expect audited_run(settings, [3 * ms, 11 * ms + 1, 3 * ms]).figures.stutters == 2
}

test "a display that's almost a refresh behind gets back, though all frames are slightly late" {
  settings = Settings { ..nes_on_48_to_60, console: hz(30), lead: 3 * ms }
  report = audited_run(settings, steady(5, 6 * ms) + steady(100, 4 * ms))
  expect_shown_within(4 * ms, report, from: 6)
  expect report.figures.stutters == 1 and report.counts.dropped == 0
}

test "no mix of slightly late frames stutters" {
  var rng = random.new(each(0..500))
  settings = any_waiting_settings(edit rng)
  (period, slight) = (frame_period(settings), slight_lateness(settings, settings.plan()))
  latenesses = List.filled_by(60, n => {
    if n == 0 or rng.below(3) == 0 {
      -up_to(edit rng, one_of(edit rng, [0, period]))
    } else {
      slightly_late(edit rng, slight)
    }
  })

  report = audited_run(settings, costs_for(settings, latenesses))
  expect report.figures.stutters == 0 and report.counts.dropped == 0
}

test "slightly late frames don't keep a hitch's delay" {
  (interval, from) = each((190, 410), (10, 450))
  costs = List.filled_by(
    3600,
    n => Nanoseconds(
      if n == 100 { 52 * ms } else if n > 100 and n % interval == 0 { 6_100_000 } else { 3 * ms }
    ),
  )

  report = audited_run(nes_on_48_to_60, costs)
  expect_shown_within(11 * ms, report, from)
  expect report.figures.stutters <= 2 and report.time_lost == 0
}

test "slightly late frames don't count as being on time" {
  // The hitch is 42% of a frame late, and the display can wait for it but can't catch up.
  costs = steady(100, 3 * ms) + [13 * ms] + steady(150, 3 * ms) + steady(600, 7 * ms)
  expect audited_run(nes_on_40_to_60, costs).counts.dropped == 0
  expect audited_run(nes_on_40_to_60, costs + steady(150, 3 * ms)).counts.dropped == 1
}

test "no mix of slightly late frames keeps a hitch's delay" {
  var rng = random.new(each(0..300))
  settings = any_waiting_settings(edit rng)
  (period, slight) = (frame_period(settings), slight_lateness(settings, settings.plan()))

  // The hitch may be the first frame, which sets the display back even if it's only slightly late.
  var latenesses = List.filled(one_of(edit rng, [0, 3, 220]), 0)
  latenesses.push(1 + up_to(edit rng, one_of(edit rng, [0, period, 8 * period])))

  // Slightly late frames come singly and in bursts, at any stage of getting over it.
  percent = one_of(edit rng, [1, 10, 50, 100])
  for _ in 0..320 {
    burst = if rng.below(160) == 0 { 80 } else { Int(rng.below(100) < percent) }
    for _ in 0..burst { latenesses.push(slightly_late(edit rng, slight)) }
    latenesses.push(-rng.below(period))
  }

  _ = audited_run(settings, costs_for(settings, latenesses))
}
