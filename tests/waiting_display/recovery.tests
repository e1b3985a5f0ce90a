// A display that has waited gets its delay back afterward, and only drops a frame if it has to.
import pacer { Nanoseconds, Rate, Settings }
import random
import /core/fixtures { hz, nes, variable }
import ../helpers/audit { slight_lateness }
import ../helpers/drawn {
  any_waiting_settings, costs_for, one_of, slightly_late, up_to, waiting_settings, with_margin,
}
import ../helpers/runs {
  audited_run, expect_shown_within, frame_period, lead_of, ms, steady, with_hitch,
}
import ../helpers/setups { nes_on_40_to_60, nes_on_48_to_60, thirty_with_no_lead }

const quick_frames = steady(1800, 3 * ms)

test "a display at or near its top rate gets its delay back after a hitch" {
  (console, delay) = each((nes, 11 * ms), (Rate { count: 60_000, seconds: 1001 }, 11_005_000))
  report =
    audited_run(Settings { ..nes_on_48_to_60, console }, with_hitch(quick_frames, 100, 52 * ms))
  expect_shown_within(delay, report, from: 410)
  expect report.figures.stutters <= 2 and report.time_lost == 0
}

test "a display that repeats frames gets its delay back after a hitch" {
  report = audited_run(
    Settings { ..thirty_with_no_lead, lead: 6 * ms },
    with_hitch(quick_frames, 100, 52 * ms),
  )
  expect_shown_within(16 * ms, report, from: 410)
  expect report.figures.stutters <= 3 and report.time_lost == 0
}

test "no hitch costs delay for good" {
  var rng = random.new(each(0..500))
  settings = any_waiting_settings(edit rng)
  (period, lead) = (frame_period(settings), lead_of(settings))

  // The second hitch may come at any stage of getting over the first.
  var costs = List<Nanoseconds>()
  for frames_on_time in [rng.below(300), 340] {
    for _ in 0..=rng.below(3) {
      costs.push(lead + up_to(edit rng, one_of(edit rng, [period / 3, period, 8 * period])))
    }

    for _ in 0..frames_on_time { costs.push(up_to(edit rng, min(lead, period / 2))) }
  }

  _ = audited_run(settings, costs)
}

test "no miss costs delay for good" {
  var rng = random.new(each(0..300))
  usual = waiting_settings(edit rng)
  period = frame_period(usual)
  lead = Nanoseconds(period / 2 + up_to(edit rng, 3 * period))
  settings = with_margin(edit rng, Settings { ..usual, lead })
  light = up_to(edit rng, period / 4)
  head_start = light + (settings.margin else panic("there's no margin"))
  heavy = Nanoseconds(head_start + 1 + up_to(edit rng, one_of(edit rng, [period, 8 * period])))
  report = audited_run(settings, steady(25, light) + [heavy] + steady(340, light))
  expect report.misses == 1 and report.next_head_start == head_start
}

test "a frame is only dropped to make up more than 30% of a frame" {
  // Frames last exactly 20 ms, so the display doesn't gain even a nanosecond.
  settings = Settings { ..nes_on_48_to_60, console: hz(50), display: variable(30, 50) }
  expect audited_run(settings, with_hitch(quick_frames, 100, 12 * ms)).counts.dropped == 0
  expect audited_run(settings, with_hitch(quick_frames, 100, 12 * ms + 1)).counts.dropped == 1
  expect audited_run(nes_on_40_to_60, with_hitch(quick_frames, 100, 11 * ms)).counts.dropped == 0
}

test "no frame is dropped if the display can regain its beat in time" {
  // The hitch is 55% of a frame late, and the display gains 0.1% at each refresh.
  settings = Settings {
    ..nes_on_48_to_60,
    console: Rate { count: 60_000, seconds: 1001 },
    display: variable(30, 60),
  }

  expect audited_run(settings, with_hitch(quick_frames, 100, 15_200_000)).counts.dropped == 0
}

test "no frame is dropped while ones that are more than slightly late keep coming" {
  // They're 42% of a frame late, so each starts the count of frames on time again.
  interval = each(1, 2, 150)
  costs = List.filled_by(900, n => Nanoseconds(if n % interval == 0 { 13 * ms } else { 3 * ms }))
  report = audited_run(nes_on_40_to_60, steady(1, 0) + costs)
  expect report.counts.dropped == 0 and report.figures.stutters == 1
}

test "with no lead no frame is dropped to get delay back, and a margin does better" {
  late = audited_run(Settings { ..nes_on_48_to_60, lead: 0 }, steady(900, 3 * ms))
  expect late.counts.dropped == 0 and late.figures.mean_delay > 16 * ms

  prompt = audited_run(Settings { ..nes_on_48_to_60, lead: none, margin: ms }, steady(900, 3 * ms))
  expect_shown_within(4 * ms, prompt, from: 300)
}

test "a display that's almost a refresh behind gets back, though all frames are slightly late" {
  settings = Settings { ..nes_on_48_to_60, console: hz(30), lead: 3 * ms }
  report = audited_run(settings, steady(5, 6 * ms) + steady(100, 4 * ms))
  expect_shown_within(4 * ms, report, from: 6)
  expect report.figures.stutters == 1 and report.counts.dropped == 0
}

test "slightly late frames don't keep a hitch's delay" {
  (interval, from) = each((190, 410), (10, 450))
  costs = List.filled_by(
    3600,
    n => Nanoseconds(
      if n == 100 { 52 * ms } else if n > 100 and n % interval == 0 { 6_100_000 } else { 3 * ms }
    ),
  )

  report = audited_run(nes_on_48_to_60, costs)
  expect_shown_within(11 * ms, report, from)
  expect report.figures.stutters <= 2 and report.time_lost == 0
}

test "slightly late frames don't count as being on time" {
  // The hitch is 42% of a frame late, and the display can wait for it but can't gain on its beat.
  costs = steady(100, 3 * ms) + [13 * ms] + steady(150, 3 * ms) + steady(600, 7 * ms)
  expect audited_run(nes_on_40_to_60, costs).counts.dropped == 0
  expect audited_run(nes_on_40_to_60, costs + steady(150, 3 * ms)).counts.dropped == 1
}

test "no mix of slightly late frames keeps a hitch's delay" {
  var rng = random.new(each(0..300))
  settings = any_waiting_settings(edit rng)
  (period, slight) = (frame_period(settings), slight_lateness(settings, settings.plan()))

  // The hitch may be the first frame, which sets the display back even if it's only slightly late.
  var latenesses = List.filled(one_of(edit rng, [0, 3, 220]), 0)
  latenesses.push(1 + up_to(edit rng, one_of(edit rng, [0, period, 8 * period])))

  // Slightly late frames come singly and in bursts, at any stage of getting over it.
  percent = one_of(edit rng, [1, 10, 50, 100])
  for _ in 0..320 {
    burst = if rng.below(160) == 0 { 80 } else { Int(rng.below(100) < percent) }
    for _ in 0..burst { latenesses.push(slightly_late(edit rng, slight)) }
    latenesses.push(-rng.below(period))
  }

  _ = audited_run(settings, costs_for(settings, latenesses))
}
