// A display that waits for late frames has to settle afterward.
import pacer { Nanoseconds, Rate, Settings }
import random
import /core/fixtures { hz, nes, variable }
import ./helpers/audit { tick_time }
import ./helpers/runs {
  audited_run, expect_shown_within, frame_period, lead_of, ms, steady, with_hitch,
}
import ./helpers/setups { nes_on_40_to_60, nes_on_48_to_60, thirty_with_no_lead }
import ./helpers/drawn {
  any_waiting_settings, one_of, up_to, waiting_settings, with_lead, with_margin,
}

test "frames that are all equally late move evenly" {
  settings = each(
    thirty_with_no_lead,
    Settings { ..thirty_with_no_lead, lead: 4 * ms },
    Settings { ..thirty_with_no_lead, console: Rate { count: 30_000, seconds: 1001 } },
    Settings { ..thirty_with_no_lead, display: variable(48, 75) },
  )

  report = audited_run(settings, steady(1800, 23 * ms))
  expect report.figures.stutters <= 4
  expect report.counts.dropped == 0 and report.figures.worst_delay <= 42 * ms
}

test "frames that are about equally late move evenly" {
  costs = List.filled_by(1800, n => Nanoseconds((22 + n % 3) * ms))
  report = audited_run(thirty_with_no_lead, costs)
  expect report.figures.stutters <= 4
  expect report.counts.dropped == 0
}

test "late frames move evenly below the display's top rate too" {
  settings = Settings { ..thirty_with_no_lead, console: hz(25), display: variable(48, 75) }
  report = audited_run(settings, steady(600, ms))
  expect report.figures.stutters <= 4
  expect report.counts.dropped == 0 and report.figures.worst_delay <= 20 * ms
}

const quick_frames = steady(1800, 3 * ms)

test "a display at or near its top rate gets its delay back after a hitch" {
  (console, delay) = each((nes, 11 * ms), (Rate { count: 60_000, seconds: 1001 }, 11_005_000))
  report =
    audited_run(Settings { ..nes_on_48_to_60, console }, with_hitch(quick_frames, 100, 52 * ms))
  expect_shown_within(delay, report, from: 410)
  expect report.figures.stutters <= 2 and report.time_lost == 0
}

test "a display that repeats frames gets its delay back after a hitch" {
  report = audited_run(
    Settings { ..thirty_with_no_lead, lead: 6 * ms },
    with_hitch(quick_frames, 100, 52 * ms),
  )
  expect_shown_within(16 * ms, report, from: 410)
  expect report.figures.stutters <= 3 and report.time_lost == 0
}

test "a slightly late frame doesn't become a stutter, even at the display's top rate" {
  costs = List.filled_by(3600, n => Nanoseconds(if n % 300 == 150 { 7 * ms } else { 3 * ms }))
  report = audited_run(nes_on_48_to_60, costs)
  expect report.figures.stutters == 0 and report.counts.dropped == 0
  expect report.figures.worst_delay == 7 * ms
}

test "a frame is only dropped to make up more than 30% of a frame" {
  // Frames last exactly 20 ms, so the display doesn't gain even a nanosecond.
  settings = Settings { ..nes_on_48_to_60, console: hz(50), display: variable(30, 50) }
  expect audited_run(settings, with_hitch(quick_frames, 100, 12 * ms)).counts.dropped == 0
  expect audited_run(settings, with_hitch(quick_frames, 100, 12 * ms + 1)).counts.dropped == 1
  expect audited_run(nes_on_40_to_60, with_hitch(quick_frames, 100, 11 * ms)).counts.dropped == 0
}

test "no frame is dropped if the display can catch up in time" {
  // The hitch is 55% of a frame late, and the display gains 0.1% at each refresh.
  settings = Settings {
    ..nes_on_48_to_60,
    console: Rate { count: 60_000, seconds: 1001 },
    display: variable(30, 60),
  }

  expect audited_run(settings, with_hitch(quick_frames, 100, 15_200_000)).counts.dropped == 0
}

test "no frame is dropped while late ones keep coming" {
  interval = each(1, 2, 150)
  costs = List.filled_by(900, n => Nanoseconds(if n % interval == 0 { 13 * ms } else { 3 * ms }))
  report = audited_run(nes_on_40_to_60, steady(1, 0) + costs)
  expect report.counts.dropped == 0 and report.figures.stutters == 1
}

test "with no lead no frame is dropped to get delay back, and a margin does better" {
  late = audited_run(Settings { ..nes_on_48_to_60, lead: 0 }, steady(900, 3 * ms))
  expect late.counts.dropped == 0 and late.figures.mean_delay > 16 * ms

  prompt = audited_run(Settings { ..nes_on_48_to_60, lead: none, margin: ms }, steady(900, 3 * ms))
  expect_shown_within(4 * ms, prompt, from: 300)
}

test "any frames of one cost settle into even motion" {
  var rng = random.new(each(0..500))
  settings = any_waiting_settings(edit rng, leads: [0, 50, 200])
  costs = steady(100, up_to(edit rng, frame_period(settings)))
  expect audited_run(settings, costs).misses == 0
}

test "no hitch costs delay for good" {
  var rng = random.new(each(0..500))
  settings = any_waiting_settings(edit rng)
  (period, lead) = (frame_period(settings), lead_of(settings))

  // The second hitch may come at any stage of getting over the first.
  var costs = List<Nanoseconds>()
  for frames_on_time in [rng.below(300), 340] {
    for _ in 0..=rng.below(3) {
      costs.push(lead + up_to(edit rng, one_of(edit rng, [period / 3, period, 8 * period])))
    }

    for _ in 0..frames_on_time { costs.push(up_to(edit rng, min(lead, period / 2))) }
  }

  _ = audited_run(settings, costs)
}

test "no miss costs delay for good" {
  var rng = random.new(each(0..300))
  usual = waiting_settings(edit rng)
  period = frame_period(usual)
  lead = Nanoseconds(period / 2 + up_to(edit rng, 3 * period))
  settings = with_margin(edit rng, Settings { ..usual, lead })
  light = up_to(edit rng, period / 4)
  head_start = light + (settings.margin else panic("there's no margin"))
  heavy = Nanoseconds(head_start + 1 + up_to(edit rng, one_of(edit rng, [period, 8 * period])))
  report = audited_run(settings, steady(25, light) + [heavy] + steady(340, light))
  expect report.misses == 1 and report.next_head_start == head_start
}

test "the display stays on its beat while every frame is on time" {
  var rng = random.new(each(0..100))
  usual = waiting_settings(edit rng)
  settings = with_lead(edit rng, usual, leads: [0, 100, 400])
  lead = lead_of(settings)
  costs = List.filled_by(250, _ => up_to(edit rng, min(lead, frame_period(settings))))
  report = audited_run(settings, costs)
  for n, refresh in report.refreshes {
    expect refresh.at == lead + tick_time(report.plan.refreshes, n)
  }
}

test "no refresh depends on how long an unfinished frame will take" {
  var rng = random.new(each(0..500))
  settings = any_waiting_settings(edit rng, leads: [200])
  period = frame_period(settings)

  // The last frame comes among late ones, or at about the time when the display would fall back.
  frames_on_time = one_of(edit rng, [0, 195 + rng.below(15)])
  costs = List.filled_by(5, _ => up_to(edit rng, 2 * period)) + steady(frames_on_time, 0)
  cost = up_to(edit rng, 2 * period)
  sooner = pacer.run(settings, costs + [cost])
  later = pacer.run(settings, costs + [Nanoseconds(cost + up_to(edit rng, 2 * period))])

  ready = sooner.starts[costs.size].at + cost
  expect sooner.refreshes.filter(refresh => refresh.at < ready)
    == later.refreshes.filter(refresh => refresh.at < ready)
}
