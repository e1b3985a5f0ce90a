// A display that waits keeps the motion even while frames are late, as far as its limits allow.
import pacer { Nanoseconds, Rate, Settings }
import random
import /core/fixtures { hz, variable }
import ../helpers/audit { appearances, slight_lateness }
import ../helpers/drawn { any_waiting_settings, costs_for, one_of, slightly_late, up_to }
import ../helpers/runs { audited_run, frame_period, ms, sequence, steady, times_in_ms, with_hitch }
import ../helpers/setups { fifty_on_40_to_100, nes_on_48_to_60, thirty_with_no_lead }

test "the display waits for a late frame, and then returns to its beat" {
  report = audited_run(fifty_on_40_to_100, [5 * ms, 23 * ms, 5 * ms, 5 * ms])
  expect sequence(report) == "0 1 2 3"
  expect times_in_ms(report) == [20.0, 43.0, 60.0, 80.0]
}

test "a display that can't wait any longer repeats its frame, and then has to rest" {
  report = audited_run(fifty_on_40_to_100, [5 * ms, 27 * ms, 5 * ms, 5 * ms])
  expect sequence(report) == "0 0 1 2 3"
  expect times_in_ms(report) == [20.0, 45.0, 55.0, 65.0, 80.0]
}

test "with no lead, each frame is shown as soon as it's finished" {
  report = audited_run(Settings { ..fifty_on_40_to_100, lead: 0 }, [0, 4 * ms, 2 * ms, 6 * ms])
  expect sequence(report) == "0 1 2 3"
  expect times_in_ms(report) == [0.0, 24.0, 42.0, 66.0]
}

test "no refresh depends on how long an unfinished frame will take" {
  var rng = random.new(each(0..500))
  settings = any_waiting_settings(edit rng, leads: [200])
  period = frame_period(settings)

  // The last frame comes among late ones, or at about the time when the display would fall back.
  frames_on_time = one_of(edit rng, [0, 195 + rng.below(15)])
  costs = List.filled_by(5, _ => up_to(edit rng, 2 * period)) + steady(frames_on_time, 0)
  cost = up_to(edit rng, 2 * period)
  sooner = pacer.run(settings, costs + [cost])
  later = pacer.run(settings, costs + [Nanoseconds(cost + up_to(edit rng, 2 * period))])

  ready = sooner.starts[costs.size].at + cost
  expect sooner.refreshes.filter(refresh => refresh.at < ready)
    == later.refreshes.filter(refresh => refresh.at < ready)
}

test "frames that are all equally late move evenly" {
  settings = each(
    thirty_with_no_lead,
    Settings { ..thirty_with_no_lead, lead: 4 * ms },
    Settings { ..thirty_with_no_lead, console: Rate { count: 30_000, seconds: 1001 } },
    Settings { ..thirty_with_no_lead, display: variable(48, 75) },
  )

  report = audited_run(settings, steady(1800, 23 * ms))
  expect report.figures.stutters <= 4
  expect report.counts.dropped == 0 and report.figures.worst_delay <= 42 * ms
}

test "frames that are about equally late move evenly" {
  costs = List.filled_by(1800, n => Nanoseconds((22 + n % 3) * ms))
  report = audited_run(thirty_with_no_lead, costs)
  expect report.figures.stutters <= 4
  expect report.counts.dropped == 0
}

test "late frames move evenly below the display's top rate too" {
  settings = Settings { ..thirty_with_no_lead, console: hz(25), display: variable(48, 75) }
  report = audited_run(settings, steady(600, ms))
  expect report.figures.stutters <= 4
  expect report.counts.dropped == 0 and report.figures.worst_delay <= 20 * ms
}

test "any frames of one cost settle into even motion" {
  var rng = random.new(each(0..500))
  settings = any_waiting_settings(edit rng, leads: [0, 50, 200])
  costs = steady(100, up_to(edit rng, frame_period(settings)))
  expect audited_run(settings, costs).misses == 0
}

fn in_turn(frames: Size, even: Nanoseconds, odd: Nanoseconds) -> List<Nanoseconds> {
  List.filled_by(frames, n => if n % 2 == 0 { even } else { odd })
}

const pal = Settings { console: hz(50), display: variable(48, 144), tolerance: 5000 }

test "a PAL game's late frames move evenly on a display that starts at 48 Hz" {
  display = variable(48, each(144, 120))
  (lead, costs) = each((4 * ms, in_turn(3000, 5 * ms, 6 * ms)), (0, in_turn(3000, 3 * ms, 4 * ms)))
  report = audited_run(Settings { ..pal, display, lead }, costs)
  expect report.figures.stutters <= 4 and report.counts.dropped == 0
}

test "a PAL game on a slightly slow machine seldom stutters there" {
  settings = Settings { ..pal, display: variable(48, each(144, 120)) }
  report = audited_run(settings, steady(3000, 21 * ms))
  expect report.time_lost == 2900 * ms and report.counts.dropped == 0
  expect report.figures.stutters <= 60
}

test "a slightly late frame doesn't become a stutter, even at the display's top rate" {
  costs = List.filled_by(3600, n => Nanoseconds(if n % 300 == 150 { 7 * ms } else { 3 * ms }))
  report = audited_run(nes_on_48_to_60, costs)
  expect report.figures.stutters == 0 and report.counts.dropped == 0
  expect report.figures.worst_delay == 7 * ms
}

test "a PAL game has little room on 48-75 Hz, and more on 48-144 Hz" {
  cramped = Settings { ..pal, display: variable(48, 75), lead: 6 * ms }
  waited = audited_run(cramped, with_hitch(steady(5, 3 * ms), 1, 6_800_000))
  expect sequence(waited) == "0 1 2 3 4" and waited.figures.stutters == 0
  expect times_in_ms(waited) == [6.0, 26.8, 46.0, 66.0, 86.0]

  costs = with_hitch(steady(5, 3 * ms), 1, 7 * ms)
  repeated = audited_run(cramped, costs)
  expect sequence(repeated) == "0 0 1 2 3 4" and repeated.figures.stutters == 3

  roomy = audited_run(Settings { ..pal, lead: 6 * ms }, costs)
  expect appearances(roomy).get(1) == 27 * ms and roomy.figures.stutters == 0
}

test "a film's frame that's a microsecond late doesn't stutter" {
  settings = Settings { console: hz(24), display: variable(48, 75), tolerance: 5000, lead: 6 * ms }
  costs = List.filled_by(3000, n => Nanoseconds(if n % 100 == 50 { 6_001_000 } else { 3 * ms }))
  report = audited_run(settings, costs)
  expect report.figures.stutters == 0 and report.counts.dropped == 0
}

test "slightly late frames don't stutter on a display that repeats them" {
  (count, display, heavy) = each(
    (30_000, variable(60, 90), 9_000_000),
    (24_000, variable(48, 75), 10_000_000),
    (60_000, variable(60, 120), 10_500_000),
  )

  console = Rate { count: u32(count), seconds: 1001 }
  settings = Settings { console, display, tolerance: 5000, lead: 6 * ms }
  report = audited_run(settings, steady(1, 3 * ms) + in_turn(3000, heavy, 6_100_000))
  expect report.figures.stutters == 0 and report.counts.dropped == 0
}

test "frames that are all slightly late don't stutter, and aren't dropped" {
  report = audited_run(Settings { ..nes_on_48_to_60, lead: 0 }, steady(3600, 3 * ms))
  expect report.figures.stutters == 0 and report.counts.dropped == 0
}

test "a frame that's late by exactly 30% isn't a stutter, though its period has to be rounded" {
  // 5 ms is 30% of a sixtieth of a second.
  settings = Settings { console: hz(60), display: variable(40, 144), tolerance: 5000, lead: 6 * ms }
  expect audited_run(settings, [3 * ms, 11 * ms, 3 * ms]).figures.stutters == 0
  expect audited_run(settings, [3 * ms, 11 * ms + 1, 3 * ms]).figures.stutters == 2
}

test "no mix of slightly late frames stutters" {
  var rng = random.new(each(0..500))
  settings = any_waiting_settings(edit rng)
  (period, slight) = (frame_period(settings), slight_lateness(settings, settings.plan()))
  latenesses = List.filled_by(60, n => {
    if n == 0 or rng.below(3) == 0 {
      -up_to(edit rng, one_of(edit rng, [0, period]))
    } else {
      slightly_late(edit rng, slight)
    }
  })

  report = audited_run(settings, costs_for(settings, latenesses))
  expect report.figures.stutters == 0 and report.counts.dropped == 0
}
