import pacer { Figures, Nanoseconds, Settings }
import /core/fixtures { fixed, game_boy, hz, nes, variable }
import ./helpers/runs { audited_run, ms, sequence, steady }
import ./helpers/setups { fifty_on_40_to_100, fifty_on_fifty }

test "a perfect run has no judder, and its delay is the lead" {
  report = audited_run(Settings { ..fifty_on_fifty, lead: 6 * ms }, steady(100, 5 * ms))
  expect report.figures == Figures {
    mean_delay: 6 * ms,
    worst_delay: 6 * ms,
    mean_judder: 0,
    worst_judder: 0,
    stutters: 0,
  }
}

test "a Game Boy stutters every few seconds, unless its speed changes or it's blended" {
  settings = Settings { console: game_boy, display: fixed(60), tolerance: 0 }
  a_minute = steady(3584, 5 * ms)
  expect audited_run(settings, a_minute).figures.stutters == 17
  expect audited_run(Settings { ..settings, tolerance: 5000 }, a_minute).figures.worst_judder == 0

  // What's left is the rounding of the weights, to a 256th of a refresh.
  blended = audited_run(Settings { ..settings, may_blend: true }, a_minute)
  expect blended.figures.worst_judder < 66_000
}

test "showing exactly every second frame is smooth" {
  report = audited_run(Settings { ..fifty_on_fifty, console: hz(100) }, steady(101, ms))
  expect report.counts.dropped == 50 and report.figures.worst_judder == 0
}

test "a frame that's 3 ms late is a stutter on a fixed display, but not on a variable one" {
  costs: List<Nanoseconds> = [5 * ms, 23 * ms, 19 * ms, 5 * ms, 5 * ms]
  on_fixed = audited_run(fifty_on_fifty, costs).figures
  expect on_fixed.worst_judder == 20 * ms and on_fixed.stutters == 2

  on_variable = audited_run(fifty_on_40_to_100, costs).figures
  expect on_variable.worst_judder == 3 * ms and on_variable.stutters == 0
}

test "a freeze is a stutter, even if the frame that ends it is on time" {
  report = audited_run(fifty_on_fifty, [ms, 70 * ms] + steady(98, ms))
  expect sequence(report).starts_with("0 0 0 0 4 5 ")
  expect report.counts.shown == 97 and report.counts.dropped == 3
  expect report.figures.stutters == 1
  expect report.figures.worst_judder == 60 * ms and report.figures.mean_judder == 625_000
}

test "twelve slow frames in a minute are twelve stutters" {
  settings = Settings { console: game_boy, display: fixed(60), tolerance: 5000 }
  costs = List.filled_by(3600, n => Nanoseconds(if n % 300 == 150 { 25 * ms } else { 3 * ms }))
  report = audited_run(settings, costs)
  expect report.counts.dropped == 12 and report.figures.stutters == 12
}

test "two frames give one judder, which is the larger of the freeze and the jump" {
  settings = Settings { ..fifty_on_fifty, display: fixed(100) }
  report = audited_run(settings, [ms, 45 * ms] + steady(98, ms))
  expect sequence(report).starts_with("0 0 0 0 0 2 3 3 ")

  // The judder is 30 ms from frame 0 to frame 2, and 10 ms from 2 to 3.
  expect report.figures.worst_judder == 30 * ms and report.figures.mean_judder == 408_163
  expect report.figures.stutters == 2
}

test "each repeat or drop at the true speed is one stutter" {
  settings = Settings { console: game_boy, display: fixed(60), tolerance: 0 }
  repeating = audited_run(settings, steady(3600, 5 * ms))
  expect repeating.figures.stutters == 17 and repeating.figures.worst_judder == 16_590_628

  dropping = audited_run(Settings { ..settings, console: nes }, steady(3600, 5 * ms))
  expect dropping.counts.dropped == 5 and dropping.figures.stutters == 5
}

test "a turn that isn't a whole number of nanoseconds adds no judder" {
  settings = Settings { console: hz(120), display: fixed(60), tolerance: 0 }
  report = audited_run(settings, steady(121, ms))
  expect report.counts.shown == 61 and report.counts.dropped == 60
  expect report.figures.stutters == 0 and report.figures.worst_judder == 0
}

test "judder of exactly 30% is only a stutter on a display that doesn't wait" {
  // 5 ms is 30% of a sixtieth of a second, and a nanosecond over 30% of the rounded period.
  (display, stutters) = each((fixed(600), 2), (variable(40, 144), 0))
  settings = Settings { console: hz(60), display, tolerance: 5000, lead: 6 * ms }
  report = audited_run(settings, [3 * ms, 11 * ms, 3 * ms])
  expect report.figures.worst_judder == 5 * ms and report.figures.stutters == stutters
  expect report.counts.dropped == 0
}
