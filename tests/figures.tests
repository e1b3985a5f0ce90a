import pacer { Figures, Nanoseconds, Settings }
import /core/fixtures { fixed, game_boy, hz, variable }
import ./runs { audited_run, ms, steady }

const fifty_on_fifty = Settings { console: hz(50), display: fixed(50), tolerance: 0 }

test "a perfect run has no judder, and its delay is the lead" {
  report = audited_run(Settings { ..fifty_on_fifty, lead: 6 * ms }, steady(100, 5 * ms))
  expect report.figures == Figures {
    mean_delay: 6 * ms,
    worst_delay: 6 * ms,
    mean_judder: 0,
    worst_judder: 0,
    stutters: 0,
  }
}

test "a Game Boy stutters every few seconds, unless its speed changes or it's blended" {
  settings = Settings { console: game_boy, display: fixed(60), tolerance: 0 }
  a_minute = steady(3584, 5 * ms)
  expect audited_run(settings, a_minute).figures.stutters == 17
  expect audited_run(Settings { ..settings, tolerance: 5000 }, a_minute).figures.worst_judder == 0

  // What's left is the rounding of the weights, to a 256th of a refresh.
  blended = audited_run(Settings { ..settings, may_blend: true }, a_minute)
  expect blended.figures.worst_judder < 66_000
}

test "showing exactly every second frame is smooth" {
  report = audited_run(Settings { ..fifty_on_fifty, console: hz(100) }, steady(101, ms))
  expect report.counts.dropped == 50 and report.figures.worst_judder == 0
}

test "a frame that's 3 ms late is a stutter on a fixed display, but not on a variable one" {
  costs: List<Nanoseconds> = [5 * ms, 23 * ms, 19 * ms, 5 * ms, 5 * ms]
  on_fixed = audited_run(fifty_on_fifty, costs).figures
  expect on_fixed.worst_judder == 20 * ms and on_fixed.stutters == 2

  on_variable =
    audited_run(Settings { ..fifty_on_fifty, display: variable(40, 100) }, costs).figures
  expect on_variable.worst_judder == 3 * ms and on_variable.stutters == 0
}
