// Runs that are mostly on time, as real play is, with a slow frame now and then.
import pacer { Nanoseconds, Settings }
import random
import sim
import /core/fixtures { fixed, game_boy, hz, nes, pal_nes, variable }
import ./helpers/runs { audited_run, frame_period, ms }

test "real consoles and displays keep the rules through hitches and a stall" {
  (tolerance, may_blend) = each((5000, false), (0, false), (0, true))
  settings = Settings {
    console: each(game_boy, nes, pal_nes),
    display: each(fixed(60), fixed(144), variable(48, 144)),
    tolerance,
    may_blend,
  }

  var rng = random.new(1)
  var costs = List.filled_by(700, _ => Nanoseconds(2 * ms + rng.below(10 * ms)))
  for n in 50..costs.size by 97 { costs[n] = 25 * ms }
  costs[400] = 150 * ms
  expect audited_run(settings, costs).time_lost > 0

  with_margin = audited_run(Settings { ..settings, margin: ms, stretch: 10 }, costs)
  expect with_margin.time_lost > 0 and with_margin.misses > 0
}

// Round rates, with leads and costs within a nanosecond of a period, make events happen together.
test "ties and near ties keep the rules" (may_blend: Bool) {
  console = sim.one_of([hz(24), hz(25), hz(50), hz(60), hz(75), hz(120), nes, pal_nes])
  display = sim.one_of([fixed(50), fixed(60), fixed(144), variable(48, 144), variable(50, 60)])
  usual = Settings { console, display, tolerance: sim.one_of([0, 5000]), may_blend }
  period = frame_period(usual)
  lead = near(sim.one_of([1, period / 2, period, period, period + period / 2, 2 * period]))
  costs = List.filled_by(60, _ => {
    if Sim.below(6) > 0 { return Nanoseconds(Sim.below(min(lead, period) + 1)) }
    near(sim.one_of([1, period, max(lead, 1), 2 * period, 7 * period]))
  })

  settings = Settings { ..usual, lead, max_catch_up: sim.one_of([0, 1, 4]) }
  _ = audited_run(settings, costs)
  _ = audited_run(Settings { ..settings, margin: near(1), stretch: 1 }, costs)
}

fn near(time: Int) -> Nanoseconds { time - 1 + Sim.below(3) }
