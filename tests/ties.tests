// With periods of about a thousand nanoseconds, a run soon meets each limit exactly. At real rates,
// a mistake of a nanosecond could go unseen for hours.
import pacer { Display, Nanoseconds, Settings }
import sim
import /core/fixtures { with_period }
import ./helpers/runs { audited_run, steady }

test "a console that drifts through every phase of the display keeps the rules" {
  (frame, refresh) = each((1001, 1000), (1000, 1001), (1300, 1001), (1001, 1300), (2501, 1000))
  settings = Settings {
    console: with_period(frame),
    display: Display.fixed(with_period(refresh)),
    tolerance: 0,
    may_blend: each(false, true),
  }

  _ = audited_run(settings, steady(refresh + 50, 100))
}

test "long runs of short frames keep the rules" (may_blend: Bool, is_variable: Bool) {
  (frame, refresh) = (1000 + Sim.below(2000), 1000 + Sim.below(500))
  slowest = with_period(if is_variable { refresh + Sim.below(2000) } else { refresh })
  lead = Sim.below(3 * frame)
  settings = Settings {
    console: with_period(frame),
    display: Display { slowest, fastest: with_period(refresh) },
    tolerance: 0,
    may_blend,
    lead,
    max_catch_up: sim.one_of([0, 1, 4]),
  }

  // Most frames are quick, so that forecasts are followed, and then left in all sorts of states.
  costs = List.filled_by(300, _ => {
    longest = if Sim.below(25) == 24 { 4 * frame } else { min(lead, frame) / 2 }
    Nanoseconds(Sim.below(longest + 1))
  })

  _ = audited_run(settings, costs)
  _ = audited_run(Settings { ..settings, margin: Sim.below(100), stretch: 1 + Sim.below(5) }, costs)
}
