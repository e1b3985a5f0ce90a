import pacer { Display, Nanoseconds, Pacer, Settings }
import /core/fixtures { extreme_rates, fixed, hz, variable }
import ./helpers/audit { audit }

const longest: Nanoseconds = 1 << 60
const margins: List<Nanoseconds?> = [none, 0, longest]
const a_day: Nanoseconds = 24 * 3600 * 1_000_000_000

test "the most extreme settings and costs don't overflow" {
  (console, fastest) = (each(extreme_rates), each(extreme_rates))
  var pacer = Pacer.new(Settings {
    console,
    display: each(Display.fixed(fastest), Display { slowest: hz(1), fastest }),
    tolerance: each(0, 1_000_000),
    may_blend: true,
    lead: each(0, longest),
    max_catch_up: each(0, 1 << 56),
    margin: each(margins),
    stretch: 1,
  })

  cost = each(0, longest)
  for _ in 0..3 {
    _ = pacer.next_refresh(start => if start.frame < 5 { cost } else { none })
  }

  expect pacer.counts().made >= 1
}

// The plain pacer would count through each of the 86 billion frames that are lost.
test "a long stall of a very fast console is quick to pace" {
  costs: List<Nanoseconds> = [0, a_day, 0]
  display = each(fixed(1), variable(1, 1_000_000))
  settings = Settings { console: hz(1_000_000), display, tolerance: 0 }
  report = pacer.run(settings, costs)
  audit(settings, costs, report)
  expect report.time_lost == a_day - 2000
}

// Each of these has about 86,400 refreshes. Work for each lost frame or beat would run out of time.
test "a stall takes work for its refreshes alone, at any rate" {
  settings = Settings {
    console: each(extreme_rates),
    display: each(fixed(1), Display.fixed(extreme_rates[2]), variable(1, 1_000_000)),
    tolerance: each(0, 1_000_000),
  }

  costs: List<Nanoseconds> = [0, a_day, 0]
  audit(settings, costs, pacer.run(settings, costs))
}
