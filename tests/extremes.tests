import pacer { Display, Nanoseconds, Pacer, Settings }
import /core/fixtures { extreme_rates, hz }

const longest: Nanoseconds = 1 << 60

test "the most extreme settings and costs don't overflow" {
  (console, fastest) = (each(extreme_rates), each(extreme_rates))
  var pacer = Pacer.new(Settings {
    console,
    display: each(Display.fixed(fastest), Display { slowest: hz(1), fastest }),
    tolerance: each(0, 1_000_000),
    may_blend: true,
    lead: each(0, longest),
    max_catch_up: each(0, 1 << 56),
  })

  cost = each(0, longest)
  for _ in 0..3 {
    _ = pacer.next_refresh(start => if start.frame < 5 { cost } else { none })
  }

  expect pacer.counts().made >= 1
}
