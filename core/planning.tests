import ./fixtures { extreme_rates, fixed, game_boy, hz, nes, variable }

fn summary(console: Rate, display: Display, tolerance: Int, may_blend: Bool = false) -> Text {
  plan = Settings { console, display, tolerance, may_blend }.plan()
  waits = if plan.waits_for_frames { ", waiting" } else { "" }
  "{plan.method.name} {plan.frames.hertz().to_fixed(2)} on {plan.refreshes.hertz().to_fixed(2)}{waits}"
}

test "a small speed change fits a console to a fixed display" {
  expect summary(nes, fixed(60), 5000) == "speed_change 60.00 on 60.00"
  expect summary(game_boy, fixed(120), 5000, may_blend: true) == "speed_change 60.00 on 120.00"
  expect summary(nes, fixed(30), 5000) == "speed_change 60.00 on 30.00"
  expect summary(game_boy, fixed(30), 5000) == "speed_change 60.00 on 30.00"
  expect summary(hz(24), fixed(120), 0) == "exact 24.00 on 120.00"
}

test "a variable display follows the console where it can" {
  expect summary(nes, variable(48, 144), 5000) == "exact 60.10 on 60.10, waiting"
  expect summary(hz(20), variable(48, 144), 0) == "exact 20.00 on 60.00, waiting"
  expect summary(nes, variable(30, 60), 5000) == "speed_change 60.00 on 60.00, waiting"
  expect summary(game_boy, variable(60, 75), 5000) == "speed_change 60.00 on 60.00, waiting"
  expect summary(hz(40), variable(48, 60), 5000) == "repeat 40.00 on 60.00"
}

test "a plan near the display's slowest rate gets one more refresh for each frame" {
  expect summary(hz(50), variable(48, 144), 5000) == "exact 50.00 on 100.00, waiting"
  expect summary(hz(50), variable(48, 100), 5000) == "exact 50.00 on 100.00, waiting"
  expect summary(hz(24), variable(48, 75), 5000) == "exact 24.00 on 72.00, waiting"
  expect summary(hz(60), variable(51, 144), 5000) == "exact 60.00 on 120.00, waiting"
  expect summary(hz(1), variable(48, 144), 5000) == "exact 1.00 on 49.00, waiting"
}

test "it gets none at 1.2 times the slowest rate, or if that would pass the top rate" {
  expect summary(hz(60), variable(50, 144), 5000) == "exact 60.00 on 60.00, waiting"
  expect summary(hz(60), variable(48, 144), 5000) == "exact 60.00 on 60.00, waiting"
  expect summary(hz(50), variable(40, 144), 5000) == "exact 50.00 on 50.00, waiting"
  expect summary(hz(50), variable(48, 99), each(5000, million)) == "exact 50.00 on 50.00, waiting"
  expect summary(nes, variable(60, 120), 5000) == "exact 60.10 on 60.10, waiting"
}

test "frames are blended or repeated when the speed can't change enough" {
  expect summary(game_boy, fixed(60), 4000) == "repeat 59.73 on 60.00"
  expect summary(game_boy, fixed(60), 4000, may_blend: true) == "blend 59.73 on 60.00"
  expect summary(hz(90), fixed(60), 0, may_blend: true) == "blend 90.00 on 60.00"
  expect summary(hz(91), fixed(60), 0, may_blend: true) == "repeat 91.00 on 60.00"
}

test "a change of exactly the tolerance is allowed, in either direction" {
  expect summary(hz(100), fixed(101), 10_000) == "speed_change 101.00 on 101.00"
  expect summary(hz(100), fixed(101), 9999) == "repeat 100.00 on 101.00"
  expect summary(hz(100), fixed(99), 10_000) == "speed_change 99.00 on 99.00"
  expect summary(hz(100), fixed(99), 9999) == "repeat 100.00 on 99.00"
}

test "of two equal changes, the slower speed is chosen" {
  expect summary(hz(45), fixed(60), 400_000) == "speed_change 30.00 on 60.00"
}

type SmallRate = u32 where 1 <= it <= 40

test "no cadence needs a smaller speed change" (console: SmallRate, a: SmallRate, b: SmallRate) {
  (slowest, fastest) = (min(a, b), max(a, b))
  wanted = F64(console)
  var least = F64.infinity()
  for n in 1..=41 {
    nearest = wanted.clamp(F64(slowest) / F64(n), F64(fastest) / F64(n))
    least = min(least, (nearest - wanted).abs())
  }

  // A fast console has every nth frame shown, for the n that's nearest at the display's top rate.
  if console > fastest {
    n = (wanted / F64(fastest) - 0.5).ceil()
    least = min(least, (wanted.clamp(F64(slowest) * n, F64(fastest) * n) - wanted).abs())
  }

  settings = Settings {
    console: hz(console),
    display: variable(slowest, fastest),
    tolerance: million,
  }

  expect ((settings.plan().frames.hertz() - wanted).abs() - least).abs() < 1e-9
  expect (Settings { ..settings, tolerance: 0 }.plan().method is :exact) == (least == 0.0)
}

test "the planned refresh rate is one that the display has" (settings: Settings) {
  refreshes = settings.plan().refreshes
  expect settings.display.slowest.pace().is_at_most(refreshes)
  expect refreshes.is_at_most(settings.display.fastest.pace())
}

test "the largest numbers don't overflow" {
  (console, a, b) = (each(extreme_rates), each(extreme_rates), each(extreme_rates))
  if not a.pace().is_at_most(b.pace()) { return }
  plan =
    Settings { console, display: Display { slowest: a, fastest: b }, tolerance: million }.plan()
  expect plan.method is :exact | :speed_change
}
