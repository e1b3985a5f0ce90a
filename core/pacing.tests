import ./fixtures { Jammed, fixed, game_boy, hz, nes, pal_nes, variable }

fn cost_of(frame: Int) -> Nanoseconds {
  if frame % 300 == 150 { 25_000_000 } else { 2_000_000 + frame * 7_654_321 % 10_000_000 }
}

// Checks a pacer against a bare stepper, and returns how many refreshes a forecast was followed
// for.
fn refreshes_followed(settings: Settings, refreshes: Int) -> Int {
  var pacer = Pacer.new(settings), stepper = Stepper.new(settings), followed = 0
  for _ in 0..refreshes {
    followed += Int(pacer.is_following)
    while stepper.next_start() is some(start) {
      stepper.record_drawing(start, cost_of(start.frame))
    }

    expected = stepper.refresh()

    // A drawing that fails has to leave no trace.
    refresh = pacer.next_refresh(_ => fail Jammed {}) catch _ {
      pacer.next_refresh(start => cost_of(start.frame))
    }

    expect refresh == expected and pacer.picture() == stepper.picture()
    expect pacer.counts() == stepper.counts() and pacer.figures() == stepper.meter.figures()
  }

  followed
}

test "ordinary play mostly follows forecasts, and its figures are always up to date" {
  settings = Settings {
    console: each(game_boy, nes, pal_nes),
    display: each(fixed(60), fixed(144), variable(48, 144)),
    tolerance: each(0, 5000),
    may_blend: each(false, true),
  }

  expect refreshes_followed(settings, 700) > 650
}

test "a display that's too fast to forecast is stepped through" {
  settings = Settings { console: hz(50), display: fixed(6249), tolerance: 0, may_blend: true }
  expect refreshes_followed(settings, 17_000) > 16_000
  expect refreshes_followed(Settings { ..settings, display: fixed(20_001) }, 2000) == 0
}

test "a forecast can be made while the frame that lost time is still on screen" {
  // The display has to be fast enough to show that frame before the next one is due.
  settings = Settings {
    console: hz(50),
    display: each(fixed(100), fixed(144)),
    tolerance: 0,
    may_blend: each(false, true),
    max_catch_up: 0,
  }

  var pacer = Pacer.new(settings), stepper = Stepper.new(settings), was_made = false
  for _ in 0..400 {
    while stepper.next_start() is some(start) {
      stepper.record_drawing(start, stalling_cost(start.frame))
    }

    expect pacer.next_refresh(start => stalling_cost(start.frame)) == stepper.refresh()
    expect pacer.counts() == stepper.counts() and pacer.figures() == stepper.meter.figures()
    if pacer.is_following and pacer.forecast.schedule.first_frame == 40 { was_made = true }
  }

  expect was_made and pacer.time_lost() > 0
}

fn stalling_cost(frame: Int) -> Nanoseconds {
  if frame == 40 { 101_000_000 } else { 3_000_000 }
}

test "a slow frame ends a forecast, even if it's ready in time" {
  settings = Settings { console: hz(50), display: fixed(60), tolerance: 0, lead: 60_000_000 }

  // Frames start as buffers come free, so some of these have two refreshes to work in.
  slow_frame = each(40..45)
  var pacer = Pacer.new(settings)
  loop {
    while pacer.next_start() is some(start) {
      if start.frame == slow_frame {
        expect pacer.is_following
        pacer.record_drawing(start, 20_000_001)
        expect not pacer.is_following
        return
      }

      pacer.record_drawing(start, 1_000_000)
    }

    _ = pacer.refresh()
  }
}
