// A console that's faster than a variable display's top rate, which then doesn't wait for frames.
import pacer { Rate, Settings }
import /core/fixtures { fixed, game_boy, hz, variable }
import ./helpers/runs { audited_run, ms, steady }

test "the display slows down to show every second frame of a fast console, at its true speed" {
  double_speed = Rate { ..game_boy, count: 2 * game_boy.count }
  settings = Settings {
    console: each(hz(100), double_speed),
    display: variable(48, 60),
    tolerance: each(0, 5000),
  }

  report = audited_run(settings, steady(601, 2 * ms))
  expect report.plan.method == :exact and report.figures.worst_judder == 0
  for n, refresh in report.refreshes { expect refresh.picture.newest()?.frame == 2 * n }
}

const fast = Settings { console: hz(120), display: variable(48, 100), tolerance: 5000 }

test "half the frames are only given up for even motion if the top rate is lowered" {
  uneven = audited_run(fast, steady(7200, ms))
  expect uneven.plan.method == :repeat
  expect uneven.counts.dropped == 1199 and uneven.figures.stutters == 1199

  even = audited_run(Settings { ..fast, display: variable(48, 60) }, steady(7201, ms))
  expect even.plan.method == :exact
  expect even.counts.dropped == 3600 and even.figures.stutters == 0
}

test "a slightly faster display can show more frames, and less evenly" {
  even = audited_run(Settings { ..fast, display: variable(48, 75) }, steady(3001, ms))
  expect even.plan.method == :exact and even.plan.refreshes.hertz() == 60.0
  expect even.counts.dropped == 1500 and even.figures.stutters == 0

  uneven = audited_run(Settings { ..fast, display: variable(48, 80) }, steady(3001, ms))
  expect uneven.plan.method == :repeat and uneven.plan.refreshes.hertz() == 80.0
  expect uneven.counts.dropped == 1000 and uneven.figures.stutters == 2000
}

test "a run's last frame counts in the judder like any other" {
  expect audited_run(Settings { ..fast, display: fixed(60) }, steady(120, ms)).figures.stutters == 1
}
