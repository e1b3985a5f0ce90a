import pacer { Display, Rate, Report, Settings }
import /core/fixtures { fixed, game_boy, hz, nes, variable }
import ./helpers/audit { tick_time }
import ./helpers/runs { audited_run, ms, sequence, steady }
import ./helpers/setups { fifty_on_40_to_100 }

fn times_in_ms(report: Report) -> List<F64> {
  report.refreshes.map(refresh => F64(refresh.at) / F64(ms))
}

test "the display follows the console's exact rate, even at the edge of its range" {
  console = each(nes, game_boy)
  (display, refreshes_per_frame) = each(
    (variable(48, 144), 1),
    (Display { slowest: console, fastest: hz(100) }, 1),
    (Display { slowest: console, fastest: hz(144) }, 2),
    (Display { slowest: hz(48), fastest: console }, 1),
  )

  report =
    audited_run(Settings { console, display, tolerance: 0, lead: 9 * ms }, steady(900, 8 * ms))
  expect report.refreshes.size == 899 * refreshes_per_frame + 1
  for n, refresh in report.refreshes {
    expect refresh.at == 9 * ms + tick_time(report.plan.refreshes, n)
    expect refresh.picture.newest()?.frame == n / refreshes_per_frame
  }
}

test "a console below the display's range has its frames repeated evenly" {
  report = audited_run(Settings { ..fifty_on_40_to_100, console: hz(25) }, steady(3, 5 * ms))
  expect sequence(report) == "0 0 1 1 2"
  expect times_in_ms(report) == [40.0, 60.0, 80.0, 100.0, 120.0]
}

test "the display slows down to show every second frame of a fast console, at its true speed" {
  double_speed = Rate { ..game_boy, count: 2 * game_boy.count }
  settings = Settings {
    console: each(hz(100), double_speed),
    display: variable(48, 60),
    tolerance: each(0, 5000),
  }

  report = audited_run(settings, steady(601, 2 * ms))
  expect report.plan.method == :exact and report.figures.worst_judder == 0
  for n, refresh in report.refreshes { expect refresh.picture.newest()?.frame == 2 * n }
}

test "the display waits for a late frame, and then returns to its beat" {
  report = audited_run(fifty_on_40_to_100, [5 * ms, 23 * ms, 5 * ms, 5 * ms])
  expect sequence(report) == "0 1 2 3"
  expect times_in_ms(report) == [20.0, 43.0, 60.0, 80.0]
}

test "a display that can't wait any longer repeats its frame, and then has to rest" {
  report = audited_run(fifty_on_40_to_100, [5 * ms, 27 * ms, 5 * ms, 5 * ms])
  expect sequence(report) == "0 0 1 2 3"
  expect times_in_ms(report) == [20.0, 45.0, 55.0, 65.0, 80.0]
}

test "with no lead, each frame is shown as soon as it's finished" {
  report = audited_run(Settings { ..fifty_on_40_to_100, lead: 0 }, [0, 4 * ms, 2 * ms, 6 * ms])
  expect sequence(report) == "0 1 2 3"
  expect times_in_ms(report) == [0.0, 24.0, 42.0, 66.0]
}

test "time is lost in whole frames, so a slightly slow machine needs some catching up" {
  settings = Settings { console: hz(50), display: variable(40, 144), tolerance: 5000, lead: 0 }
  costs = steady(3000, 20_001_000)
  expect audited_run(Settings { ..settings, max_catch_up: 0 }, costs).time_lost == 30_000 * ms

  report = audited_run(Settings { ..settings, max_catch_up: 1 }, costs)
  expect report.time_lost == 0 and report.figures.stutters == 0
}

const fast = Settings { console: hz(120), display: variable(48, 100), tolerance: 5000 }

test "half the frames are only given up for even motion if the top rate is lowered" {
  uneven = audited_run(fast, steady(7200, ms))
  expect uneven.plan.method == :repeat
  expect uneven.counts.dropped == 1199 and uneven.figures.stutters == 1199

  even = audited_run(Settings { ..fast, display: variable(48, 60) }, steady(7201, ms))
  expect even.plan.method == :exact
  expect even.counts.dropped == 3600 and even.figures.stutters == 0
}

test "a run's last frame counts in the judder like any other" {
  expect audited_run(Settings { ..fast, display: fixed(60) }, steady(120, ms)).figures.stutters == 1
}
