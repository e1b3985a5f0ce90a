import pacer { Pacer, Settings }
import /core/fixtures { fixed, game_boy, hz, nes, variable }
import ./helpers/runs { audited_run, ms, sequence, steady, with_hitch }
import ./helpers/setups { fifty_on_fifty }

const quick_frames = steady(102, ms)

test "a short stall is made up, by dropping frames" {
  report = audited_run(fifty_on_fifty, with_hitch(quick_frames, 1, 70 * ms))
  expect sequence(report).starts_with("0 0 0 0 4 5 6")
  expect report.time_lost == 0
}

test "after a long stall, the game resumes where it was, at its normal speed" {
  report = audited_run(fifty_on_fifty, with_hitch(quick_frames, 1, 2010 * ms))
  expect report.time_lost == 1980 * ms
  expect report.counts.dropped == 1 and report.figures.stutters == 1
  for n in 5..102 {
    expect report.starts[n].at - report.starts[n - 1].at == 20 * ms
  }
}

test "time is only lost beyond the limit" {
  // Frame 1 starts at 20 ms, and frame 2 is due at 60 ms.
  expect audited_run(fifty_on_fifty, with_hitch(quick_frames, 1, 120 * ms)).time_lost == 0
  expect audited_run(fifty_on_fifty, with_hitch(quick_frames, 1, 120 * ms + 1)).time_lost
    == 100 * ms
}

test "with no catching up, a slow frame still loses time" {
  settings = Settings { ..fifty_on_fifty, max_catch_up: 0 }
  report = audited_run(settings, [ms, 50 * ms] + steady(98, ms))
  expect sequence(report).starts_with("0 0 0 2 3 ")
  expect report.time_lost == 20 * ms
  expect report.figures.stutters == 1 and report.figures.worst_judder == 40 * ms
}

test "the time lost changes once for one stall" {
  var pacer = Pacer.new(Settings { console: game_boy, display: fixed(60), tolerance: 5000 })
  var readings = List<Int>()
  costs = with_hitch(quick_frames, 1, 165 * ms)
  while pacer.next_refresh(start => costs.get(start.frame)) is not none {
    readings.push(pacer.time_lost())
  }

  readings.dedup()
  expect readings == [0, 133_333_333]
}

test "a long lead doesn't hide a stall, since the buffers can't hold that many frames" {
  settings = Settings { ..fifty_on_fifty, lead: 500 * ms }
  report = audited_run(settings, steady(10, ms) + [300 * ms] + steady(10, ms))
  expect report.time_lost == 240 * ms
}

test "a blended run loses the time of its stall, and no more" {
  settings = Settings { ..fifty_on_fifty, console: nes, may_blend: true, max_catch_up: 0 }
  report = audited_run(settings, with_hitch(quick_frames, 1, 100 * ms))

  // The stall is 6.01 frames long, of which its own period and the lead cover two.
  expect report.time_lost == 83_196_317
}

test "a slow frame that ends in time isn't blamed for the wait for a mix's buffers" {
  settings = Settings { ..fifty_on_fifty, console: nes, may_blend: true, max_catch_up: 0 }
  expect audited_run(settings, with_hitch(quick_frames, 1, 17 * ms)).time_lost == 0
}

test "a higher limit makes up a longer stall" {
  expect audited_run(
    Settings { ..fifty_on_fifty, max_catch_up: 100 },
    with_hitch(quick_frames, 1, 2010 * ms),
  ).time_lost == 0
}

test "the console is still in step with the display after a long stall" {
  settings = Settings { console: nes, display: fixed(60), tolerance: 5000 }
  report = audited_run(settings, with_hitch(quick_frames, 1, 1234 * ms))
  for refresh in report.refreshes.last_items(90) {
    frame = refresh.picture.newest()?.frame else panic("the screen is blank")
    expect refresh.at - report.starts[frame].at == 16_666_666
  }
}

test "a host that's always too slow still has every frame shown" {
  report = audited_run(fifty_on_fifty, steady(200, 30 * ms))
  expect report.counts.shown == 200 and report.time_lost > 1800 * ms
}

test "time is lost in whole frames, so a slightly slow machine needs some catching up" {
  settings = Settings { console: hz(50), display: variable(40, 144), tolerance: 5000, lead: 0 }
  costs = steady(3000, 20_001_000)
  expect audited_run(Settings { ..settings, max_catch_up: 0 }, costs).time_lost == 30_000 * ms

  report = audited_run(Settings { ..settings, max_catch_up: 1 }, costs)
  expect report.time_lost == 0 and report.figures.stutters == 0
}
