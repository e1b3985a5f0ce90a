import pacer { Rate, Settings }
import /core/fixtures { fixed, game_boy, hz, nes }
import ./helpers/runs { audited_run, ms, sequence, steady }

fn blending(console: Rate, display: u32) -> Settings {
  Settings { console, display: fixed(display), tolerance: 0, may_blend: true }
}

test "on a fast display, only a refresh that straddles two frames is a mix" {
  report = audited_run(blending(hz(40), 100), steady(5, 5 * ms))
  expect sequence(report) == "- 0 0 0+1@128 1 1 2 2 2+3@128 3 3 4"
  expect report.counts.shown == 5
}

test "on a slow display, frames that would be dropped are blended instead" {
  report = audited_run(blending(Rate { count: 125, seconds: 2 }, 50), steady(6, 5 * ms))
  expect sequence(report) == "- 0+1@64 1+2@128 2+3@192 4 5"
  expect report.counts.blended == 4 and report.counts.dropped == 0
}

test "each frame gets its true share of the light" {
  (console, display) = (each(game_boy, hz(50), hz(24)), each(u32(60), 75, 144))
  report = audited_run(blending(console, display), steady(600, 6 * ms))
  var light = List.filled(600, 0)
  for refresh in report.refreshes {
    match refresh.picture {
      :blank => {}
      :single(source) => light[source.frame] += 256
      :mix(mix) => {
        light[mix.older.frame] += 256 - Int(mix.weight)
        light[mix.newer.frame] += mix.weight
      }
    }
  }

  // The weights at a frame's two ends are each rounded down to a 256th.
  share = 256.0 * F64(display) * F64(console.seconds) / F64(console.count)
  for amount in light[..599] { expect (F64(amount) - share).abs() < 1.001 }
}

test "a late frame isn't mixed in before it's finished" {
  report = audited_run(blending(hz(40), 100), [5 * ms, 32 * ms, 5 * ms])
  expect sequence(report) == "- 0 0 0 1 1 2"
}

test "holding two buffers on screen doesn't slow down a console that needs nearly all its time" {
  (console, display) = (each(nes, game_boy, hz(50), hz(75), hz(90), hz(99)), each(u32(50), 60, 144))
  period = Int(console.seconds) * 1_000_000_000 / console.count
  report = audited_run(blending(console, display), steady(2000, period - 1000))
  expect report.starts.all(start => start.at < (start.frame + 3) * period)
}

test "waiting for a mix's buffers loses no time, even with no catching up" {
  settings = Settings { ..blending(nes, each(u32(50), 60)), max_catch_up: 0 }
  report = audited_run(settings, steady(3600, 5 * ms))
  expect report.time_lost == 0
  expect 59_880 * ms <= report.starts[3599].at <= 59_950 * ms
}

test "allowing blending never adds judder, when frames are on time" {
  settings = blending(Rate { count: u32(each(2..26) * 50 + 1), seconds: 10 }, 60)
  blended = audited_run(settings, steady(400, 2 * ms))
  repeated = audited_run(Settings { ..settings, may_blend: false }, steady(400, 2 * ms))

  // The slack is for weights, which are rounded to a 256th of a refresh.
  expect blended.figures.mean_judder <= repeated.figures.mean_judder + 66_000
}

test "blending only prevents stutters if frames leave time to spare" {
  (cost, stutters) = each((16 * ms, 0), (17 * ms, 600))
  report = audited_run(Settings { ..blending(hz(50), 60), tolerance: 5000 }, steady(3000, cost))
  expect report.figures.stutters == stutters
  expect report.counts.dropped == 0 and report.time_lost == 0
}
