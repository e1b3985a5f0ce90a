import pacer { Pacer, Settings, Source }
import /core/fixtures { Jammed, fixed, game_boy, hz, nes }
import ./helpers/runs { audited_run, ms, sequence, steady }

const sixty_on_sixty = Settings { console: hz(60), display: fixed(60), tolerance: 0 }

test "a run with no frames shows nothing" {
  expect audited_run(sixty_on_sixty, []).refreshes.is_empty()
}

test "after a speed change, every frame is shown for the same number of refreshes" {
  (console, repeats) = (each(nes, game_boy), each(1, 2, 4))
  settings = Settings { console, display: fixed(u32(60 * repeats)), tolerance: 5000 }
  report = audited_run(settings, steady(1500, 16 * ms))
  for i, refresh in report.refreshes { expect refresh.picture.newest()?.frame == i / repeats }
}

test "at its true speed, an NES drops a frame every ten seconds" {
  settings = Settings { console: nes, display: fixed(60), tolerance: 0 }
  expect audited_run(settings, steady(3700, 5 * ms)).counts.dropped == 6
}

test "repeats are spread evenly" {
  settings = Settings { console: hz(24), display: fixed(60), tolerance: 0 }
  expect sequence(audited_run(settings, steady(5, 5 * ms))) == "0 0 0 1 1 2 2 2 3 3 4"
}

test "a fast console isn't held up by a slow display" {
  settings = Settings { console: hz(250), display: fixed(50), tolerance: 0 }
  report = audited_run(settings, steady(21, 4 * ms))
  expect sequence(report) == "0 5 10 15 20"
  expect report.starts.all(start => start.at == start.frame * 4 * ms)
}

test "a late frame costs a repeat and a drop, and the game stays on time" {
  report = audited_run(sixty_on_sixty, [5 * ms, 5 * ms, 20 * ms, 5 * ms, 5 * ms])
  expect sequence(report) == "0 1 1 3 4"
}

test "a longer lead rides out a slow frame" {
  settings = Settings { ..sixty_on_sixty, lead: 30 * ms }
  expect sequence(audited_run(settings, [5 * ms, 5 * ms, 25 * ms, 5 * ms, 5 * ms])) == "0 1 2 3 4"
}

test "a console with a very long lead waits for buffers, and loses no frames" {
  settings = Settings { ..sixty_on_sixty, lead: 500 * ms }
  expect sequence(audited_run(settings, steady(6, ms))) == "0 1 2 3 4 5"
}

test "the screen is blank until the first frame is finished" {
  settings = Settings { ..sixty_on_sixty, lead: 0 }
  expect sequence(audited_run(settings, [20 * ms])) == "- - 0"
  expect sequence(audited_run(settings, [0, 0])) == "0 1"
}

test "a frame whose drawing fails is asked for again" {
  var pacer = Pacer.new(sixty_on_sixty)
  expect pacer.next_refresh(_ => fail Jammed {}) fails Jammed {}
  expect pacer.counts().made == 0
  expect pacer.next_refresh(_ => ms)?.picture == :single(Source { frame: 0, buffer: 0 })
}
