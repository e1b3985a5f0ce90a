// Frames that are barely late mustn't spoil a display that waits for them.
import pacer { Nanoseconds, Settings }
import /core/fixtures { hz, variable }
import ./runs { audited_run, ms, steady }

fn in_turn(frames: Size, even: Nanoseconds, odd: Nanoseconds) -> List<Nanoseconds> {
  List.filled_by(frames, n => if n % 2 == 0 { even } else { odd })
}

const pal = Settings { console: hz(50), display: variable(48, 144), tolerance: 5000 }

test "a PAL game's late frames move evenly on a display that starts at 48 Hz" {
  display = variable(48, each(144, 120))
  (lead, costs) = each((4 * ms, in_turn(3000, 5 * ms, 6 * ms)), (0, in_turn(3000, 3 * ms, 4 * ms)))
  report = audited_run(Settings { ..pal, display, lead }, costs)
  expect report.figures.stutters <= 4 and report.counts.dropped == 0
}

test "a PAL game on a slightly slow machine seldom stutters there" {
  settings = Settings { ..pal, display: variable(48, each(144, 120)) }
  report = audited_run(settings, steady(3000, 21 * ms))
  expect report.time_lost == 2900 * ms and report.counts.dropped == 0
  expect report.figures.stutters <= 60
}

test "a film's frame that's a microsecond late doesn't stutter" {
  settings = Settings { console: hz(24), display: variable(48, 75), tolerance: 5000, lead: 6 * ms }
  costs = List.filled_by(3000, n => Nanoseconds(if n % 100 == 50 { 6_001_000 } else { 3 * ms }))
  report = audited_run(settings, costs)
  expect report.figures.stutters == 0 and report.counts.dropped == 0
}
