// A display that waits for late frames has to settle afterward.
import pacer { Nanoseconds, Rate, Settings }
import /core/fixtures { hz, variable }
import ./runs { audited_run, ms, steady }

const thirty = Settings { console: hz(30), display: variable(40, 60), tolerance: 5000, lead: 0 }

test "frames that are all equally late move evenly" {
  settings = each(
    thirty,
    Settings { ..thirty, lead: 4 * ms },
    Settings { ..thirty, console: Rate { count: 30_000, seconds: 1001 } },
    Settings { ..thirty, display: variable(48, 75) },
  )

  report = audited_run(settings, steady(1800, 23 * ms))
  expect report.figures.stutters <= 4
  expect report.counts.dropped == 0 and report.figures.worst_delay <= 42 * ms
}

test "frames that are about equally late move evenly" {
  costs = List.filled_by(1800, n => Nanoseconds((22 + n % 3) * ms))
  report = audited_run(thirty, costs)
  expect report.figures.stutters <= 4
  expect report.counts.dropped == 0
}

test "late frames move evenly below the display's top rate too" {
  settings = Settings { ..thirty, console: hz(25), display: variable(48, 75) }
  report = audited_run(settings, steady(600, ms))
  expect report.figures.stutters <= 4
  expect report.counts.dropped == 0 and report.figures.worst_delay <= 20 * ms
}
