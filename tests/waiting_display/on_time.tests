// While frames are on time, a display that waits keeps to its beat.
import pacer { Display, Settings }
import random
import /core/fixtures { game_boy, hz, nes, variable }
import ../helpers/audit { tick_time }
import ../helpers/drawn { up_to, waiting_settings, with_lead }
import ../helpers/runs { audited_run, frame_period, lead_of, ms, sequence, steady, times_in_ms }
import ../helpers/setups { fifty_on_40_to_100 }

test "the display follows the console's exact rate, even at the edge of its range" {
  console = each(nes, game_boy)
  (display, refreshes_per_frame) = each(
    (variable(48, 144), 1),
    (Display { slowest: console, fastest: hz(100) }, 1),
    (Display { slowest: console, fastest: hz(144) }, 2),
    (Display { slowest: hz(48), fastest: console }, 1),
  )

  report =
    audited_run(Settings { console, display, tolerance: 0, lead: 9 * ms }, steady(900, 8 * ms))
  expect report.refreshes.size == 899 * refreshes_per_frame + 1
  for n, refresh in report.refreshes {
    expect refresh.at == 9 * ms + tick_time(report.plan.refreshes, n)
    expect refresh.picture.newest()?.frame == n / refreshes_per_frame
  }
}

test "a console below the display's range has its frames repeated evenly" {
  report = audited_run(Settings { ..fifty_on_40_to_100, console: hz(25) }, steady(3, 5 * ms))
  expect sequence(report) == "0 0 1 1 2"
  expect times_in_ms(report) == [40.0, 60.0, 80.0, 100.0, 120.0]
}

test "the display stays on its beat while every frame is on time" {
  var rng = random.new(each(0..100))
  usual = waiting_settings(edit rng)
  settings = with_lead(edit rng, usual, leads: [0, 100, 400])
  lead = lead_of(settings)
  costs = List.filled_by(250, _ => up_to(edit rng, min(lead, frame_period(settings))))
  report = audited_run(settings, costs)
  for n, refresh in report.refreshes {
    expect refresh.at == lead + tick_time(report.plan.refreshes, n)
  }
}
