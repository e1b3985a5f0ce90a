// Draws settings and costs for a display that waits for frames.
import pacer { Display, Nanoseconds, Pacer, Settings }
import random { Rng }
import /core/fixtures { with_period }
import ./audit { Timetable }
import ./runs { frame_period }

// Draws a waiting display and a lead, and has the test run both with and without a margin.
pub fn any_waiting_settings(edit rng: Rng, leads: [Int] = [0, 50, 100, 400]) -> Settings {
  usual = waiting_settings(edit rng)
  settings = with_lead(edit rng, usual, leads)
  if each(false, true) { with_margin(edit rng, settings) } else { settings }
}

// Draws settings whose display waits for frames. It favors narrow ranges, and beats at their edges.
// Periods are in thirds of a nanosecond, and the short ones make ties and rounding matter.
pub fn waiting_settings(edit rng: Rng) -> Settings {
  shortest = one_of(edit rng, [3000, 20_000_000, 50_000_000]) + rng.below(30)
  per_mille = one_of(edit rng, [1, 10, 11, 250, 500, 1 + rng.below(3000)])
  range = (shortest * per_mille).ceil_div(1000)
  slack = one_of(edit rng, [0, rng.below(shortest / 200), rng.below(range), range])
  refreshes_per_frame = one_of(edit rng, [1, 1, 2, 2, 3, 1 + rng.below(6)])
  settings = Settings {
    console: with_period((shortest + min(slack, range)) * refreshes_per_frame, over: 3),
    display: Display {
      slowest: with_period(shortest + range, over: 3),
      fastest: with_period(shortest, over: 3),
    },
    tolerance: 0,
    max_catch_up: one_of(edit rng, [0, 1, 4]),
  }

  expect settings.plan().waits_for_frames
  settings
}

pub fn one_of(edit rng: Rng, choices: [Int]) -> Int { choices[rng.below(choices.size)] }

// Draws a time, and favors the longest.
pub fn up_to(edit rng: Rng, longest: Int) -> Nanoseconds {
  Nanoseconds(if rng.below(5) == 0 { longest } else { rng.below(longest + 1) })
}

// Draws a lead of up to one of `leads`, which are percentages of a frame.
pub fn with_lead(edit rng: Rng, settings: Settings, leads: [Int]) -> Settings {
  longest = frame_period(settings) * one_of(edit rng, leads) / 100
  Settings { ..settings, lead: up_to(edit rng, longest) }
}

pub fn with_margin(edit rng: Rng, settings: Settings) -> Settings {
  margin = up_to(edit rng, one_of(edit rng, [0, frame_period(settings) / 10]))
  Settings { ..settings, margin, stretch: one_of(edit rng, [1, 2, 20]) }
}

// Draws how late a slightly late frame is, and favors the least and the most.
pub fn slightly_late(edit rng: Rng, most: Int) -> Int {
  one_of(edit rng, [min(1, most), rng.below(most + 1), most])
}

// The costs that make each frame this late, or early if it's negative, as near as its start allows.
pub fn costs_for(settings: Settings, latenesses: [Int]) -> List<Nanoseconds> {
  var pacer = Pacer.new(settings), timetable = Timetable.new(settings, pacer.plan)
  var costs = List<Nanoseconds>()
  while costs.size < latenesses.size {
    _ = pacer.next_refresh(start => {
      lateness = try latenesses.get(start.frame)
      cost = Nanoseconds(max(timetable.next_due(start.at) + lateness - start.at, 0))
      timetable.record_frame(start.at, cost)
      costs.push(cost)
      cost
    })
  }

  costs
}
