import ./fixtures { fixed, hz, variable }
import ./planning { Settings }

fn frame_at(game_time: Int) -> Times { Times { started: 0, ready: 0, due: 0, game_time } }

test "a stutter is judder of over 30% of a frame, whether it's measured singly or in bulk" {
  (gap, stutters) = each((699, 1), (700, 0), (1300, 0), (1301, 1))
  display = each(fixed(1_000_000), variable(1, 1_000_000))
  plan = Settings { console: hz(1_000_000), display, tolerance: 0 }.plan()
  var singly = Meter.new(plan)
  singly.record_appearance(frame_at(0), 0)

  var in_bulk = copy singly
  singly.record_appearance(frame_at(1000), gap)
  in_bulk.record_following([0, 0], [0, Offset(gap)], [0, 1000])
  expect singly.figures().stutters == stutters and in_bulk == singly
}
