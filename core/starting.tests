import ./fixtures { fixed, hz }
import ./planning { StretchLength }

// The head start of each frame and of the next, and the misses, with a lead of 20.
fn chosen(margin: Nanoseconds?, stretch: StretchLength, costs: [Nanoseconds]) -> (List<Int>, Int) {
  settings = Settings { console: hz(50), display: fixed(50), tolerance: 0, margin, stretch }
  var starter = Starter.new(settings, 20)
  var head_starts: List<Int> = [starter.head_start]
  for cost in costs {
    starter.record_cost(cost)
    head_starts.push(starter.head_start)
  }

  (head_starts, starter.misses)
}

test "with no margin, every frame gets the lead" {
  expect chosen(none, 1, [3, 3, 50]) == ([20, 20, 20, 20], 0)
}

test "a cost counts for the rest of its stretch, and for all of the next" {
  expect chosen(1, 2, [5, 3, 2, 2, 3, 1, 1, 1]) == ([20, 20, 6, 6, 3, 4, 4, 4, 2], 0)
}

test "a frame only misses if it takes more than its head start" {
  expect chosen(0, 1, [3, 3]) == ([20, 3, 3], 0)
  expect chosen(0, 1, [3, 4]) == ([20, 3, 4], 1)
}

test "a frame that has the whole lead can't miss" {
  expect chosen(1, 1, [50, 19, 50, 18, 50]) == ([20, 20, 20, 20, 19, 20], 1)
}

test "a stretch with two misses only doubles the next, and the length then stays" {
  expect chosen(0, 2, [1, 1, 5, 6, 2, 2, 2, 2, 1, 1, 1, 1])
    == ([20, 20, 1, 5, 6, 6, 6, 6, 2, 2, 2, 2, 1], 2)
}
