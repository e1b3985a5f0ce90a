// The rules in NOTES.md, as they look from outside. They only speak of the starts that `draw` was
// given, the costs that it returned, and the refreshes that came out.
import ./buffers { Picture, Source }
import ./rates { Nanoseconds }
import ./stepping { Refresh, Start }

// Frames are numbered from 0, and each is finished before the next one is started.
pub spec fn makes_frames_in_turn(starts: [Start], costs: [Nanoseconds]) -> Bool {
  starts.size == costs.size
    and (every n in 0..starts.size { starts[n].frame == n })
    and every n in 1..starts.size { starts[n - 1].at + costs[n - 1] <= starts[n].at }
}

// Each frame on screen was made in the buffer that's read, and has had all the time that it needed.
pub spec fn shows_finished_frames(
  starts: [Start],
  costs: [Nanoseconds],
  refreshes: [Refresh],
) -> Bool {
  every refresh in refreshes {
    is_finished(refresh.picture.oldest(), refresh.at, starts, costs)
      and is_finished(refresh.picture.newest(), refresh.at, starts, costs)
  }
}

internal spec fn is_finished(
  shown: Source?,
  at: Int,
  starts: [Start],
  costs: [Nanoseconds],
) -> Bool {
  source = shown else return true
  0 <= source.frame < min(starts.size, costs.size)
    and starts[source.frame].buffer == source.buffer
    and starts[source.frame].at + costs[source.frame] <= at
}

// No later frame is started in a picture's buffers until the next refresh has replaced it.
pub spec fn never_writes_to_screen(starts: [Start], refreshes: [Refresh]) -> Bool {
  every i in 0..refreshes.size {
    every start in starts {
      if overwrites(start, refreshes[i].picture) {
        i + 1 < refreshes.size and refreshes[i + 1].at <= start.at
      }
    }
  }
}

spec fn overwrites(start: Start, picture: Picture) -> Bool {
  (picture.oldest() is some(older) and older.buffer == start.buffer and older.frame < start.frame)
    or (picture.newest() is some(newer)
      and newer.buffer == start.buffer
      and newer.frame < start.frame)
}

// Nothing in a picture is older than anything in the one before it.
pub spec fn shows_frames_in_order(refreshes: [Refresh]) -> Bool {
  every i in 0..refreshes.size {
    refreshes[i].picture.follows(if i == 0 { :blank } else { refreshes[i - 1].picture })
  }
}
