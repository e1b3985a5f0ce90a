// The rules that are proved of a whole run, as they look from outside. They only speak of the
// starts that `draw` was given, the costs that it returned, and the refreshes that came out.
//
// Those on plans and pixels are claims in planning.stet, playing.stet and pixels.stet. README.md
// lists the rules that are only tested, which aren't here.
import ./buffers { Counts, Picture, Source }
import ./planning { Plan, Settings }
import ./rates { Nanoseconds }
import ./stepping { Refresh, Start }

// What a run is held to.
pub spec data Terms { settings: Settings, plan: Plan }

pub spec fn Terms.period(self) -> Int { @plan.frames.shortest_period() }

pub spec fn Terms.lead(self) -> Int {
  if @settings.lead is some(lead) { lead } else { @period() }
}

// When a frame is due on screen, if no time has been lost.
pub spec fn Terms.due(self, frame: Int) -> Int { @lead() + @plan.frames.tick_time(frame) }

// The latest that a frame is started, if none has been slow. A mix can hold it up by a period.
pub spec fn Terms.deadline(self, frame: Int) -> Int {
  @due(frame) + if @plan.method is :blend { @period() } else { 0 }
}

// How long a picture is meant to stay up, at most.
pub spec fn Terms.turn(self) -> Int {
  max(@plan.frames.longest_period(), @plan.refreshes.longest_period())
}

// 30% of a frame, rounded down. It's of the exact period if the display waits for frames.
pub spec fn Terms.longest_overstay(self) -> Int {
  (if @plan.waits_for_frames { @plan.frames.tick_time(30) } else { 30 * @period() }) / 100
}

pub spec fn Terms.is_freeze(self, time_on_screen: Int) -> Bool {
  time_on_screen - @turn() > @longest_overstay()
}

// Whether no frame takes longer than the planned frame period.
pub spec fn Terms.is_kept_up_with(self, costs: [Nanoseconds]) -> Bool {
  every cost in costs { cost <= @period() }
}

// The rules about starts and refreshes. Those about misses, counts and freezes come further down.
pub spec fn are_kept(
  terms: Terms,
  starts: [Start],
  costs: [Nanoseconds],
  refreshes: [Refresh],
) -> Bool {
  opaque

  makes_frames_in_turn(starts, costs)
    and shows_finished_frames(starts, costs, refreshes)
    and never_writes_to_screen(starts, refreshes)
    and shows_frames_in_order(refreshes)
    and never_gets_ahead(terms, starts, refreshes)
    and keeps_head_starts(terms, starts, costs)
    and keeps_pace(terms, starts, costs)
    and keeps_display_limits(terms, refreshes)
}

// Frames are numbered from 0, and each is finished before the next one is started.
pub spec fn makes_frames_in_turn(starts: [Start], costs: [Nanoseconds]) -> Bool {
  starts.size == costs.size
    and (every n in 0..starts.size { starts[n].frame == n })
    and every n in 1..starts.size { starts[n - 1].at + costs[n - 1] <= starts[n].at }
}

// Each frame on screen was made in the buffer that's read, and has had all the time that it needed.
pub spec fn shows_finished_frames(
  starts: [Start],
  costs: [Nanoseconds],
  refreshes: [Refresh],
) -> Bool {
  every refresh in refreshes {
    is_finished(refresh.picture.oldest(), refresh.at, starts, costs)
      and is_finished(refresh.picture.newest(), refresh.at, starts, costs)
  }
}

internal spec fn is_finished(
  shown: Source?,
  at: Int,
  starts: [Start],
  costs: [Nanoseconds],
) -> Bool {
  source = shown else return true
  0 <= source.frame < min(starts.size, costs.size)
    and starts[source.frame].buffer == source.buffer
    and starts[source.frame].at + costs[source.frame] <= at
}

// No later frame is started in a picture's buffers until the next refresh has replaced it.
pub spec fn never_writes_to_screen(starts: [Start], refreshes: [Refresh]) -> Bool {
  every i in 0..refreshes.size {
    every start in starts {
      if overwrites(start, refreshes[i].picture) {
        i + 1 < refreshes.size and refreshes[i + 1].at <= start.at
      }
    }
  }
}

spec fn overwrites(start: Start, picture: Picture) -> Bool {
  (picture.oldest() is some(older) and older.buffer == start.buffer and older.frame < start.frame)
    or (picture.newest() is some(newer)
      and newer.buffer == start.buffer
      and newer.frame < start.frame)
}

// Nothing in a picture is older than anything in the one before it.
pub spec fn shows_frames_in_order(refreshes: [Refresh]) -> Bool {
  every i in 0..refreshes.size {
    refreshes[i].picture.follows(if i == 0 { :blank } else { refreshes[i - 1].picture })
  }
}

// No frame is started or seen sooner than it would be at the planned speed.
pub spec fn never_gets_ahead(terms: Terms, starts: [Start], refreshes: [Refresh]) -> Bool {
  (every start in starts { terms.due(start.frame) - terms.lead() <= start.at })
    and every refresh in refreshes { is_due(terms, refresh.picture, refresh.at) }
}

internal spec fn is_due(terms: Terms, picture: Picture, at: Int) -> Bool {
  if picture.newest() is some(source) { terms.due(source.frame) <= at }
}

// No frame is started sooner than its head start calls for, and only earlier costs decide that.
pub spec fn keeps_head_starts(terms: Terms, starts: [Start], costs: [Nanoseconds]) -> Bool {
  every n in 0..min(starts.size, costs.size) {
    terms.due(n) - head_start_after(terms, costs[..n]) <= starts[n].at
  }
}

// If the machine keeps up, then so does the game, however long it runs.
pub spec fn keeps_pace(terms: Terms, starts: [Start], costs: [Nanoseconds]) -> Bool {
  if terms.is_kept_up_with(costs) {
    every start in starts { start.at <= terms.deadline(start.frame) }
  }
}

// The first refresh is at the lead, and each gap is one that the display allows.
pub spec fn keeps_display_limits(terms: Terms, refreshes: [Refresh]) -> Bool {
  display = terms.settings.display
  (if refreshes.first() is some(first) { first.at == terms.lead() })
    and every i in 1..refreshes.size {
      display.shortest_gap() <= refreshes[i].at - refreshes[i - 1].at <= display.longest_gap()
    }
}

// The head start of the frame that follows those with these costs.
pub spec fn head_start_after(terms: Terms, costs: [Nanoseconds]) -> Int {
  opaque

  claim if terms.settings.margin is none { result == terms.lead() }

  stretch_after(terms, costs).head_start(terms, costs)
}

pub spec fn count_misses(terms: Terms, costs: [Nanoseconds]) -> Int {
  claim if terms.settings.margin is none { result == 0 }

  cost = costs.last() else return 0
  earlier = costs[..costs.size - 1]
  count_misses(terms, earlier) + Int(terms.is_miss(cost, head_start_after(terms, earlier)))
}

spec fn Terms.is_miss(self, cost: Int, head_start: Int) -> Bool {
  head_start < @lead() and cost > head_start
}

// A stretch begins at frame `first`, and the one before it began at `previous`.
internal spec data Stretch { previous: Int, first: Int, length: Int, has_miss: Bool = false }

// The stretch of the frame that follows those with these costs.
internal spec fn stretch_after(terms: Terms, costs: [Nanoseconds]) -> Stretch {
  claim 0 <= result.previous <= result.first <= costs.size

  set_length: Int = terms.settings.stretch
  cost = costs.last() else return Stretch { previous: 0, first: 0, length: set_length }
  earlier = costs[..costs.size - 1]
  stretch = stretch_after(terms, earlier)
  has_miss = stretch.has_miss or terms.is_miss(cost, stretch.head_start(terms, earlier))
  if costs.size != stretch.first + stretch.length { return Stretch { ..stretch, has_miss } }

  length = if has_miss { min(2 * stretch.length, 16 * set_length) } else { stretch.length }
  Stretch { previous: stretch.first, first: costs.size, length }
}

spec fn Stretch.head_start(self, terms: Terms, costs: [Nanoseconds]) -> Int {
  margin = terms.settings.margin else return terms.lead()
  if @first == 0 {
    terms.lead()
  } else {
    min(margin + longest_cost(costs, from: @previous), terms.lead())
  }
}

// It's 0 if there are no frames from that one on.
internal spec fn longest_cost(costs: [Nanoseconds], from: Int) -> Int {
  last = costs.size - 1
  if last < max(from, 0) { 0 } else { max(longest_cost(costs[..last], from), costs[last]) }
}

// Each frame that was started is in one count, and the refreshes say which.
pub spec fn counts_each_frame(counts: Counts, starts: [Start], refreshes: [Refresh]) -> Bool {
  (alone, seen) = (count_alone(starts.size, refreshes), count_seen(starts.size, refreshes))
  counts.made == starts.size
    and counts.shown == alone
    and counts.blended == seen - alone
    and counts.dropped + counts.waiting == starts.size - seen
}

internal spec fn count_alone(frames: Int, refreshes: [Refresh]) -> Int {
  range_list(0, frames).count(frame => was_alone(frame, refreshes))
}

internal spec fn count_seen(frames: Int, refreshes: [Refresh]) -> Int {
  range_list(0, frames).count(frame => was_seen(frame, refreshes))
}

internal spec fn was_alone(frame: Int, refreshes: [Refresh]) -> Bool {
  any refresh in refreshes { refresh.picture is :single(source) and source.frame == frame }
}

internal spec fn was_seen(frame: Int, refreshes: [Refresh]) -> Bool {
  any refresh in refreshes { refresh.picture.has(frame) }
}

// How many pictures stayed up more than 30% of a frame beyond their turn, and were then replaced.
pub spec fn count_freezes(terms: Terms, refreshes: [Refresh]) -> Int {
  if refreshes.size < 2 { return 0 }
  (earlier, last) = (refreshes[..refreshes.size - 1], refreshes[refreshes.size - 1])
  picture = earlier[earlier.size - 1].picture
  is_replaced = picture is not :blank and picture != last.picture
  count_freezes(terms, earlier) + Int(is_replaced and terms.is_freeze(last.at - up_since(earlier)))
}

// When the last of these pictures came up.
internal spec fn up_since(refreshes: [Refresh]) -> Int {
  last = refreshes.last() else return 0
  earlier = refreshes[..refreshes.size - 1]
  if earlier.last()?.picture == last.picture { up_since(earlier) } else { last.at }
}
