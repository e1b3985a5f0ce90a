// A report lists a schedule's starts before its refreshes. A replay, which is for proofs alone,
// adds them to a history in an order that it allows: each start as soon as its buffer is free.
import ./buffers { buffer_count }
import ./history { History }
import ./progress { Progress, debut_is_on_beat, refresh_is_allowed, start_is_allowed }
import ./rates { Nanoseconds }
import ./scheduling { Schedule }
import ./stepping { Refresh, Start }

// All of a run's costs, and the starts that have been listed.
internal spec data Listing { schedule: Schedule, starts: List<Start>, costs: List<Nanoseconds> }

internal spec data Replay { progress: Progress, history: History }

// The position of the first frame that isn't listed.
internal spec fn Listing.end(self) -> Int { @starts.size - @schedule.first_frame }

// Whether its starts from a position on are the schedule's, and their frames keep to their budgets.
internal spec fn Listing.is_on_time(self, from: Int) -> Bool {
  first = @schedule.first_frame
  0 <= from <= @end() <= @schedule.end
    and first + from >= 0
    and @starts.size <= @costs.size
    and every n in first + from..@starts.size {
      @schedule.starts_with(n - first, @starts[n]) and @costs[n] <= @schedule.budgets[n - first]
    }
}

internal spec fn Replay.is_sound(self, listing: Listing) -> Bool {
  opaque

  claim if result {
    @progress.is_within(listing.schedule)
      and @progress.next <= listing.end() <= listing.schedule.end
  }

  @history.is_lawful()
    and @progress.explains(listing.schedule, @history.ledger)
    and listing.is_on_time(@progress.next)
    and @history.starts.is_prefix_of(listing.starts)
    and @history.costs.is_prefix_of(listing.costs)
}

// Adds all the listed starts that have a buffer. There are two at most.
internal spec fn Replay.with_starts(self, listing: Listing) -> Replay {
  opaque

  require @is_sound(listing)
  claim result.is_sound(listing) and result.history.refreshes == @history.refreshes
  claim result.progress
    == Progress { ..@progress, next: min(@progress.oldest + buffer_count, listing.end()) }

  @with_next_start(listing).with_next_start(listing)
}

spec fn Replay.with_next_start(self, listing: Listing) -> Replay {
  opaque

  spec can_start = @progress.has_free_buffer() and @progress.next < listing.end()

  require @is_sound(listing)

  claim result.is_sound(listing) and result.history.refreshes == @history.refreshes
  claim result.progress == if can_start { @progress.after_start() } else { @progress }

  if not @progress.has_free_buffer() or @progress.next == listing.end() { return self }
  unfold @is_sound(listing)
  (start, cost) = (listing.starts[@history.starts.size], listing.costs[@history.starts.size])
  start_is_allowed(listing.schedule, @progress, @history.ledger, start, cost)
  Replay { progress: @progress.after_start(), history: @history.with_frame(start, cost) }
}

// Adds a refresh that's no later than the next debut, after the starts that come before it.
internal spec fn Replay.with_refresh(self, listing: Listing, refresh: Refresh) -> Replay {
  opaque

  spec schedule = listing.schedule
  spec after = @progress.after_refresh(schedule)

  require @is_sound(listing) and @progress.newest + buffer_count <= listing.end()
  require after.shows(schedule, refresh.picture)
  require refresh.at - schedule.origin
    == min(schedule.beat.exact.time(@progress.refreshes), schedule.debuts[@progress.newest + 1])

  claim result.is_sound(listing) and result.history.refreshes == @history.refreshes + [refresh]
  claim result.progress == Progress { ..after, next: result.progress.next }

  started = @with_starts(listing)
  unfold started.is_sound(listing)
  Replay { progress, history } = started
  debut_is_on_beat(listing.schedule, progress, history.ledger)
  refresh_is_allowed(listing.schedule, progress, history.ledger, refresh)
  Replay {
    progress: progress.after_refresh(listing.schedule),
    history: history.with_refresh(refresh),
  }
}
