// Follows a schedule, which takes a few comparisons for each refresh.
import ./buffers { Chain, Counts, Mix, Picture, buffer_count }
import ./history { History }
import ./measuring { Meter }
import ./progress { Progress, loan_is_harmless, refresh_is_allowed }
import ./progress { chain_is_restored, start_is_allowed, starts_from_stepper }
import ./rates { Nanoseconds }
import ./replaying { Listing, Replay }
import ./rulers { TickIndex }
import ./scheduling { Position, Schedule }
import ./stepping { Refresh, Start, Stepper }

internal type Forecast {
  pub readonly schedule: Schedule,
  // How far it has been followed: the next frame to start, and the frames that are on screen.
  pub readonly next: Position = 1,
  oldest: Position = 0,
  newest: Position = 0,
  pub readonly refreshes: TickIndex = 0,
  pub readonly history: ProofOnly<History>,
}

// Whether it has kept the rules so far, and its state is true to what it has done.
internal spec fn Forecast.is_sound(self) -> Bool {
  @history.is_lawful() and @progress().explains(@schedule, @history.ledger)
}

internal spec fn Forecast.progress(self) -> Progress {
  Progress { next: @next, oldest: @oldest, newest: @newest, refreshes: @refreshes }
}

internal spec fn Forecast.is_start_next(self) -> Bool { @progress().is_start_next(@schedule) }

// Whether this start is the next event.
internal spec fn Forecast.awaits(self, start: Start) -> Bool {
  @is_start_next() and @schedule.starts_with(@next, start)
}

internal fn Forecast.new(stepper: Stepper) -> Forecast {
  Forecast { schedule: Schedule.new(stepper), history: stepper.history }
}

// Looks ahead from a stepper that's just refreshed and is on time. Returns false if it can't.
internal fn Forecast.make(edit self, stepper: Stepper) -> Bool {
  proved require stepper.is_sound() and stepper.is_foreseeable() and stepper.has_just_refreshed()
  claim if result {
    @is_sound() and @history == stepper.history and identical(@schedule.stepper, stepper)
  }

  if not @schedule.make(stepper) { return false }
  (@oldest, @newest, @next, @refreshes) = (0, stepper.chain.showing - 1, stepper.chain.size, 0)
  @history = stepper.history
  proof starts_from_stepper(@schedule, @progress())
  true
}

internal inline fn Forecast.is_used_up(self) -> Bool { @next >= @schedule.end }

// Returns the console's next start, unless the display refreshes first.
internal inline fn Forecast.next_start(edit self) -> Start? {
  proved require @is_sound()
  claim @is_sound()
  claim if result is some(start) {
    @awaits(start)
      and @history == (old @history).with_loan(start.buffer)
      and not @history.ledger.picture.reads(start.buffer)
  } else {
    not @is_start_next() and @history == old @history
  }

  if @schedule.starts[@next] > @schedule.beat.tick(@refreshes) or @next - @oldest >= buffer_count {
    return none
  }

  proof loan_is_harmless(@schedule, @progress(), @history.ledger)
  @history = proof_only(@history.with_loan(@schedule.buffer(@next)))
  @schedule.start(@next)
}

// Returns false, and leaves the frame to the stepper, if it isn't on time.
internal inline fn Forecast.add_frame(edit self, start: Start, cost: Nanoseconds) -> Bool {
  proved require @is_sound() and @awaits(start) and not @is_used_up()
  claim if result {
    @is_sound() and @history == (old @history).with_frame(start, cost)
  } else {
    identical(self, old self)
  }

  if cost > @schedule.budgets[@next] { return false }
  proof start_is_allowed(@schedule, @progress(), @history.ledger, start, cost)
  @history = proof_only(@history.with_frame(start, cost))
  @next += 1
  true
}

internal inline fn Forecast.refresh(edit self) -> Refresh {
  proved require @is_sound() and not @is_start_next()
  claim (old @history).ledger.may_refresh(result)
  claim @is_sound() and @history == (old @history).with_refresh(result)

  at = @schedule.beat.tick(@refreshes)
  @refreshes += 1
  @oldest = @newest
  if @schedule.debuts[@newest + 1] <= at { @debut(@newest + 1) }

  refresh = Refresh { at: @schedule.origin + at, picture: @picture() }
  proof refresh_is_allowed(@schedule, (old self).progress(), @history.ledger, refresh)
  @history = proof_only(@history.with_refresh(refresh))
  refresh
}

inline fn Forecast.debut(edit self, position: Position) {
  @newest = position
  @oldest = if @schedule.weights[position] == 0 { position } else { position - 1 }
}

// Follows the forecast for as long as these costs, of a whole run's frames, are on time. Since
// they're known beforehand, all the starts can be listed first, and then all the refreshes.
internal fn Forecast.follow(
  edit self,
  costs: [Nanoseconds],
  edit starts: List<Start>,
  edit refreshes: List<Refresh>,
) {
  proved require @is_sound() and @history.is_listed_in(starts, costs, refreshes)
  claim @is_sound() and @history.is_listed_in(starts, costs, refreshes)

  end = @list_starts(costs, edit starts)
  @list_refreshes(end, proof_only(Listing { schedule: @schedule, starts, costs }), edit refreshes)
}

// Returns the position of the first frame that it left out.
inline fn Forecast.list_starts(self, costs: [Nanoseconds], edit starts: List<Start>) -> Position {
  proved require @next <= @schedule.end
    and starts.size == @schedule.first_frame + @next <= costs.size
  claim starts.size == @schedule.first_frame + result and (old starts).is_prefix_of(starts)
  claim Listing { schedule: @schedule, starts, costs }.is_on_time(@next)

  ahead = costs[@schedule.first_frame..].first_items(@schedule.end)
  var position = @next
  while position < ahead.size and ahead[position] <= @schedule.budgets[position] {
    // Each frame that's been listed keeps to its budget.
    invariant Listing { schedule: @schedule, starts, costs }.is_on_time(@next)

    starts.push(@schedule.start(position))
    position += 1
  }

  position
}

// Lists the refreshes that are sure to come before the start of the frame at `end`.
inline fn Forecast.list_refreshes(
  edit self,
  end: Position,
  listing: ProofOnly<Listing>,
  edit refreshes: List<Refresh>,
) {
  proved require identical(listing.schedule, @schedule) and listing.end() == end
  proved require Replay { progress: @progress(), history: @history }.is_sound(listing)
  proved require refreshes == @history.refreshes
  claim @is_sound() and @history.is_listed_in(listing.starts, listing.costs, refreshes)

  spec var replay = Replay { progress: @progress(), history: @history }

  // That frame can't start until the one that's two before it has had its debut.
  var tick = @refreshes, older = @schedule.source(@newest)
  for position in @newest + 1..end - 1 {
    invariant replay.is_sound(listing) and replay.history.refreshes == refreshes
    invariant replay.progress.refreshes == tick and replay.progress.newest == position - 1
    invariant @schedule.has_source(position - 1, older)
    invariant if position == @newest + 1 {
      tick == @refreshes and replay.progress.oldest == @oldest
    } else {
      tick > @refreshes
        and replay.progress.oldest == position - 1 - Int(@schedule.weights[position - 1] > 0)
    }

    while @schedule.beat.tick(tick) < @schedule.debuts[position] {
      invariant replay.is_sound(listing) and replay.history.refreshes == refreshes
      invariant replay.progress.refreshes == tick >= @refreshes
        and replay.progress.newest == position - 1

      repeat = Refresh { at: @schedule.origin + @schedule.beat.tick(tick), picture: :single(older) }
      refreshes.push(repeat)
      spec replay = replay.with_refresh(listing, repeat)
      tick += 1
    }

    at = @schedule.origin + @schedule.debuts[position]
    (newer, weight) = (@schedule.source(position), @schedule.weights[position])
    if weight == 0 {
      refreshes.push(Refresh { at, picture: :single(newer) })
    } else {
      refreshes.push(Refresh { at, picture: :mix(Mix { older, newer, weight }) })
    }

    spec replay = replay.with_refresh(listing, refreshes[refreshes.size - 1])
    tick += 1
    older = newer
  }

  if tick > @refreshes { @debut(end - 2) }
  (@next, @refreshes) = (end, tick)
  spec replay = replay.with_starts(listing)
  @history = proof_only(replay.history)
  prove @progress() == replay.progress
}

internal inline fn Forecast.picture(self) -> Picture {
  if @oldest == @newest { return :single(@schedule.source(@newest)) }
  :mix(Mix {
    older: @schedule.source(@oldest),
    newer: @schedule.source(@newest),
    weight: @schedule.weights[@newest],
  })
}

// Brings the chain that this was made from up to date.
internal fn Forecast.update_chain(self, edit chain: Chain) {
  proved require @is_sound() and chain == @schedule.stepper.chain
  claim @progress().fills(@schedule, chain)
  claim chain.has_counted(@history.ledger.alone, @history.ledger.seen)

  var shown = 0, was_alone = chain.was_oldest_alone()
  if @oldest > 0 {
    shown = Int(was_alone) + @schedule.count_alone(1, @oldest)
    was_alone = @oldest == @newest or @schedule.is_ever_alone(@oldest)
  }

  prove shown + Int(was_alone) == @schedule.alone_before(@newest) + Int(@oldest == @newest)
  chain.skip(shown, @oldest - shown)
  @refill(edit chain, was_alone)
}

// Puts the frames that are in buffers into an empty chain, and shows the picture.
inline fn Forecast.refill(self, edit chain: Chain, was_oldest_alone: Bool) {
  spec seen = old chain.shown + old chain.blended

  proved require @progress().is_within(@schedule) and @schedule.fills(chain, @oldest, @oldest)
  proved require if @oldest == @newest { was_oldest_alone } else { @schedule.weights[@newest] > 0 }
  claim @progress().fills(@schedule, chain)
  claim chain.has_counted(old chain.shown + Int(was_oldest_alone), seen + @newest - @oldest + 1)

  for position in @oldest..@next {
    invariant chain.showing == 0 and @schedule.fills(chain, @oldest, position)
    invariant chain.has_counted(old chain.shown, old chain.shown + old chain.blended)

    chain.add(@schedule.times(position))
  }

  if was_oldest_alone { chain.show(0, 0) }
  if @oldest != @newest { chain.show(0, @schedule.weights[@newest]) }
}

// The counts so far, given the chain that this was made from.
internal fn Forecast.counts(self, original: Chain) -> Counts {
  proved require @is_sound() and original == @schedule.stepper.chain
  claim @history.ledger.has_counts(result)
  claim result.shown + result.blended + result.dropped + result.waiting == result.made

  var chain = copy original
  @update_chain(edit chain)
  proof chain_is_restored(@schedule, @progress(), @history.ledger, chain)
  chain.counts()
}

// Records the frames that have appeared since the one at `from`, which is the meter's latest.
internal fn Forecast.measure(self, from: Position, edit meter: Meter) {
  proved require @is_sound() and from == @schedule.stepper.chain.showing - 1
  proved require meter == @schedule.stepper.meter
  claim meter.matches(@history.ledger)

  proof unfold @progress().explains(@schedule, @history.ledger)
  if from == @newest { return }
  to = @newest + 1
  meter.record_following(
    @schedule.starts[from..to],
    @schedule.appearances[from..to],
    @schedule.game_times[from..to],
  )
}
