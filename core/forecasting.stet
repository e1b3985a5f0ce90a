// Follows a schedule, which takes a few comparisons for each refresh.
import ./buffers { Chain, Mix, Picture, buffer_count }
import ./measuring { Meter }
import ./rates { Nanoseconds }
import ./rulers { TickIndex }
import ./scheduling { Position, Schedule }
import ./stepping { Refresh, Start, Stepper }

internal type Forecast {
  pub readonly schedule: Schedule,
  // How far it has been followed: the next frame to start, and the frames that are on screen.
  pub readonly next: Position = 1,
  oldest: Position = 0,
  newest: Position = 0,
  pub readonly refreshes: TickIndex = 0,
}
  claim @oldest <= @newest < @next

// Whether each frame that's still to appear is finished by its debut, if it keeps to its budget.
internal spec fn Forecast.has_safe_budgets(self) -> Bool {
  every i in @newest + 1..max(@next, @schedule.end) {
    @schedule.starts[i] + @schedule.budgets[i] <= @schedule.debuts[i]
  }
}

internal fn Forecast.new(stepper: Stepper) -> Forecast {
  Forecast { schedule: Schedule.new(stepper) }
}

// Looks ahead from a stepper that's just refreshed and is on time. Returns false if it can't.
internal fn Forecast.make(edit self, stepper: Stepper) -> Bool {
  claim if result { @picture() == stepper.picture() and @has_safe_budgets() }

  if not @schedule.make(stepper) { return false }
  (@oldest, @newest, @next, @refreshes) = (0, stepper.chain.showing - 1, stepper.chain.size, 0)
  @picture() == stepper.picture()
}

internal inline fn Forecast.is_used_up(self) -> Bool { @next >= @schedule.end }

// Returns the console's next start, unless the display refreshes first.
internal inline fn Forecast.next_start(self) -> Start? {
  claim if result is some(start) { not @picture().reads(start.buffer) }

  if @schedule.starts[@next] > @schedule.beat.tick(@refreshes) or @next - @oldest >= buffer_count {
    return none
  }

  @schedule.start(@next)
}

// Returns false, and leaves the frame to the stepper, if it isn't on time.
internal inline fn Forecast.add_frame(edit self, cost: Nanoseconds) -> Bool {
  claim if @next != old @next { cost <= @schedule.budgets[old @next] }

  if cost > @schedule.budgets[@next] { return false }
  @next += 1
  true
}

internal inline fn Forecast.refresh(edit self) -> Refresh {
  proved require @has_safe_budgets()
  claim result.picture == @picture() and @picture().follows((old self).picture())
  claim if @newest != old @newest {
    @schedule.origin + @schedule.starts[@newest] + @schedule.budgets[@newest] <= result.at
  }

  at = @schedule.beat.tick(@refreshes)
  @refreshes += 1
  @oldest = @newest
  if @schedule.debuts[@newest + 1] <= at { @debut(@newest + 1) }
  Refresh { at: @schedule.origin + at, picture: @picture() }
}

inline fn Forecast.debut(edit self, position: Position) {
  require position < @next

  @newest = position
  @oldest = if @schedule.weights[position] == 0 { position } else { position - 1 }
}

// Follows the forecast for as long as these costs, of a whole run's frames, are on time. Since
// they're known beforehand, all the starts can be listed first, and then all the refreshes.
internal fn Forecast.follow(
  edit self,
  costs: [Nanoseconds],
  edit starts: List<Start>,
  edit refreshes: List<Refresh>,
) {
  ahead = costs[@schedule.first_frame..].first_items(@schedule.end)
  for position in @next..ahead.size {
    if ahead[position] > @schedule.budgets[position] { break }
    starts.push(@schedule.start(position))
    @next = position + 1
  }

  // The next frame can't start until the one that's two before it has had its debut.
  var tick = @refreshes, older = @schedule.source(@newest)
  for position in @newest + 1..@next - 1 {
    while @schedule.beat.tick(tick) < @schedule.debuts[position] {
      refreshes.push(Refresh {
        at: @schedule.origin + @schedule.beat.tick(tick),
        picture: :single(older),
      })

      tick += 1
    }

    (at, newer, weight) = (
      @schedule.origin + @schedule.debuts[position],
      @schedule.source(position),
      @schedule.weights[position],
    )
    if weight == 0 {
      refreshes.push(Refresh { at, picture: :single(newer) })
    } else {
      refreshes.push(Refresh { at, picture: :mix(Mix { older, newer, weight }) })
    }

    tick += 1
    older = newer
  }

  if tick > @refreshes { @debut(@next - 2) }
  @refreshes = tick
}

internal inline fn Forecast.picture(self) -> Picture {
  if @oldest == @newest { return :single(@schedule.source(@newest)) }
  :mix(Mix {
    older: @schedule.source(@oldest),
    newer: @schedule.source(@newest),
    weight: @schedule.weights[@newest],
  })
}

// Brings the chain that this was made from up to date.
internal fn Forecast.update_chain(self, edit chain: Chain) {
  var shown = 0, was_alone = chain.was_oldest_alone()
  if @oldest > 0 {
    shown = Int(was_alone) + @schedule.count_alone(1, @oldest)
    was_alone = @oldest == @newest or @schedule.is_ever_alone(@oldest)
  }

  chain.skip(shown, @oldest - shown)
  for position in @oldest..@next { chain.add(@schedule.times(position)) }
  if was_alone { chain.show(0, 0) }
  if @oldest != @newest { chain.show(0, @schedule.weights[@newest]) }
}

// Records the frames that have appeared, from a position on.
internal fn Forecast.measure(self, from: Position, edit meter: Meter) {
  if from > @newest { return }
  meter.record_appearance(@schedule.times(from), @schedule.origin + @schedule.appearances[from])

  to = @newest + 1
  meter.record_following(
    @schedule.starts[from..to],
    @schedule.appearances[from..to],
    @schedule.game_times[from..to],
  )
}
