// Why it's safe to follow a schedule, for proofs alone. Each start or refresh that's read from one
// is a step that the ledger allows.
import ./buffers { Chain, Picture, buffer_count }
import ./ledgers { Ledger }
import ./measuring { count_gaps }
import ./rates { reaches_moment, ticks_are_a_period_apart, ticks_are_in_order }
import ./scheduling { Position, Schedule, horizon }
import ./stepping { Refresh, Start }

// The next frame to start, the frames that are on screen, and how many beats have passed.
internal spec data Progress { next: Int, oldest: Int, newest: Int, refreshes: Int }

// Whether a ledger is what comes of following a schedule this far.
internal spec fn Progress.explains(self, schedule: Schedule, ledger: Ledger) -> Bool {
  opaque

  claim if result { ledger.terms == schedule.terms() }
  claim if result {
    ledger.has_slow_frame == schedule.stepper.history.ledger.has_slow_frame
  }

  claim if result {
    @is_within(schedule) and schedule.is_sound() and schedule.stepper.is_sound()
  }

  claim if result {
    ledger.made == schedule.first_frame + @next and @shows(schedule, ledger.picture)
  }

  if not (@is_within(schedule) and schedule.is_sound() and schedule.stepper.is_sound()) {
    return false
  }

  ledger.terms == schedule.terms()
    and ledger.has_refreshed
    and ledger.has_timely_picture()
    and ledger.has_slow_frame == schedule.stepper.history.ledger.has_slow_frame
    and @has_frames(schedule, ledger)
    and @has_counts(schedule, ledger)
    and @has_stutters(schedule, ledger)
    and @is_at(schedule, ledger.refreshed_at - schedule.origin)
}

internal spec fn Progress.is_within(self, schedule: Schedule) -> Bool {
  chain = schedule.stepper.chain
  0 <= @oldest <= @newest <= @oldest + 1
    and 0 <= chain.showing - 1 <= @newest < @next <= @oldest + buffer_count
    and chain.size <= @next <= schedule.end
    and @refreshes >= 0
}

spec fn Progress.has_frames(self, schedule: Schedule, ledger: Ledger) -> Bool {
  require @is_within(schedule)

  ledger.made == schedule.first_frame + @next
    and @shows(schedule, ledger.picture)
    and ledger.console_free <= schedule.origin + schedule.finish(@next - 1)
    and schedule.starts[@next - 1] <= schedule.finish(@next - 1) <= schedule.starts[@next]
    and (every i in @oldest..@next { schedule.finish(i) <= schedule.finish(@next - 1) })
    and every i in @oldest..@next {
      ledger.holds(
        schedule.first_frame + i,
        schedule.buffer(i),
        schedule.origin + schedule.finish(i),
      )
    }
}

spec fn Progress.has_counts(self, schedule: Schedule, ledger: Ledger) -> Bool {
  chain = schedule.stepper.chain
  ledger.seen == chain.shown + chain.blended + @newest + 1
    and ledger.alone == chain.shown + schedule.alone_before(@newest) + Int(@oldest == @newest)
    and every i in @next..@oldest + buffer_count { not ledger.is_waiting(schedule.buffer(i)) }
}

// Whether the meter will find a stutter for each freeze, once it's told of these frames.
spec fn Progress.has_stutters(self, schedule: Schedule, ledger: Ledger) -> Bool {
  require @is_within(schedule)

  meter = schedule.stepper.meter
  appearances = schedule.appearances[schedule.stepper.chain.showing - 1..@newest + 1]
  schedule.origin + schedule.appearances[@newest] <= ledger.appeared_by()
    and ledger.freezes <= meter.stutters + count_gaps(appearances, meter.longest_gap())
}

// Whether this is as far as the schedule has got, just after a refresh at `now`.
spec fn Progress.is_at(self, schedule: Schedule, now: Int) -> Bool {
  require @is_within(schedule)

  beat = schedule.beat.exact
  now == (if @refreshes == 0 { schedule.takeovers[0] } else { beat.time(@refreshes - 1) })
    and now < beat.time(@refreshes)
    and max(schedule.finish(@oldest), schedule.finish(@newest)) <= now
    and (if @has_free_buffer() { now <= schedule.starts[@next] })
    and (if @newest + 1 < schedule.end { @refreshes <= schedule.debut_beat(@newest + 1) })
    and schedule.takeovers[@oldest] <= now
    and (if @newest > 0 { schedule.takeovers[@newest - 1] <= now })
    and if @oldest != @newest {
      schedule.takeovers[@newest] == beat.time(@refreshes) and schedule.weights[@newest] > 0
    }
}

internal spec fn Progress.shows(self, schedule: Schedule, picture: Picture) -> Bool {
  match picture {
    :blank => false
    :single(source) => @oldest == @newest and schedule.has_source(@newest, source)
    :mix(mix) => 0 <= @oldest < @newest < horizon
      and schedule.has_source(@oldest, mix.older)
      and schedule.has_source(@newest, mix.newer)
      and mix.weight == schedule.weights[@newest]
  }
}

internal spec fn Progress.fills(self, schedule: Schedule, chain: Chain) -> Bool {
  schedule.fills(chain, @oldest, @next)
    and @shows(schedule, chain.picture())
    and if chain.showing == 1 { chain.was_oldest_alone() }
}

internal spec fn Progress.has_free_buffer(self) -> Bool { @next - @oldest < buffer_count }

// Whether the next frame starts before the next refresh.
internal spec fn Progress.is_start_next(self, schedule: Schedule) -> Bool {
  0 <= @next < horizon
    and @has_free_buffer()
    and schedule.starts[@next] <= schedule.beat.exact.time(@refreshes)
}

internal spec fn Progress.after_start(self) -> Progress { Progress { ..self, next: @next + 1 } }

internal spec fn Progress.after_refresh(self, schedule: Schedule) -> Progress {
  (coming, refreshes) = (@newest + 1, @refreshes + 1)
  if 0 <= coming < horizon and schedule.debuts[coming] <= schedule.beat.exact.time(@refreshes) {
    oldest = if schedule.weights[coming] == 0 { coming } else { @newest }
    return Progress { next: @next, oldest, newest: coming, refreshes }
  }

  Progress { ..self, oldest: @newest, refreshes }
}

internal proof fn starts_from_stepper(schedule: Schedule, progress: Progress) {
  spec chain = schedule.stepper.chain

  require schedule.is_sound() and schedule.stepper.is_sound()
  require progress
    == Progress { next: chain.size, oldest: 0, newest: chain.showing - 1, refreshes: 0 }

  claim progress.explains(schedule, schedule.stepper.history.ledger)

  reads_row(schedule, chain.size)
  unfold progress.explains(schedule, schedule.stepper.history.ledger)
}

internal proof fn start_is_allowed(
  schedule: Schedule,
  progress: Progress,
  ledger: Ledger,
  start: Start,
  cost: Int,
) {
  require progress.explains(schedule, ledger)
    and progress.has_free_buffer()
    and progress.next < schedule.end
  require schedule.starts_with(progress.next, start)
    and 0 <= cost <= schedule.budgets[progress.next]
  claim ledger.may_start(start)
  claim progress.after_start().explains(schedule, ledger.with_frame(start, cost))

  unfold progress.explains(schedule, ledger)
  reads_row(schedule, progress.next)
  dues_keep_timetable(schedule, progress.next)
  start_is_in_time(schedule, progress.next)
  unfold progress.after_start().explains(schedule, ledger.with_frame(start, cost))
}

internal proof fn loan_is_harmless(schedule: Schedule, progress: Progress, ledger: Ledger) {
  spec buffer = schedule.buffer(progress.next)

  require progress.explains(schedule, ledger) and progress.has_free_buffer()

  claim not ledger.picture.reads(buffer) and progress.explains(schedule, ledger.with_loan(buffer))
}

internal proof fn refresh_is_allowed(
  schedule: Schedule,
  progress: Progress,
  ledger: Ledger,
  refresh: Refresh,
) {
  spec after = progress.after_refresh(schedule)

  require progress.explains(schedule, ledger) and not progress.is_start_next(schedule)
  require refresh.at == schedule.origin + schedule.beat.exact.time(progress.refreshes)
  require after.shows(schedule, refresh.picture)

  claim ledger.may_refresh(refresh)
  claim after.explains(schedule, ledger.with_refresh(refresh))

  unfold progress.explains(schedule, ledger)
  debut_is_on_beat(schedule, progress, ledger)
  reads_row(schedule, progress.next)
  reads_row(schedule, progress.newest + 1)
  debuts_take_turns(schedule, progress.newest + 1)

  // Importers prove this again without our saved proofs, so it goes in parts. First the counts.
  prove after.has_counts(schedule, ledger.with_refresh(refresh))
  ticks_are_a_period_apart(schedule.beat.exact.pace, schedule.beat.exact.ticks + progress.refreshes)
  ticks_are_a_period_apart(
    schedule.beat.exact.pace,
    schedule.beat.exact.ticks + progress.refreshes - 1,
  )
  dues_keep_timetable(schedule, progress.newest + 1)
  unfold schedule.stepper.is_sound()

  // Then the stutters, which leaves the times.
  prove after.has_stutters(schedule, ledger.with_refresh(refresh))
  unfold after.explains(schedule, ledger.with_refresh(refresh))
}

// No debut is passed over, or comes before its frame has been started.
internal proof fn debut_is_on_beat(schedule: Schedule, progress: Progress, ledger: Ledger) {
  spec coming = progress.newest + 1
  spec at = schedule.beat.exact.time(progress.refreshes)

  require progress.explains(schedule, ledger) and not progress.is_start_next(schedule)

  claim if schedule.debuts[coming] <= at {
    coming < progress.next
      and schedule.debut_beat(coming) == progress.refreshes
      and schedule.debuts[coming] == at
  } else {
    schedule.debut_beat(coming) > progress.refreshes
  }

  unfold progress.explains(schedule, ledger)
  beat = schedule.beat.exact
  reads_row(schedule, coming)
  ticks_are_in_order(beat.pace, beat.ticks, beat.ticks + progress.refreshes)
  reaches_moment(beat, schedule.onset(coming), progress.refreshes)
  ticks_are_in_order(
    beat.pace,
    beat.ticks + schedule.debut_beat(coming),
    beat.ticks + progress.refreshes,
  )
}

proof fn debuts_take_turns(schedule: Schedule, i: Int) {
  require schedule.is_sound()
  claim if schedule.stepper.chain.showing <= i and i + 1 < schedule.end {
    schedule.debut_beat(i) < schedule.debut_beat(i + 1)
  }

  beat = schedule.beat.exact
  reads_row(schedule, i)
  reads_row(schedule, i + 1)
  ticks_are_in_order(
    beat.pace,
    beat.ticks + schedule.debut_beat(i + 1),
    beat.ticks + schedule.debut_beat(i),
  )
}

internal proof fn chain_is_restored(
  schedule: Schedule,
  progress: Progress,
  ledger: Ledger,
  chain: Chain,
) {
  require progress.explains(schedule, ledger) and progress.fills(schedule, chain)
  require chain.has_counted(ledger.alone, ledger.seen)
  claim chain.matches(ledger) and chain.counts_like(ledger)

  dues_keep_timetable(schedule, progress.oldest)
}

// The wait for a buffer ends when the frame that's two before takes over. That's before the next
// one could be seen, or else one refresh after a mix.
internal proof fn start_is_in_time(schedule: Schedule, i: Position) {
  require schedule.is_sound() and schedule.stepper.is_sound()
  require schedule.stepper.chain.size <= i <= schedule.end
  claim schedule.stepper.history.ledger.has_slow_frame
    or schedule.origin + schedule.starts[i] <= schedule.terms().deadline(schedule.first_frame + i)

  (beat, due) = (schedule.beat.exact, schedule.due.exact)
  unfold schedule.stepper.is_sound()
  reads_row(schedule, i)
  reads_row(schedule, i - 2)
  debuts_take_turns(schedule, i - 2)
  reaches_moment(beat, schedule.onset(i - 1), schedule.debut_beat(i - 2))
  ticks_are_a_period_apart(beat.pace, beat.ticks + schedule.debut_beat(i - 2))
  ticks_are_a_period_apart(due.pace, due.ticks + i - 2)
  ticks_are_a_period_apart(due.pace, due.ticks + i - 1)
}

proof fn dues_keep_timetable(schedule: Schedule, i: Int) {
  require schedule.is_sound() and schedule.stepper.is_sound()
  claim schedule.terms().due(schedule.first_frame + i)
    <= schedule.origin + schedule.due.exact.time(i)
}

// What a sound schedule says of one frame.
internal proof fn reads_row(schedule: Schedule, i: Int) {
  spec chain = schedule.stepper.chain

  require schedule.is_sound()

  claim if chain.showing <= i < horizon {
    schedule.has_debut(i) and schedule.onset(i) <= schedule.debuts[i]
  }

  claim if chain.size <= i < horizon { schedule.has_start(i) }
  claim if chain.size <= i < schedule.end { schedule.has_budget(i) }
  claim if 2 <= i < schedule.end { schedule.debuts[i - 1] < schedule.debuts[i] }

  reaches_moment(schedule.beat.exact, schedule.onset(i), schedule.debut_beat(i))
}
