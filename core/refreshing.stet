// Decides when the display refreshes.
import ./ledgers { Ledger }
import ./planning { Display, Plan }
import ./rates { Nanoseconds, Ticker }

// Its planned refreshes are its beat. A fixed display never leaves the beat. A variable one leaves
// it to wait for a late frame, and then gets back to it as fast as its limits allow.
internal type Refresher {
  pub readonly beat: Ticker,
  waits_for_frames: Bool,
  shortest_gap: Nanoseconds,
  longest_gap: Nanoseconds,
  // The next refresh has to be between these times.
  pub readonly earliest: Int,
  pub readonly latest: Int,
}
  claim 0 < @shortest_gap <= @beat.period and @beat.exact.pace.longest_period() <= @longest_gap
  claim if @waits_for_frames { @earliest <= @latest } else { @earliest == @beat.at == @latest }

// Whether it has the display's limits, and any time that it could choose next keeps to them.
internal spec fn Refresher.matches(self, ledger: Ledger) -> Bool {
  display = ledger.terms.settings.display
  @shortest_gap == display.shortest_gap()
    and @longest_gap == display.longest_gap()
    and ledger.may_refresh_at(@earliest)
    and ledger.may_refresh_at(@latest)
    and @waits_for_frames == ledger.terms.plan.waits_for_frames
    and @beat.exact.pace == ledger.terms.plan.refreshes
    and if ledger.has_refreshed { @keeps_gap_after(ledger.refreshed_at) }
}

// Whether its next refresh is sure to be a gap that it allows after this time.
spec fn Refresher.keeps_gap_after(self, at: Int) -> Bool {
  at + @shortest_gap <= @earliest
    and @latest <= at + @longest_gap
    and (@waits_for_frames or @beat.period <= @beat.at - at <= @beat.exact.pace.longest_period())
}

internal fn Refresher.new(display: Display, plan: Plan, first_refresh: Int) -> Refresher {
  proved require display.allows(plan.refreshes)

  Refresher {
    beat: Ticker.new(plan.refreshes, first_refresh),
    waits_for_frames: plan.waits_for_frames,
    // Rounding outward lets a beat at the very edge of the range be followed exactly.
    shortest_gap: display.fastest.period_rounded_down(),
    longest_gap: display.slowest.pace().period_rounded_up(),
    earliest: first_refresh,
    latest: first_refresh,
  }
}

internal fn Refresher.period(self) -> Int { @beat.period }

// When to refresh next, given when the next frame is due and when it's ready. That's none if it
// hasn't been started. Waiting until a frame is ready needs no foresight, so a real display could
// do the same.
internal fn Refresher.next_time(self, now: Int, due: Int, ready: Int?) -> Int {
  wanted = if due <= @beat.at { max(due, ready else @latest) } else { @beat.at }
  max(wanted, now).clamp(@earliest, @latest)
}

internal fn Refresher.can_keep_beat(self) -> Bool { @earliest <= @beat.at <= @latest }

// Records a number of refreshes that were all on the beat, and returns the time of the last.
internal fn Refresher.record_beats(edit self, count: Int) -> Int {
  require count >= 1
  claim result == (old @beat).exact.time(count - 1)
    and @beat.exact == (old @beat).exact.after(count)
  claim @can_keep_beat() and @keeps_gap_after(result)

  @beat.skip(count - 1)
  at = @beat.at
  (@earliest, @latest) = (at, at)
  @record_refresh(at)
  at
}

internal fn Refresher.record_refresh(edit self, at: Int) {
  claim if old @earliest <= at <= old @latest { @keeps_gap_after(at) }
  claim at < @beat.at and @beat.exact.pace == (old @beat).exact.pace
  claim if at == old @beat.at {
    @beat.exact == (old @beat).exact.after(1) and @can_keep_beat()
  }

  // One tick is enough, unless the display has waited past a whole beat.
  if @beat.at <= at { @beat.tick() }
  if @beat.at <= at { @beat.skip_to(at + 1) }

  if @waits_for_frames {
    @earliest = at + @shortest_gap
    @latest = at + @longest_gap
  } else {
    @earliest = @beat.at
    @latest = @beat.at
  }
}
