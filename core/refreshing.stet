// Decides when the display refreshes.
import ./planning { Display, Plan }
import ./rates { Nanoseconds, Ticker }

// Its planned refreshes are its beat. A fixed display never leaves the beat. A variable one leaves
// it to wait for a late frame, and then gets back to it as fast as its limits allow.
internal type Refresher {
  pub readonly beat: Ticker,
  waits_for_frames: Bool,
  shortest_gap: Nanoseconds,
  longest_gap: Nanoseconds,
  // The next refresh has to be between these times.
  pub readonly earliest: Int,
  pub readonly latest: Int,
}

internal fn Refresher.new(display: Display, plan: Plan, first_refresh: Int) -> Refresher {
  Refresher {
    beat: Ticker.new(plan.refreshes, first_refresh),
    waits_for_frames: plan.waits_for_frames,
    // Rounding outward lets a beat at the very edge of the range be followed exactly.
    shortest_gap: display.fastest.period_rounded_down(),
    longest_gap: display.slowest.pace().period_rounded_up(),
    earliest: first_refresh,
    latest: first_refresh,
  }
}

internal fn Refresher.period(self) -> Int { @beat.period }

// When to refresh next, given when the next frame is due and when it's ready. That's none if it
// hasn't been started. Waiting until a frame is ready needs no foresight, so a real display could
// do the same.
internal fn Refresher.next_time(self, now: Int, due: Int, ready: Int?) -> Int {
  wanted = if due <= @beat.at { max(due, ready else @latest) } else { @beat.at }
  max(wanted, now).clamp(@earliest, @latest)
}

internal fn Refresher.can_keep_beat(self) -> Bool { @earliest <= @beat.at <= @latest }

// Records a number of refreshes that were all on the beat, and returns the time of the last.
internal fn Refresher.record_beats(edit self, count: Int) -> Int {
  require count >= 1

  @beat.skip(count - 1)
  at = @beat.at
  @record_refresh(at)
  at
}

internal fn Refresher.record_refresh(edit self, at: Int) {
  while @beat.at <= at { @beat.tick() }
  if @waits_for_frames {
    @earliest = at + @shortest_gap
    @latest = at + @longest_gap
  } else {
    @earliest = @beat.at
    @latest = @beat.at
  }
}
