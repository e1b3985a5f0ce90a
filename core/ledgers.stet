// Sums up what a pacer has done, for proofs alone, and says which start or refresh may come next.
// It knows nothing of how they're chosen.
import ./buffers { BufferIndex, Counts, Picture, Source, buffer_count }
import ./rules { Terms, is_due }
import ./stepping { Refresh, Start }

internal spec data Drawing { frame: Int, finished: Int }

internal spec data Ledger {
  terms: Terms,
  made: Int = 0,
  // The frame that's in each buffer. Lending a buffer spoils that, even if no frame comes of it.
  held: [Drawing?; buffer_count] = [none, none, none],
  console_free: Int = 0,
  has_slow_frame: Bool = false,
  picture: Picture = :blank,
  has_refreshed: Bool = false,
  refreshed_at: Int = 0,
  // How many frames have been on screen, and how many of those have had it to themselves.
  seen: Int = 0,
  alone: Int = 0,
  // When the picture came up, and how many before it stayed up too long.
  up_since: Int = 0,
  freezes: Int = 0,
}

internal spec fn Ledger.may_start(self, start: Start) -> Bool {
  start.frame == @made
    and not @picture.reads(start.buffer)
    and max(@console_free, @refreshed_at) <= start.at
    and @terms.due(start.frame) - @terms.lead() <= start.at
    and @is_in_time(start.at)
}

// Whether the next frame could start this late.
internal spec fn Ledger.is_in_time(self, at: Int) -> Bool {
  @has_slow_frame or at <= @terms.deadline(@made)
}

// Whether the frames on screen were due, and a mix is of one that had only just become so.
internal spec fn Ledger.has_timely_picture(self) -> Bool {
  is_due(@terms, @picture, @refreshed_at)
    and (@picture is :blank or (@has_refreshed and @up_since <= @refreshed_at))
    and if @picture is :mix(mix) {
      @up_since == @refreshed_at
        and @terms.plan.method is :blend
        and (@has_slow_frame or @refreshed_at < @terms.deadline(mix.newer.frame))
    }
}

// The newest frame on screen counts as having appeared by this time.
internal spec fn Ledger.appeared_by(self) -> Int {
  @up_since + if @picture is :mix(_) { @terms.plan.refreshes.shortest_period() } else { 0 }
}

internal spec fn Ledger.may_refresh(self, refresh: Refresh) -> Bool {
  @may_show(refresh.picture.oldest(), refresh.at)
    and @may_show(refresh.picture.newest(), refresh.at)
    and refresh.picture.follows(@picture)
    and @refreshed_at <= refresh.at
    and @may_refresh_at(refresh.at)
    and is_due(@terms, refresh.picture, refresh.at)
}

internal spec fn Ledger.may_refresh_at(self, at: Int) -> Bool {
  if not @has_refreshed { return at == @terms.lead() }
  display = @terms.settings.display
  display.shortest_gap() <= at - @refreshed_at <= display.longest_gap()
}

internal spec fn Ledger.may_show(self, shown: Source?, at: Int) -> Bool {
  if shown is some(source) { @holds(source.frame, source.buffer, at) }
}

// Whether a frame is still in a buffer, and is finished by some time.
internal spec fn Ledger.holds(self, frame: Int, buffer: BufferIndex, at: Int) -> Bool {
  @held[buffer] is some(drawing) and drawing.frame == frame and drawing.finished <= at
}

// Whether a buffer has a frame that could still be shown for the first time.
internal spec fn Ledger.is_waiting(self, buffer: BufferIndex) -> Bool {
  @held[buffer] is some(drawing) and drawing.frame > @picture.newest_frame()
}

internal spec fn Ledger.waiting(self) -> Int {
  Int(@is_waiting(0)) + Int(@is_waiting(1)) + Int(@is_waiting(2))
}

internal spec fn Ledger.has_counts(self, counts: Counts) -> Bool {
  counts.made == @made
    and counts.shown == @alone
    and counts.blended == @seen - @alone
    and counts.waiting == @waiting()
}

// `draw` is about to be lent this buffer.
internal spec fn Ledger.with_loan(self, buffer: BufferIndex) -> Ledger {
  var held = @held
  held[buffer] = none
  Ledger { ..self, held }
}

// `draw` was given this start, and returned this cost.
internal spec fn Ledger.with_frame(self, start: Start, cost: Int) -> Ledger {
  var held = @held
  held[start.buffer] = Drawing { frame: start.frame, finished: start.at + cost }
  Ledger {
    ..self,
    made: @made + 1,
    held,
    console_free: start.at + cost,
    has_slow_frame: @has_slow_frame or cost > @terms.period(),
  }
}

internal spec fn Ledger.with_refresh(self, refresh: Refresh) -> Ledger {
  Refresh { at, picture } = refresh
  has_new_frame = picture.newest_frame() > @picture.newest_frame()
  has_two_new_frames = picture is :mix(_) and picture.oldest_frame() > @picture.newest_frame()
  is_newly_alone = picture is :single(_) and (has_new_frame or @picture is :mix(_))
  ends_freeze = @picture is not :blank and picture != @picture and @terms.is_freeze(at - @up_since)
  Ledger {
    ..self,
    picture,
    has_refreshed: true,
    refreshed_at: at,
    seen: @seen + Int(has_new_frame) + Int(has_two_new_frames),
    alone: @alone + Int(is_newly_alone),
    up_since: if @has_refreshed and picture == @picture { @up_since } else { at },
    freezes: @freezes + Int(ends_freeze),
  }
}
