// Keeps track of which frame is in each of the three buffers, which are on screen, and what became
// of every frame. It doesn't decide when anything happens.
import ./ledgers { Ledger }

pub const buffer_count = 3

pub type BufferIndex = Int where 0 <= it < buffer_count

// A frame, numbered from 0, and the buffer that holds it.
pub data Source { frame: Int, buffer: BufferIndex }

// What the display shows. It reads both of a mix's buffers, and `weight` is the newer frame's share
// in 256ths. It's blank until the first frame arrives.
pub type Picture = blank | single(Source) | mix(Mix)

pub data Mix { older: Source, newer: Source, weight: u8 }

pub fn Picture.oldest(self) -> Source? {
  match self {
    :blank => none
    :single(source) => source
    :mix(mix) => mix.older
  }
}

pub fn Picture.newest(self) -> Source? {
  match self {
    :blank => none
    :single(source) => source
    :mix(mix) => mix.newer
  }
}

pub fn Picture.reads(self, buffer: BufferIndex) -> Bool {
  match self {
    :blank => false
    :single(source) => source.buffer == buffer
    :mix(mix) => mix.older.buffer == buffer or mix.newer.buffer == buffer
  }
}

internal spec fn Picture.has(self, frame: Int) -> Bool {
  self is not :blank and (frame == @oldest_frame() or frame == @newest_frame())
}

// These are -1 for a blank picture.
internal spec fn Picture.oldest_frame(self) -> Int { @oldest()?.frame else -1 }
internal spec fn Picture.newest_frame(self) -> Int { @newest()?.frame else -1 }

// Whether nothing in this picture is older than anything in the one before it.
internal spec fn Picture.follows(self, before: Picture) -> Bool {
  (if self is :mix(mix) { mix.older.frame < mix.newer.frame })
    and if before.newest() is some(seen) { @oldest() is some(next) and seen.frame <= next.frame }
}

// `shown` frames had the screen to themselves at least once, `blended` ones only appeared in mixes,
// and `dropped` ones never appeared. `waiting` ones are in a buffer and haven't had their turn.
pub data Counts { made: Int, shown: Int, blended: Int, dropped: Int, waiting: Int }

// When a frame was started, when it's finished, and when it's meant to reach the screen.
// `game_time` is how much time has passed in the game.
internal data Times { started: Int, ready: Int, due: Int, game_time: Int }

// How long after it was due a frame is finished, or 0 if it isn't late.
internal fn Times.lateness(self) -> Int { max(@ready - @due, 0) }

// When a frame is both finished and faded in.
internal spec fn Times.arrival(self, fade: Int) -> Int { max(@ready, @due + fade) }

internal data Slot { source: Source, times: Times, was_alone: Bool }

// The first `size` slots hold frames, oldest first, and the first `showing` of those are on screen.
// The other slots only name the buffers that are free.
internal type Chain {
  pub readonly slots: [Slot; buffer_count],
  pub readonly size: Int = 0,
  pub readonly showing: Int = 0,
  weight: u8 = 0,
  pub readonly made: Int = 0,
  // These count the frames that have left their buffers.
  pub readonly shown: Int = 0,
  pub readonly blended: Int = 0,
  dropped: Int = 0,
} where 0 <= showing <= size <= buffer_count and showing <= 2
  claim are_distinct(@slots)
  claim are_in_order(@slots, @size, @made)
  claim @shown + @blended + @dropped + @size == @made
  claim if @showing == 2 { @weight > 0 }

spec fn are_distinct(slots: [Slot; buffer_count]) -> Bool {
  (a, b, c) = (slots[0].source.buffer, slots[1].source.buffer, slots[2].source.buffer)
  a != b and b != c and a != c
}

spec fn are_in_order(slots: [Slot; buffer_count], size: Int, made: Int) -> Bool {
  (a, b, c) = (slots[0].source.frame, slots[1].source.frame, slots[2].source.frame)
  (size < 1 or a < made) and (size < 2 or a < b < made) and (size < 3 or b < c < made)
}

internal fn Chain.new() -> Chain {
  Chain { slots: [unused_slot(0), unused_slot(1), unused_slot(2)] }
}

fn unused_slot(buffer: BufferIndex) -> Slot {
  times = Times { started: 0, ready: 0, due: 0, game_time: 0 }
  Slot { source: Source { frame: 0, buffer }, times, was_alone: false }
}

internal fn Chain.picture(self) -> Picture {
  match @showing {
    0 => :blank
    1 => :single(@slots[0].source)
    else => :mix(Mix { older: @slots[0].source, newer: @slots[1].source, weight: @weight })
  }
}

internal fn Chain.times(self, position: Int) -> Times {
  require 0 <= position < @size

  @slots[position].times
}

// The buffers of the frames that it holds, and then the free ones, in the order that they'll be
// used.
internal fn Chain.buffers(self) -> [BufferIndex; buffer_count] {
  [@slots[0].source.buffer, @slots[1].source.buffer, @slots[2].source.buffer]
}

// Whether a frame has been dropped since the oldest one that it holds.
internal fn Chain.has_gap(self) -> Bool { @slots[0].source.frame != @made - @size }

internal fn Chain.was_oldest_alone(self) -> Bool { @slots[0].was_alone }

internal spec fn Chain.is_showing_finished_frames(self, at: Int) -> Bool {
  every position in 0..@showing { @slots[position].times.ready <= at }
}

// Whether its frames are really in the buffers that it says, and are finished when it says.
internal spec fn Chain.matches(self, ledger: Ledger) -> Bool {
  @made == ledger.made
    and @picture() == ledger.picture
    and (if @showing == 1 { @slots[0].was_alone })
    and every position in 0..@size {
      Slot { source, times, .. } = @slots[position]
      ledger.holds(source.frame, source.buffer, times.ready)
        and ledger.terms.due(source.frame) <= times.due
        and (ledger.has_slow_frame or ledger.terms.due(source.frame) == times.due)
    }
}

// Whether each frame is in the right count.
internal spec fn Chain.counts_like(self, ledger: Ledger) -> Bool {
  @has_counted(ledger.alone, ledger.seen) and every position in @size..buffer_count {
    not ledger.is_waiting(@slots[position].source.buffer)
  }
}

internal spec fn Chain.has_counted(self, alone: Int, seen: Int) -> Bool {
  alone == @shown + Int(@showing > 0 and @slots[0].was_alone)
    and seen == @shown + @blended + @showing
    and every position in min(@showing, 1)..@size { not @slots[position].was_alone }
}

// Whether it still has the latest frame, and that's the last to be finished, at this time.
internal spec fn Chain.ends_at(self, finished: Int) -> Bool {
  if @size == 0 { return @made == 0 }
  Slot { source, times, .. } = @slots[@size - 1]
  source.frame == @made - 1
    and times.started <= times.ready == finished
    and every position in 0..@size { @slots[position].times.ready <= finished }
}

// The number and the buffer that the next frame will have.
internal fn Chain.next_source(self) -> Source {
  require @size < buffer_count
  claim not @picture().reads(result.buffer)

  Source { frame: @made, buffer: @slots[@size].source.buffer }
}

// Puts the next frame behind the others that are waiting.
internal fn Chain.add(edit self, times: Times) {
  require @size < buffer_count
  claim @picture() == (old self).picture() and @made == old @made + 1

  @slots[@size] = Slot { source: @next_source(), times, was_alone: false }
  @size += 1
  @made += 1
}

internal fn Chain.drop_oldest_waiting(edit self) {
  require @showing < @size
  claim @picture() == (old self).picture()

  @release(@showing)
}

// Shows the frame at a position, mixed with the next one unless `weight` is 0, and frees the
// buffers of all older frames.
internal fn Chain.show(edit self, position: Int, weight: u8) {
  require 0 <= position and @showing - 1 <= position
  require position + Int(weight > 0) < @size
  claim @picture().follows((old self).picture())

  if position >= 1 { @release(0) }
  if position == 2 { @release(0) }
  @showing = if weight > 0 { 2 } else { 1 }
  @weight = weight
  if weight == 0 { @slots[0].was_alone = true }
}

// Empties the chain, as if a number of frames, from its oldest on, had each been on screen in turn
// and left. Any later ones are forgotten, and have to be added again.
internal fn Chain.skip(edit self, shown: Size, blended: Size) {
  claim @size == 0 and @made == old @made - old @size + shown + blended
  claim @shown == old @shown + shown and @blended == old @blended + blended
  claim every i in 0..buffer_count {
    @slots[i] == (old @slots)[(i + shown + blended) % buffer_count]
  }

  @made += shown + blended - @size
  @shown += shown
  @blended += blended
  @showing = 0
  @size = 0
  for _ in 0..(shown + blended) % buffer_count {
    @slots.swap(0, 1)
    @slots.swap(1, 2)
  }
}

// Frees a frame's buffer, and counts what became of the frame.
fn Chain.release(edit self, position: Int) {
  require 0 <= position < @size

  if position >= @showing {
    @dropped += 1
  } else {
    if @slots[position].was_alone { @shown += 1 } else { @blended += 1 }
    @showing -= 1
  }

  if position == 0 { @slots.swap(0, 1) }
  if position <= 1 { @slots.swap(1, 2) }
  @size -= 1
}

// A frame that's on screen is counted by what has happened to it so far.
internal fn Chain.counts(self) -> Counts {
  claim result.made == @made and result.waiting == @size - @showing
  claim result.shown + result.blended + result.dropped + result.waiting == result.made

  alone = @slots[..@showing].count(slot => slot.was_alone)
  Counts {
    made: @made,
    shown: @shown + alone,
    blended: @blended + @showing - alone,
    dropped: @dropped,
    waiting: @size - @showing,
  }
}
