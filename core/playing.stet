// A pacer that owns the three buffers' pixels.
import ../pixels { blend, blend_pixel }
import ./buffers { BufferIndex, Picture, buffer_count }
import ./history { History }
import ./pacing { Pacer }
import ./planning { Settings }
import ./rates { Nanoseconds }
import ./rules { Terms }
import ./stepping { Refresh, Start }

// The caller is only lent the buffer that the pacer chose, so it can't write to one that's on
// screen.
pub type Player {
  pub readonly pacer: Pacer,
  buffers: [List<u32>; buffer_count],
  // The color that each buffer is to be filled with before it's next lent.
  pending_wipes: [u32?; buffer_count] = [none; buffer_count],
  // The pixels that `draw` left in each frame's buffer.
  pub readonly frames: ProofOnly<List<List<u32>>> = proof_only([]),
}
  claim @frames.size == @pacer.history().starts.size
  claim every buffer, held in @pacer.history().ledger.held {
    if held is some(drawing) {
      @frames.get(drawing.frame) is some(pixels) and pixels == @buffers[buffer]
    }
  }

pub fn Player.new(settings: Settings, pixel_count: Size) -> Player {
  claim result.pacer.history() == History.new(Terms { settings, plan: settings.plan() })

  blank = List.filled(pixel_count, u32(0))
  Player { pacer: Pacer.new(settings), buffers: [blank, blank, blank] }
}

pub fn Player.pixel_count(self) -> Size { @buffers[0].size }

// Fills each buffer with `color`, once, just before it's next lent to `draw`. Until then it may be
// on screen or waiting for its turn, so frames that are already made still appear as they were
// drawn.
pub fn Player.wipe(edit self, color: u32) {
  // Nothing that was drawn is left to be lent.
  claim every buffer in 0..buffer_count {
    every pixel in @to_lend(buffer) { pixel == color }
  }

  // The pacing and the frames are left alone.
  claim identical(self, Player { ..old self, pending_wipes: @pending_wipes })
  claim never allocates

  @pending_wipes.fill(color)
}

// The pixels that `draw` will find in a buffer, when it's next lent.
spec fn Player.to_lend(self, buffer: BufferIndex) -> List<u32> {
  if @pending_wipes[buffer] is some(color) {
    List.filled(@buffers[buffer].size, color)
  } else {
    @buffers[buffer]
  }
}

// Like Pacer.next_refresh, and also writes the refresh's picture to `screen`, with zeros for a
// blank one. `draw` is given a frame's number and a buffer, which still holds some earlier frame,
// unless there's been a wipe since it was last lent.
pub fn Player.next_refresh<E>(
  edit self,
  edit screen: [u32],
  draw: fn(Int, edit [u32]) -> Nanoseconds? fails E,
) -> Refresh? fails E {
  require screen.size == @pixel_count()

  // A buffer that's on screen is never written.
  claim every buffer in 0..buffer_count {
    if (old @pacer).picture().reads(buffer) { @buffers[buffer] == (old @buffers)[buffer] }
  }

  // Whatever `draw` goes on to do, it finds any wipe in the buffer's first loan. Until then, the
  // wipe waits.
  claim before lend(_, buffer, pixels, _) {
    pixels == (old self).to_lend(buffer) or lend(_, buffer, _, _) called
  }

  claim every buffer in 0..buffer_count {
    @to_lend(buffer) == (old self).to_lend(buffer) or lend(_, buffer, _, _) called
  }

  // The screen gets the frames that the refresh names, just as `draw` left them.
  claim if succeeds and result is some(refresh) { shows(screen, refresh.picture, @frames) }
  claim (old @frames).is_prefix_of(@frames)
  claim @pacer.history().extends((old @pacer).history(), if succeeds { result } else { none })

  while @pacer.next_start() is some(start) {
    invariant @pacer.history().extends((old @pacer).history(), none)
    invariant every buffer in 0..buffer_count {
      @to_lend(buffer) == (old self).to_lend(buffer) or lend(_, buffer, _, _) called
    }

    @make_frame(start, draw)
  }

  refresh = try @pacer.refresh()
  match refresh.picture {
    :blank => screen.fill(0)
    :single(source) => screen.copy_from(@buffers[source.buffer])
    :mix(mix) =>
      blend(@buffers[mix.older.buffer], @buffers[mix.newer.buffer], mix.weight, edit screen)
  }

  refresh
}

inline fn Player.make_frame<E>(
  edit self,
  start: Start,
  draw: fn(Int, edit [u32]) -> Nanoseconds? fails E,
) fails E {
  proved require @pacer.awaits(start) and @pacer.history().ledger.held[start.buffer] is none

  // Only the buffer that the pacer chose is lent.
  claim every other in 0..buffer_count {
    other == start.buffer or @buffers[other] == (old @buffers)[other]
  }

  // That uses up its wipe, even if `draw` fails, and no other buffer's.
  claim every buffer, wipe in @pending_wipes {
    wipe == if buffer == start.buffer { none } else { (old @pending_wipes)[buffer] }
  }

  claim @pacer.history().extends((old @pacer).history(), none)
    and (old @frames).is_prefix_of(@frames)

  // The frame is what `draw` makes of that buffer, after any wipe, and of the frame's number.
  claim if succeeds {
    drawn_on(start.frame, (old self).to_lend(start.buffer), draw) returns (pixels, drawn)
      and @pacer.history() == (old @pacer).history().with_drawing(start, drawn)
      and if drawn is not none { @frames == old @frames + [pixels] }
  }

  if @pending_wipes[start.buffer] is some(color) {
    @buffers[start.buffer].fill(color)
    @pending_wipes[start.buffer] = none
  }

  drawn = lend(start.frame, start.buffer, edit @buffers[start.buffer], draw)
  @pacer.record_drawing(start, drawn)
  if drawn is not none { @frames = proof_only(@frames + [@buffers[start.buffer]]) }
}

// A claim can't name a closure's calls, so they all go through here, with the buffer's number.
inline fn lend<E>(
  frame: Int,
  _buffer: BufferIndex,
  edit pixels: [u32],
  draw: fn(Int, edit [u32]) -> Nanoseconds? fails E,
) -> Nanoseconds? fails E {
  draw(frame, edit pixels)
}

// A claim can't make a call that edits, so this makes it on a copy.
fn drawn_on<E>(
  frame: Int,
  take pixels: List<u32>,
  draw: fn(Int, edit [u32]) -> Nanoseconds? fails E,
) -> (List<u32>, Nanoseconds?) fails E {
  drawn = draw(frame, edit pixels)
  (pixels, drawn)
}

spec fn shows(screen: [u32], picture: Picture, frames: [List<u32>]) -> Bool {
  match picture {
    :blank => every pixel in screen { pixel == 0 }
    :single(source) => frames.get(source.frame) is some(pixels) and screen == pixels
    :mix(mix) => frames.get(mix.older.frame) is some(older)
      and frames.get(mix.newer.frame) is some(newer)
      and older.size == screen.size == newer.size
      and every i, pixel in screen { pixel == blend_pixel(older[i], newer[i], mix.weight) }
  }
}
