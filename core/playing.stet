// A pacer that owns the three buffers' pixels.
import ../pixels { blend }
import ./buffers { buffer_count }
import ./pacing { Pacer }
import ./planning { Settings }
import ./rates { Nanoseconds }
import ./stepping { Refresh }

// The caller is only lent the buffer that the pacer chose, so it can't write to one that's on
// screen.
pub type Player { pub readonly pacer: Pacer, buffers: [List<u32>; buffer_count] }

pub fn Player.new(settings: Settings, pixel_count: Size) -> Player {
  blank = List.filled(pixel_count, u32(0))
  Player { pacer: Pacer.new(settings), buffers: [blank, blank, blank] }
}

pub fn Player.pixel_count(self) -> Size { @buffers[0].size }

// Like Pacer.next_refresh, and also writes the refresh's picture to `screen`, with zeros for a
// blank one. `draw` is given a frame's number and a buffer, which still holds some earlier frame.
pub fn Player.next_refresh<E>(
  edit self,
  edit screen: [u32],
  draw: fn(Int, edit [u32]) -> Nanoseconds? fails E,
) -> Refresh? fails E {
  require screen.size == @pixel_count()

  while @pacer.next_start() is some(start) {
    drawn = draw(start.frame, edit @buffers[start.buffer])
    @pacer.record_drawing(start, drawn)
  }

  refresh = try @pacer.refresh()
  match refresh.picture {
    :blank => screen.fill(0)
    :single(source) => screen.copy_from(@buffers[source.buffer])
    :mix(mix) =>
      blend(@buffers[mix.older.buffer], @buffers[mix.newer.buffer], mix.weight, edit screen)
  }

  refresh
}
