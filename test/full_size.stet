// Runs the built package at full size: a day of frames, a second of 4K pictures, and every pair of
// channel values at every weight through the vector code. It prints how long each took.
import pacer { Display, Nanoseconds, Pacer, Player, Rate, Refresh, Settings }
import pacer/pixels { Weight, blend }

const game_boy = Rate { count: 4_194_304, seconds: 70_224 }

const blending = Settings {
  console: game_boy,
  display: Display.fixed(Rate { count: 60 }),
  tolerance: 0,
  may_blend: true,
}

data Wrong { what: Text }

fn check(holds: Bool, what: Str) {
  if not holds { fail Wrong { what } }
}

// A caller can rely on this claim, whether or not a forecast is being followed.
fn pace_once(edit pacer: Pacer) -> Refresh? {
  claim never allocates

  pacer.next_refresh(start => 4_000_000 + start.frame * 7919 % 12_000_000)
}

fn pace_a_day() {
  var pacer = Pacer.new(blending)
  for n in 0..=24 * 3600 * 60 {
    refresh = pace_once(edit pacer)
    check(refresh?.at == 16_742_706 + n * 1_000_000_000 / 60, "the display drifted")
  }

  // A day is 5,160,456.05 of a Game Boy's frames, so the last refresh is 5% of the way into a fade.
  check(pacer.picture().newest()?.frame == 5_160_456, "the console drifted")
  check(pacer.counts().dropped == 0 and pacer.figures().stutters == 0, "it stuttered")
}

// Each frame takes its whole period, so there's no spare time to make up a wait for a buffer.
fn keep_up_for_a_day() {
  display = Display.fixed(Rate { count: 50 })
  var pacer = Pacer.new(Settings { ..blending, display, max_catch_up: 0 })
  for _ in 0..=24 * 3600 * 50 { _ = pacer.next_refresh(_ => 16_742_706) }

  check(pacer.time_lost() == 0, "time was lost")
  check(pacer.counts().made >= 5_160_456, "the console fell behind")
}

// Every frame is late, and the display is at its top rate. Rounding has a day to upset the motion.
fn run_late_for_a_day() {
  display = Display { slowest: Rate { count: 40 }, fastest: Rate { count: 60 } }
  var pacer = Pacer.new(Settings { console: Rate { count: 30 }, display, tolerance: 0, lead: 0 })
  for _ in 0..=24 * 3600 * 60 { _ = pacer.next_refresh(_ => 23_000_000) }

  check(pacer.counts().dropped == 0 and pacer.figures().stutters <= 4, "it didn't settle")
}

// Frames are up to 5 ms late, which is the display's whole room, and it's at its top rate.
fn run_slightly_late_for_a_day() {
  display = Display { slowest: Rate { count: 40 }, fastest: Rate { count: 50 } }
  settings = Settings { console: Rate { count: 25 }, display, tolerance: 0, lead: 6_000_000 }
  var pacer = Pacer.new(settings)
  for _ in 0..=24 * 3600 * 50 {
    _ = pacer.next_refresh(start => Nanoseconds(start.frame * 7919 % 11_001 * 1000))
  }

  check(pacer.counts().dropped == 0 and pacer.figures().stutters == 0, "it stuttered")
}

// Stretches begin at 0, 1, 2, 4, 8, 16 and 32 million frames. Each but the first has a miss, since
// its first frame is the heaviest yet. So the last of those counts until 64 million.
fn grow_longest_stretch() {
  var pacer = Pacer.new(Settings { ..blending, tolerance: 5000, margin: 0, stretch: 1_000_000 })
  var made = 0
  while made < 65_000_000 and (made < 2_000_000 or pacer.next_head_start() > 0) {
    _ = pacer.next_refresh(start => {
      made += 1
      is_heavy = start.frame % 1_000_000 == 0 and start.frame / 1_000_000 is 1 | 2 | 4 | 8 | 16 | 32
      if is_heavy { Nanoseconds(start.frame / 4) } else { 0 }
    })
  }

  check(made == 64_000_000 and pacer.misses() == 6, "the stretches are wrong")
}

// A caller can rely on this claim, so a player can't use threads, which count as allocating.
fn flash(edit player: Player, edit screen: [u32]) {
  claim never allocates

  _ = player.next_refresh(edit screen, (frame, edit buffer) => {
    buffer.fill(if frame % 2 == 0 { 0 } else { 0xffff_ffff })
    5_000_000
  })
}

fn play_4k() {
  size = 3840 * 2160
  var player = Player.new(blending, size), screen = List.filled(size, u32(0))
  for _ in 0..60 { flash(edit player, edit screen) }

  // Refresh 59 is 188/256 of the way from frame 57, which is white, to frame 58.
  check(screen.all(pixel => pixel == 0x4444_4444), "the last picture is wrong")
}

// Neither a wipe nor the filling that it leads to allocates.
fn wipe_and_dot(edit player: Player, color: u32, edit screen: [u32]) {
  claim never allocates

  player.wipe(color)
  _ = player.next_refresh(edit screen, (_, edit buffer) => {
    buffer[0] = 0xffff_ffff
    5_000_000
  })
}

fn wipe_4k() {
  size = 3840 * 2160
  var player = Player.new(blending, size), screen = List.filled(size, u32(0))
  for _ in 0..6 { flash(edit player, edit screen) }
  for _ in 0..54 { wipe_and_dot(edit player, 0xff00_0000, edit screen) }

  check(screen[0] == 0xffff_ffff, "the new game was wiped")
  check(screen[1..].all(pixel => pixel == 0xff00_0000), "the old game is in the border")
}

// Each channel's neighbors hold the opposite value, so that a carry between them would show.
fn striped(value: Int) -> u32 { u32(value * 0x0001_0001 + (255 - value) * 0x0100_0100) }

fn blend_every_value() {
  a = List.filled_by(256 * 256, i => striped(i / 256))
  b = List.filled_by(256 * 256, i => striped(i % 256))
  var out = List.filled(256 * 256, u32(0))
  for weight in 0..=256 {
    blend(a, b, Weight(weight), edit out)
    for i, pixel in out {
      sum = i / 256 * (256 - weight) + i % 256 * weight
      (even, odd) = ((sum + 128) / 256, (255 * 256 - sum + 128) / 256)
      check(pixel == even * 0x0001_0001 + odd * 0x0100_0100, "a blended pixel is wrong")
    }
  }
}

fn timed(name: Str, work: fn() fails Wrong) {
  start = Clock.monotonic()
  work()
  Console.print("{name}: {Clock.monotonic() - start}")
}

fn main() {
  timed("a day of frames", pace_a_day)
  timed("a day at full load", keep_up_for_a_day)
  timed("a day of late frames", run_late_for_a_day)
  timed("a day of slightly late ones", run_slightly_late_for_a_day)
  timed("the longest stretches", grow_longest_stretch)
  timed("60 refreshes of 4K", play_4k)
  timed("the same with wipes", wipe_4k)
  timed("every blend", blend_every_value)
}
