// Times an emulator's heavy use of the package, and some tiny and unusual loads. Name the parts to
// run, or none for all of them. Each part's checksum is printed and its time is logged, so two
// builds have the same output if they give the same answers.
import pacer { Display, Nanoseconds, Pacer, Player, Rate, Refresh, Report, Settings }
import random

const game_boy = Rate { count: 4_194_304, seconds: 70_224 }
const nes = Rate { count: 39_375_000, seconds: 655_171 }
const pal_nes = Rate { count: 53_203_425, seconds: 1_063_920 }

const ms = 1_000_000

fn fixed(count: u32) -> Display { Display.fixed(Rate { count }) }

fn variable(slowest: u32, fastest: u32) -> Display {
  Display { slowest: Rate { count: slowest }, fastest: Rate { count: fastest } }
}

// Frames take from 2 to 12 ms, apart from a hitch in every 300 and a stall in every 10,000.
fn frame_costs(frames: Size) -> List<Nanoseconds> {
  var rng = random.new(1)
  List.filled_by(frames, n => {
    if n % 10_000 == 9_999 { return Nanoseconds(150 * ms) }
    Nanoseconds(if n % 300 == 299 { 25 * ms } else { 2 * ms + rng.below(10 * ms) })
  })
}

fn usual_settings() -> List<Settings> {
  var all = List<Settings>()
  for console in [game_boy, nes, pal_nes] {
    for display in [fixed(60), fixed(144), variable(48, 144)] {
      all.push(Settings { console, display, tolerance: 5000 })
      all.push(Settings { console, display, tolerance: 0 })
      all.push(Settings { console, display, tolerance: 0, may_blend: true })
    }
  }

  all
}

// With these, most frames are late, or wait for a buffer, or are dropped.
fn unusual_settings() -> List<Settings> {
  usual_settings().flat_map(settings => [
    Settings { ..settings, lead: 0 },
    Settings { ..settings, lead: 100 * ms },
    Settings { ..settings, console: Rate { count: 175 } },
  ])
}

fn margin_settings() -> List<Settings> {
  usual_settings().map(settings => Settings { ..settings, margin: ms })
}

type Checksum { value: Int = 0 }

fn Checksum.add(edit self, number: Int) { @value = @value *% 31 +% number }

fn Checksum.add_refresh(edit self, refresh: Refresh) {
  @add(refresh.at + (refresh.picture.newest()?.frame else 0))
}

fn Checksum.add_report(edit self, report: Report) {
  for i in 0..report.starts.size by 1000 { @add(report.starts[i].at + report.starts[i].buffer) }
  for i in 0..report.refreshes.size by 1000 { @add_refresh(report.refreshes[i]) }
  @add_totals(report.counts, report.figures, report.time_lost)
}

fn Checksum.add_totals(edit self, counts: pacer.Counts, figures: pacer.Figures, time_lost: Int) {
  for n in [counts.shown, counts.blended, counts.dropped, figures.stutters, time_lost] { @add(n) }
  for n in [figures.mean_delay, figures.worst_delay, figures.mean_judder, figures.worst_judder] {
    @add(n)
  }
}

fn reports(all: [Settings], frames: Size, edit sum: Checksum) {
  costs = frame_costs(frames)
  for settings in all { sum.add_report(pacer.run(settings, costs)) }
}

fn refreshes(all: [Settings], frames: Size, edit sum: Checksum) {
  costs = frame_costs(frames)
  for settings in all {
    var pacer = Pacer.new(settings)
    while pacer.next_refresh(start => costs.get(start.frame)) is some(refresh) {
      sum.add_refresh(refresh)
    }

    sum.add_totals(pacer.counts(), pacer.figures(), pacer.time_lost())
  }
}

// Asks for all the totals after every refresh.
fn polling(all: [Settings], frames: Size, edit sum: Checksum) {
  costs = frame_costs(frames)
  for settings in all {
    var pacer = Pacer.new(settings)
    while pacer.next_refresh(start => costs.get(start.frame)) is not none {
      sum.add_totals(pacer.counts(), pacer.figures(), pacer.time_lost())
    }
  }
}

// Blends a PAL NES onto two displays, while a picture of noise scrolls by two pixels a frame.
fn play(width: Size, height: Size, seconds: Size, edit sum: Checksum) {
  var rng = random.new(2)
  scenery = List.filled_by(width * height, _ => u32(rng.below(1 << 32)))
  costs = frame_costs(seconds * 50)
  var screen = List.filled(scenery.size, u32(0))
  for display in [fixed(60), fixed(144)] {
    settings = Settings { console: pal_nes, display, tolerance: 0, may_blend: true }
    var player = Player.new(settings, screen.size)
    loop {
      refresh = player.next_refresh(edit screen, (frame, edit buffer) => {
        cost = try costs.get(frame)
        scroll(scenery, width, 2 * frame % width, edit buffer)
        cost
      }) else break

      sum.add_refresh(refresh)
      sum.add(screen[refresh.at % screen.size])
    }

    for pixel in screen { sum.add(pixel) }
  }
}

fn scroll(scenery: [u32], width: Size, shift: Size, edit buffer: [u32]) {
  for y in 0..scenery.size / width {
    from = scenery.chunk(y, width)
    edit to = buffer.chunk(y, width)
    to[..width - shift].copy_from(from[shift..])
    to[width - shift..].copy_from(from[..shift])
  }
}

// The first four are the heavy use.
type Part =
  | reports
  | refreshes
  | play_small
  | play_large
  | tiny_reports
  | tiny_play
  | unusual_reports
  | unusual_refreshes
  | polling
  | margin_reports
  | margin_refreshes

fn Part.run(self) -> Checksum {
  var sum = Checksum {}
  match self {
    :reports => reports(usual_settings(), 430_000, edit sum)
    :refreshes => refreshes(usual_settings(), 430_000, edit sum)
    :play_small => play(256, 240, 600, edit sum)
    :play_large => play(1920, 1080, 15, edit sum)
    :tiny_reports => {
      all = usual_settings()
      for _ in 0..10_000 { reports(all, 3, edit sum) }
    }
    :tiny_play => play(5, 2, 10_000, edit sum)
    :unusual_reports => reports(unusual_settings(), 50_000, edit sum)
    :unusual_refreshes => refreshes(unusual_settings(), 50_000, edit sum)
    :polling => polling(usual_settings(), 50_000, edit sum)
    :margin_reports => reports(margin_settings(), 430_000, edit sum)
    :margin_refreshes => refreshes(margin_settings(), 430_000, edit sum)
  }

  sum
}

data UnknownPart { name: Text }

fn main() {
  named =
    Env.args().map(name => Part.from_name(name) else fail UnknownPart { name: copy Str(name) })
  for part in Part.all {
    if not named.is_empty() and not named.has(part) { continue }
    start = Clock.monotonic()
    sum = part.run()
    Log.line("{part} took {(Clock.monotonic() - start).ms()} ms")
    Console.print("{part}: {sum.value}")
  }
}
