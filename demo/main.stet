// Compares the ways to pace a few consoles, and the delay with and without a margin. It then draws
// a moving block with and without blending.
import pacer { Display, Nanoseconds, Player, Rate, Settings }
import random
import unicode

const game_boy = Rate { count: 4_194_304, seconds: 70_224 }
const nes = Rate { count: 39_375_000, seconds: 655_171 }
const pal_nes = Rate { count: 53_203_425, seconds: 1_063_920 }

const sixty = Display.fixed(Rate { count: 60 })
const gaming = Display { slowest: Rate { count: 48 }, fastest: Rate { count: 144 } }

// About a minute of frames that take from 4 to 12 ms.
fn frame_costs() -> List<Nanoseconds> {
  var rng = random.new(1)
  List.filled_by(3600, _ => Nanoseconds(4_000_000 + rng.below(8_000_000)))
}

fn in_ms(nanoseconds: Int) -> Text { "{(F64(nanoseconds) / 1e6).to_fixed(2)} ms" }

fn print_comparison() {
  cases = [
    ("Game Boy, 60 Hz", Settings { console: game_boy, display: sixty, tolerance: 0 }),
    ("  may speed up", Settings { console: game_boy, display: sixty, tolerance: 5000 }),
    ("  may blend", Settings { console: game_boy, display: sixty, tolerance: 0, may_blend: true }),
    ("NES, 60 Hz", Settings { console: nes, display: sixty, tolerance: 0 }),
    ("NES, 48-144 Hz", Settings { console: nes, display: gaming, tolerance: 0 }),
    ("  10 ms lead", Settings { console: nes, display: gaming, tolerance: 0, lead: 10_000_000 }),
    ("PAL NES, 60 Hz", Settings { console: pal_nes, display: sixty, tolerance: 5000 }),
    (
      "  may blend",
      Settings { console: pal_nes, display: sixty, tolerance: 5000, may_blend: true },
    ),
  ]

  costs = frame_costs()
  var rows: List<List<Text>> = [
    ["", "method", "runs at", "shown", "blended", "dropped", "delay", "judder", "stutters"],
  ]

  for (name, settings) in cases {
    report = pacer.run(settings, costs)
    rows.push([
      name,
      report.plan.method.name,
      "{report.plan.frames.hertz().to_fixed(3)} Hz",
      "{report.counts.shown}",
      "{report.counts.blended}",
      "{report.counts.dropped}",
      in_ms(report.figures.mean_delay),
      in_ms(report.figures.mean_judder),
      "{report.figures.stutters}",
    ])
  }

  Console.print(unicode.format_table(rows, [:left, :left] + List.filled(7, unicode.Align.right)))
}

// Ten minutes of frames that take 3 ms, apart from one in every thousand.
fn print_delays() {
  usual = Settings { console: nes, display: sixty, tolerance: 5000 }
  cases = [
    ("default lead", usual),
    ("4 ms lead", Settings { ..usual, lead: 4_000_000 }),
    ("1 ms margin", Settings { ..usual, margin: 1_000_000 }),
  ]

  costs =
    List.filled_by(36_000, n => Nanoseconds(if n % 1000 == 500 { 9_000_000 } else { 3_000_000 }))
  var rows: List<List<Text>> = [["", "delay", "misses", "stutters"]]
  for (name, settings) in cases {
    report = pacer.run(settings, costs)
    rows.push([
      name,
      in_ms(report.figures.mean_delay),
      "{report.misses}",
      "{report.figures.stutters}",
    ])
  }

  Console.print("An NES on a 60 Hz screen, whose frames take 3 ms, and now and then 9 ms:")
  Console.print(unicode.format_table(rows, [:left, :right, :right, :right]))
}

const width = 34
const shades = [" ", "░", "▒", "▓", "█"]

// A line of text for each refresh of a screen that's one pixel high, as a block slides across it.
fn sliding_block(settings: Settings) -> List<Text> {
  var player = Player.new(settings, width), screen = [u32(0); width], lines = List<Text>()
  loop {
    refresh = player.next_refresh(edit screen, (frame, edit pixels) => {
      if 2 * frame + 4 > width { return none }
      pixels.fill(0)
      pixels[2 * frame..2 * frame + 4].fill(0xffff_ffff)
      5_000_000
    }) else break

    if refresh.picture is :blank { continue }
    lines.push(screen.map(pixel => shades[((pixel & 0xff) + 32) / 64]).join(""))
  }

  lines
}

fn main() {
  print_comparison()
  print_delays()

  settings = Settings { console: pal_nes, display: sixty, tolerance: 0 }
  repeated = sliding_block(settings)
  blended = sliding_block(Settings { ..settings, may_blend: true })
  Console.print("A PAL NES on a 60 Hz screen, with a line for each refresh:")
  Console.print(" {"repeated".pad_end(width)} blended")
  for i, line in repeated { Console.print("|{line}|{blended[i]}|") }
}
