# pacer
This package fits a console's odd refresh rate to a modern screen. A Game Boy makes 59.7275 pictures a second, so on a 60 Hz display its scrolling jerks every few seconds. The pacer smooths that out by changing the game's speed slightly, by repeating pictures evenly, or by blending them.

Each picture that the console makes is a *frame*, and the time that it takes to make is its *cost*. Frames are drawn in three *buffers*, so that one can be made while others are on screen. Each time that the display shows a picture is a *refresh*. You give the console's exact rate, the display's limits and each frame's cost, and the pacer decides when each frame is started and shown. It runs on a simulated clock, so it never sleeps, and all its times are in nanoseconds.

There are three ways to use it, and they give the same answers.
- **Use a `Player` to put pixels on a screen.** It owns the buffers, lends you one to draw each frame in, and fills your screen at each refresh.
- **Use a `Pacer` if you have buffers of your own.** It goes one refresh at a time, in constant memory, and tells you which buffer to draw in and which to show.
- **Use `run` to compare settings,** when you know all the costs beforehand. It returns a report of the whole run.

## Playing frames on a screen
Add the package to a Stet program with `stet add PATH/TO/THIS/FOLDER retro/pacer`. This program slides a dot across a screen of six pixels, from a 50 Hz console to a 60 Hz display.

```stet
import retro/pacer { Display, Nanoseconds, Player, Rate, Settings }

const width = 6

// Draws a frame and returns its cost, or returns none when the game is over.
fn draw(frame: Int, edit pixels: [u32]) -> Nanoseconds? {
  if frame == width { return none }
  pixels.fill(0)  // The buffer may still hold an earlier frame.
  pixels[frame] = 200
  5_000_000
}

fn main() {
  settings = Settings {
    console: Rate { count: 50 },
    display: Display.fixed(Rate { count: 60 }),
    tolerance: 5_000,  // In millionths, so the speed may change by half a percent.
    may_blend: true,   // If that isn't enough, neighboring frames may be mixed.
  }

  var player = Player.new(settings, width)
  var screen = List.filled(width, u32(0))
  while player.next_refresh(edit screen, draw) is some(refresh) {
    Console.print("{refresh.at / 1_000_000} ms: {screen}")
  }

  counts = player.pacer.counts()
  figures = player.pacer.figures()
  Console.print("{counts.shown} shown, {counts.blended} blended, {counts.dropped} dropped")
  Console.print("{figures.mean_delay / 1_000_000} ms of delay, {figures.stutters} stutters")
}
```

It prints:

```text
20 ms: [0, 0, 0, 0, 0, 0]
36 ms: [200, 0, 0, 0, 0, 0]
53 ms: [41, 159, 0, 0, 0, 0]
70 ms: [0, 80, 120, 0, 0, 0]
86 ms: [0, 0, 120, 80, 0, 0]
103 ms: [0, 0, 0, 160, 40, 0]
120 ms: [0, 0, 0, 0, 200, 0]
136 ms: [0, 0, 0, 0, 0, 200]
3 shown, 3 blended, 0 dropped
33 ms of delay, 0 stutters
```

Each call of `next_refresh` calls `draw` for any frames that start before the next refresh, and then fills the screen. It returns none once the last frame has had the screen to itself. If `draw` fails, the failure is passed on, and the next call tries the same frame again.

The screen is blank until the first frame arrives. A line with two lit pixels is a *mix*, in which the newer frame is fading in over the older one. A pixel has four channels of 8 bits, and each is mixed by itself.

The last two lines say how the run went.
- A frame is *shown* if it ever has the screen to itself, *blended* if it only appears in mixes, and *dropped* if it never appears.
- *Delay* runs from a frame's start until it appears.
- *Judder* is unevenness in the time from one frame on screen to the next, and a *stutter* is judder of over 30% of a frame. "How judder is measured" has the details.

For a longer example, `stet run demo/main.stet` compares several consoles and displays, shows how a setting cuts the delay, and draws a moving block with and without blending.

## Which settings to start with
Only the first three have to be given.

| Setting | What it means | What to start with |
|-|-|-|
| `console` | This is the console's exact rate. | Give its clock's frequency over its cycles per frame. |
| `display` | This is the range of rates that the display allows. | Use `Display.fixed(rate)`, or `Display { slowest, fastest }` for a variable display. |
| `tolerance` | The game's speed may change by this many millionths. | Use 5,000, which is half a percent. |
| `may_blend` | Frames may be mixed if no such speed fits the display. | It's off by default. Turn it on if your frames are quick to make. |
| `lead` | A frame is started this long before it's meant to appear. A longer lead gives more delay and fewer stutters. | Keep the default, which is one frame. |
| `margin` | Frames are started later than the lead calls for, leaving this much time beyond their recent costs. | There's none by default. To cut the delay, **1 ms is a good margin.** |
| `stretch` | A margin goes by the costs in groups of this many frames. | Keep the default, which is 300. |
| `max_catch_up` | A console that has fallen behind makes up this many frames of lateness. | Keep the default, which is 4. |

**Blending needs time to spare.** A mix holds two of the three buffers, so the console may have to wait for one. A frame that needs most of its time can then be too late to fade in, and appears with a clean cut. A 50 Hz console has 20 ms for each frame. When it's blended on a fixed 60 Hz, 3,000 frames of 16 ms have no stutter, but 3,000 frames of 17 ms have 600.

To see what a setting does, give `run` some costs. This program paces a minute of Game Boy frames in three ways.

```stet
import retro/pacer { Display, Nanoseconds, Rate, Settings }

fn main() {
  usual = Settings {
    console: Rate { count: 4_194_304, seconds: 70_224 },
    display: Display.fixed(Rate { count: 60 }),
    tolerance: 5_000,
  }

  costs = List.filled(3600, Nanoseconds(5_000_000))  // Each frame takes 5 ms to make.
  for (name, settings) in [
    ("true speed", Settings { ..usual, tolerance: 0 }),
    ("half a percent", usual),
    ("and a margin", Settings { ..usual, margin: 1_000_000 }),
  ] {
    figures = pacer.run(settings, costs).figures
    delay = (F64(figures.mean_delay) / 1e6).to_fixed(1)
    Console.print("{name}: {delay} ms of delay, {figures.stutters} stutters")
  }
}
```

It prints:

```text
true speed: 25.2 ms of delay, 17 stutters
half a percent: 16.7 ms of delay, 0 stutters
and a margin: 6.9 ms of delay, 0 stutters
```

Those delays are means. The margin takes effect at frame 300, and from then on the delay is 6 ms.

## The finer rules
### How the pacer chooses
Before a run, the pacer makes a *plan*, which has a method, a rate for frames and a rate for refreshes. *Planned* rates and periods are those of the plan. It uses the first method that works.

| Method | When it's used | What you see |
|-|-|-|
| `exact` | The display can refresh in step with the console. | The motion is even, at the true speed. |
| `speed_change` | It can after a change within `tolerance`. The smallest change is used. | The motion is even, and slightly faster or slower. |
| `blend` | `may_blend` is set, and the console is at most 1.5 times as fast as the display. | The speed is true, and a refresh that straddles two frames is a mix. |
| `repeat` | No other method works. | The speed is true, and frames are repeated or dropped. |

With the first two methods, a variable display *waits*, which means that it holds a refresh back for an unfinished frame, as far as its limits allow. With the other two, it runs like a fixed display, at its top rate.

The display doesn't wait if the console is run faster than its top rate. Such a console has every second or third frame shown, or fewer, whichever fits the top rate best. If none fits, the display stays at its top rate, so a 120 Hz console on 48-100 Hz has five frames in six shown, and stutters. To have even motion with half the frames, give the display a lower top rate, such as 48-60 Hz.

A display that waits gets the fewest refreshes for each frame that fit its range. If an `exact` plan would then refresh at less than 1.2 times the slowest rate, it gets one more for each frame, provided that the top rate allows that at the console's true speed. That leaves time to wait, so a 50 Hz console on 48-144 Hz is refreshed at 100 Hz. **A display with no such choice can hardly wait,** like 48-75 Hz for a 50 Hz console. Give it a lead that covers your slowest frame.

### Slow frames
The console has a *timetable*, with a place for each frame at the planned rate. A frame is *due* on screen one lead after its place, and is *late* if it isn't finished by then. A frame is *slow* if it takes longer than the planned frame period, and a machine *keeps up* if none is slow.

A console that's behind its timetable *catches up* by making frames back to back. If a slow frame leaves it more than `max_catch_up` frames late, the timetable is moved instead, and the game resumes at its normal speed. That time is *lost*, and is reported as `time_lost`.

**Keep `max_catch_up` at 1 or more.** Time is lost in whole frames, so with no lead and a limit of 0, a slightly slow machine can lose a lot. A 50 Hz console whose frames take 20.001 ms then loses 30 seconds in a minute of play. With a limit of 1, it loses none in that minute.

### Less delay, with a margin
A frame's *head start* is how long before it's due that it's started, if it needn't wait for the frame before or for a buffer. By default that's the whole lead. With a margin, the pacer starts each frame as late as it safely can.
- Frames are counted off in *stretches*, from frame 0. `stretch` sets the length of the first, from 1 to 1,000,000 frames, and that one gets the whole lead.
- After that, a head start is the margin plus the longest cost so far in this stretch and the one before, but never more than the lead. The costs of dropped frames count too.
- A *miss* is a frame that gets less than the lead, and takes longer than its head start, whether or not that makes it late. **A miss can cost a stutter.**
- A stretch with any misses is followed by one twice as long, up to 16 times the length that you set, so that a heavy frame that keeps coming back is remembered. Any other is followed by one of the same length.
- If there's no miss and your machine keeps up, you see the same frames and mixes at the same times as with no margin. The run may end with extra repeats of its last frame.

**Use a margin in place of no lead,** and leave `lead` at its default, or at the most that you'll allow. No frame is dropped to get the delay back when frames are always late, as they are with no lead. An NES whose frames take 3 ms then has 16.7 ms of delay on 48-60 Hz, where a 1 ms margin gives 4 ms.

### After late frames
A display's *room* is the period of its slowest rate, less the planned refresh period. A late frame is *slightly late* if it's late by no more than the room, and by no more than 30% of a frame. These rules hold for a display that waits.
- If the first frame is on time, and none is more than slightly late, there's no stutter and no dropped frame, however the costs vary.
- If every frame takes the same time and your machine keeps up, the motion becomes even. With a lead of up to two frames, the whole run has at most 4 stutters. Frames whose costs vary can still stutter if some are more than slightly late, so give them a lead that covers the slowest.
- A late frame doesn't add delay for good. Count the frames on time since the last that was more than slightly late, or since the run began. While that count is 300 or more, every frame that's on time or slightly late appears at most 30% of a frame after it's due. Getting back can cost a stutter and a dropped frame, but never to make up 30% or less.
- That recovery needs a display whose top rate is at least 1% above its slowest. A narrower one may take longer, or keep the extra delay.

### How judder is measured
A *turn* is how long a picture is meant to stay up. It's the planned frame period or the planned refresh period, whichever is longer, rounded up. Judder is how much the real time between two frames on screen differs from the game time between them, or how much longer it is than one turn, if that's more.

### Switching games
A Player's buffers keep what you draw in them. So if a new game draws a smaller picture, bits of the old one flicker in the border. **Call `player.wipe(color)` when you switch,** and you needn't clear every frame, or lose your counts, figures and head start to a new Player. Any pixel value will do, such as `0xff00_0000` if that's your format's black.
- The first time that `draw` is lent each buffer afterward, every pixel has that color, or the later one if you've wiped again. From then on the buffer keeps what you draw, even in a try that fails.
- You can wipe before the first refresh, between any two calls, or once the run is over. It never changes the pacing.
- It doesn't clear the screen. Frames that are already made are still shown and mixed as you drew them, and the blank screen before the first frame is still zeros.

### The calls
| Call | What it does |
|-|-|
| `run(settings, costs)` | It returns every frame's start, every refresh's picture, the counts, the figures, the time lost, the misses and the next head start. |
| `settings.plan()` | It returns the method and the rates, without running anything. |
| `Pacer.next_refresh(draw)` | It runs up to the next refresh, and returns that. `draw` is given each frame's start, which says its time, its number and its buffer. |
| `Player.next_refresh(edit screen, draw)` | It does the same, but lends `draw` the buffer's pixels, and copies or blends the picture to your screen. |
| `Player.wipe(color)` | It fills each of the three buffers with the color, once, just before that buffer is next lent to `draw`. |
| `Pacer.counts()`, `figures()` and `time_lost()` | They describe the run so far. For a Player, ask its `pacer`. |
| `Pacer.misses()` and `next_head_start()` | They take in every frame whose cost has been given, so a try that fails doesn't change them. |
| `blend` and `blend_pixel`, in `retro/pacer/pixels` | They mix pixels, with several channels to a multiplication. |

Rates, the other settings and the sizes of pictures are checked at run time, and a bad one panics.

### Speed
With no margin, and while frames are on time, their costs don't affect when they're started or shown. So the pacer works out a *forecast* of 128 frames in vector code, and only *steps* through each event when a frame is late or dropped. The answers are the same either way. With a margin it always steps, so a Pacer takes about 4 times as long, and `run` about 3 times.

These times are from one core of an EPYC server with AVX-512. To take your own, run `stet build bench/main.stet -o tmp/bench && tmp/bench`.

| Job | For each refresh |
|-|-|
| `Pacer.next_refresh` | 5 ns, or 9 ns with only AVX2 |
| The same, if you then ask for the counts, the figures and the time lost | 75 ns |
| `run` | 8 ns and 56 bytes, and 24 bytes for each frame |
| `Pacer.next_refresh` with a margin | 18 ns |
| `run` with a margin | 23 ns |
| A blending `Player` at 256×240, with the drawing | 8 µs |
| The same at 1920×1080 | 0.7 ms, mostly waiting for memory |

A Pacer takes 7 KB, whatever the stretch, and a Player adds its three pictures. The package starts no threads.

## What's proved
These hold for a report from `run`, for a `Pacer` and for a `Player`, with any settings and costs, whether or not a forecast is being followed. The claims have the exact wording, and most are in core/rules.stet.
- A frame is never started in a buffer that's on screen. Each frame on screen was made in the buffer that's read, and has had all the time that it cost.
- A refresh never shows a frame that's older than one in the refresh before it.
- The planned speed is within the tolerance, and is the true speed unless the method is `speed_change`. Counting from the start of the run, the game never gets ahead of that speed.
- With `exact` and `speed_change`, one planned rate is a whole multiple of the other. The game is only sped up with the display at its slowest, and only slowed with it at its fastest. The method is only `blend` if you allow that.
- An `exact` plan that waits has the number of refreshes for each frame that "How the pacer chooses" gives.
- If your machine keeps up, no time is reported as lost, and each frame is started by the time that it's due. With blending, it may start up to one period later.
- The misses and the next head start follow the rules in "Less delay, with a margin", and depend on no cost that's still to come. A head start is never more than the lead. With no margin it's the lead, and there are no misses.
- Until time is lost, no frame is started more than its head start before it's due.
- The first refresh is at the lead, and each gap after it is within the display's limits, rounded outward to whole nanoseconds.
- Every frame that's drawn is counted in `made`, and in just one other count. `shown` and `blended` count the frames that really were, `waiting` the newer ones that are still in a buffer, and `dropped` the rest. A report has a frame for each cost and none waiting, and ends with the last frame alone on screen.
- There are at least as many stutters as pictures that stayed up more than 30% of a frame beyond their turn, and were then replaced.

These are about a single decision of a display that waits.
- It doesn't see the future. If it refreshes before a frame is ready, it would choose the same time however much longer that frame took.
- It only slows down to get back to its planned refreshes when it's more than 30% of a frame behind them, or has just shown a frame that long after it was due.

These are about your `draw`, pixels and memory.
- A `Pacer` gives `draw` each start, and uses the cost that it returns. This is only proved for a `draw` that changes nothing outside itself.
- A `Player` only lends the buffer that its pacer chose. Its screen gets the frame that the refresh names, or the blend of the two, unchanged since they were made.
- After a wipe, each buffer has the latest wipe's color in every pixel the first time that it's lent. The wipe leaves the Player's pacer exactly as it was, and the frames that are already made.
- Each channel of a blended pixel is the rounded, weighted mean of that channel alone.
- Starting a frame, refreshing, blending and wiping don't allocate, apart from what your `draw` does.

The proofs are about calls that return. It isn't proved that a run ends, or that nothing overflows or indexes out of range, which would panic.

## What's only tested
Tests audit whole runs of generated consoles, displays and costs, and compare them with a plain pacer in tests/helpers/plain.tests. Nothing in this list is proved.
- Forecasts give the very same answers as stepping, and a report matches what a Pacer gives.
- A finished frame is shown as soon as it can be, and isn't dropped for no reason. Each refresh shows the newest frame that it could, a mix has the right share of each frame, and a variable display waits for a late one.
- A frame is started no later than its head start, the frame before and the buffers call for, so no start depends on its own frame's cost or a later one.
- A margin changes no picture or its time, if there's no miss and your machine keeps up.
- Whole runs do all that "After late frames" says, and no refresh in a run depends on an unfinished frame's cost.
- Slow frames lose the right amount of time, and the console then keeps to the timetable that was moved.
- The plan has the first method that works, and the smallest speed change.
- The delay and judder figures are right, and so is the exact number of stutters.
- A `Pacer` or a `Player` goes on asking for frames until `draw` returns none, and makes no extra calls of `draw`.
- A `Player` doesn't alter the pixels or the cost on their way to or from `draw`.
- A Player's buffer keeps all that was drawn in it from one loan to the next, even by a try that failed, unless it's wiped.
- A whole run with wipes is paced just like one without.
