# pacer
A frame pacer that fits a console's odd refresh rate to a modern screen. A Game Boy runs at 59.7275 Hz, so on a 60 Hz display its scrolling jerks every few seconds. Give this package the console's exact rate, the display's limits and the time that each frame takes to make. It runs the console, three picture buffers and the display on a simulated clock, and returns the displayed sequence with delay and stutter figures.

Add it to a Stet program with `stet add PATH/TO/THIS/FOLDER retro/pacer`.

```stet
import retro/pacer { Display, Nanoseconds, Rate, Settings }

fn main() {
  settings = Settings {
    console: Rate { count: 4_194_304, seconds: 70_224 },  // Its clock over its cycles per frame.
    display: Display.fixed(Rate { count: 60 }),
    tolerance: 5_000,  // In millionths, so the speed may change by half a percent.
  }

  costs = List.filled(3600, Nanoseconds(5_000_000))  // Each frame takes 5 ms to make.
  report = pacer.run(settings, costs)

  // Prints "speed_change: 3600 shown, 0 stutters". With a tolerance of 0, there are 17 stutters.
  Console.print("{report.plan.method}: {report.counts.shown} shown, {report.figures.stutters} stutters")
}
```

demo/main.stet compares several consoles and displays, shows the delay with and without a margin, and draws a moving block with and without blending. Build and run it with `stet run demo/main.stet`.

## How it chooses
It uses the first method that works.

| Method | When | What you see |
|-|-|-|
| `exact` | The display can refresh in step with the console | Even motion, at the true speed |
| `speed_change` | It can after a change within `tolerance`. The smallest is used | Even motion, slightly faster or slower |
| `blend` | `may_blend` is set, and the console is at most 1.5 times as fast as the display | The true speed, with a mix of two frames where a refresh straddles them |
| `repeat` | Otherwise | The true speed, with frames repeated or dropped |

A variable display is `Display { slowest, fastest }`. With the first two methods, it also waits for a late frame, as far as its limits allow, unless the console is run faster than its top rate. Such a console has every second or third frame shown, or fewer, whichever fits the top rate best. If none fits, the display stays at its top rate, so a 120 Hz console on 48-100 Hz has five frames in six shown, and stutters. To have even motion with half the frames, give the display a lower top rate, such as 48-60 Hz.

A display that waits gets the fewest refreshes for each frame that fit its range. If an `exact` plan would then refresh at less than 1.2 times the slowest rate, it gets one more for each frame, provided that the top rate allows that at the console's true speed. That leaves room to wait, so a 50 Hz console on 48-144 Hz is refreshed at 100 Hz. **A display with no such choice can hardly wait,** like 48-75 Hz for a 50 Hz console. Give it a lead that covers your slowest frame.

Two more settings matter when frames are slow. `lead` is how long before its turn a frame is started, which trades delay against stutter, unless you let a margin choose that. `max_catch_up` is how many frames of lateness are made up. If a slow frame leaves the console further behind than that, the game resumes at its normal speed and the report has a `time_lost`.

**Keep `max_catch_up` at 1 or more.** Time is lost in whole frames, so with no lead and a limit of 0, a slightly slow machine can lose a lot. A 50 Hz console whose frames take 20.001 ms then loses 30 seconds in a minute of play. With a limit of 1, it loses none in that minute.

## Less delay, with a margin
A frame is *due* one `lead` after its place on the console's timetable, as moved by any time lost. Its *head start* is how long before then it's started, if it needn't wait for the frame before or for a buffer. By default that's the whole lead. Set a `margin`, and the pacer starts each frame as late as it safely can. **1 ms is a good margin.**

```stet
quick = pacer.run(Settings { ..settings, margin: 1_000_000 }, costs)

// Prints "6000000 ns, 0 misses". From frame 300 on, the delay is 6 ms in place of 16.7 ms.
Console.print("{quick.next_head_start} ns, {quick.misses} misses")
```

- Frames are counted off in *stretches*. `stretch` sets their length, from 1 to 1,000,000 frames, and is 300 by default. The first stretch gets the whole lead.
- After that, a head start is the margin plus the longest cost so far in this stretch and the one before, but never more than the lead.
- A *miss* is a frame that gets less than the lead, and takes longer than its head start. **A miss can cost a stutter.** A stretch with any is followed by one twice as long, up to 16 times the length that you set, so that a heavy frame that keeps coming back is remembered.
- If there's no miss, and no frame takes longer than the planned frame period, you see the same frames and mixes at the same times as with no margin. The run may end with extra repeats of its last frame.

**Use a margin in place of no lead,** and leave `lead` at its default, or at the most that you'll allow. With no lead, frames are always late, and none is dropped to get the delay back. An NES whose frames take 3 ms then has 16.7 ms of delay on 48-60 Hz, where a 1 ms margin gives 4 ms.

## After late frames
A frame is *late* if it isn't finished by when it's due. A display's *room* is the period of its slowest rate, less the planned refresh period. A late frame is *slightly late* if it's late by no more than the room, and by no more than 30% of a frame. These hold for a display that waits.
- If the first frame is on time, and none is more than slightly late, there's no stutter and no dropped frame, however the costs vary.
- If every frame takes the same time, no longer than the planned frame period, the motion becomes even. With a lead of up to two frames, the whole run has at most 4 stutters. Frames whose costs vary can still stutter if some are more than slightly late, so give them a lead that covers the slowest.
- Count the frames on time since the last that was more than slightly late, or since the run began. While that count is 300 or more, every frame that's on time or slightly late appears at most 30% of a frame after it's due. Getting back can cost a stutter and a dropped frame, but never to make up 30% or less.
- That recovery needs a display whose top rate is at least 1% above its slowest. A narrower one may take longer, or keep the extra delay.

## Switching games
A Player's buffers keep what you draw in them. So if a new game draws a smaller picture, bits of the old one flicker in the border. **Wipe the Player when you switch,** and you needn't clear every frame, or lose your counts, figures and head start to a new Player.

```stet
player.wipe(0xff00_0000)  // Any pixel value will do, such as your format's black.
```

- The first time that your drawing is lent each buffer afterward, every pixel has that color, or the later one if you've wiped again. From then on the buffer keeps what you draw, even in a try that fails.
- You can wipe before the first refresh, between any two calls, or once the run is over. It never changes the pacing.
- It doesn't clear the screen. Frames that are already made still appear as you drew them, and the blank screen before the first frame is still zeros.

## Calls
| Call | What it does |
|-|-|
| `run(settings, costs)` | Returns every frame's start, every refresh's picture, the counts, the figures, the misses and the next head start |
| `settings.plan()` | Returns the method and the rates, without running anything |
| `Pacer.next_refresh(draw)` | Runs one refresh at a time, in constant memory, for your own buffers |
| `Player.next_refresh(edit screen, draw)` | The same, but it owns the buffers, and copies or blends them to your screen |
| `Player.wipe(color)` | Fills each of the three buffers with the color, once, just before it's next lent to `draw` |
| `Pacer.misses()` and `Pacer.next_head_start()` | Take in every frame whose cost has been given. For a Player, ask its `pacer` |
| `blend` and `blend_pixel`, in `retro/pacer/pixels` | Mix pixels of four 8-bit channels, several channels to a multiplication |

Times are in nanoseconds. *Delay* runs from a frame's start until it appears. *Judder* is how much the real time between two frames on screen differs from the game time between them, or how much longer it is than one turn, if that's more. A *turn* is the planned frame period or the planned refresh period, whichever is longer, rounded up. A *stutter* is judder of over 30% of a frame.

## Speed
With no margin, and while frames are on time, their costs don't affect when they're started or shown. So the pacer works out a *forecast* of 128 frames in vector code, and only steps through each event when a frame is late or dropped. The answers are the same either way. With a margin it always steps, so a Pacer takes about 4 times as long, and `run` about 3 times.

These times are from one core of an EPYC server with AVX-512. To take your own, run `stet build bench/main.stet -o tmp/bench && tmp/bench`.

| Job | For each refresh |
|-|-|
| `Pacer.next_refresh` | 5 ns, or 9 ns with only AVX2 |
| The same, if you then ask for the counts, the figures and the time lost | 75 ns |
| `run` | 8 ns and 56 bytes, and 24 bytes for each frame |
| `Pacer.next_refresh` with a margin | 18 ns |
| `run` with a margin | 23 ns |
| A blending `Player` at 256×240, with the drawing | 8 µs |
| The same at 1920×1080 | 0.7 ms, mostly waiting for memory |

A Pacer takes 7 KB, whatever the stretch, and a Player adds its three pictures. The package starts no threads.

## What's proved
These hold for a report from `run`, for a `Pacer` and for a `Player`, with any settings and costs, whether or not a forecast is being followed. *Planned* rates and periods are those that `settings.plan()` gives. core/rules.stet has the exact rules.
- A frame is never started in a buffer that's on screen. Each frame on screen was made in the buffer that's read, and has had all the time that it cost.
- A refresh never shows a frame that's older than one in the refresh before it.
- The planned speed is within the tolerance, and is the true speed unless the method is `speed_change`. Counting from the start of the run, the game never gets ahead of that speed.
- With `exact` and `speed_change`, one planned rate is a whole multiple of the other. The game is only sped up with the display at its slowest, and only slowed with it at its fastest. The method is only `blend` if you allow that.
- An `exact` plan that waits has the number of refreshes for each frame that "How it chooses" gives.
- If no frame takes longer than the planned frame period, no time is reported as lost, and each frame is started by the time that it's due. With blending, it may start up to one period later.
- The misses and the next head start follow the rules in "Less delay, with a margin", and depend on no cost that's still to come. A head start is never more than the lead. With no margin it's the lead, and there are no misses.
- Until time is lost, no frame is started more than its head start before it's due.
- The first refresh is at the lead, and each gap after it is within the display's limits, rounded outward to whole nanoseconds.
- `made` is the number of frames drawn. `shown` counts those that had the screen to themselves, `blended` those that were only in mixes, `waiting` the newer ones that are still in a buffer, and `dropped` the rest. A report has a frame for each cost and none waiting, and ends with the last frame alone on screen.
- There are at least as many stutters as pictures that stayed up more than 30% of a frame beyond their turn, and were then replaced.

These are about a single decision of a display that waits.
- It doesn't see the future. If it refreshes before a frame is ready, it would choose the same time however much longer that frame took.
- It only slows down to get back to its planned refreshes when it's more than 30% of a frame behind them, or has just shown a frame that long after it was due.

These are about pixels and memory.
- A `Player` only lends the buffer that its pacer chose. Its screen gets the frame that the refresh names, or the blend of the two, unchanged since they were made.
- After a wipe, each buffer has the latest wipe's color in every pixel the first time that it's lent. The wipe leaves the Player's pacer exactly as it was, and the frames that are already made.
- Each channel of a blended pixel is the rounded, weighted mean of that channel alone.
- Starting a frame, refreshing, blending and wiping don't allocate, apart from what your `draw` does.

### Where the proofs stop
- They're about calls that return. It isn't proved that a run ends, or that nothing overflows or indexes out of range, which would panic.
- They don't say how soon a finished frame is shown, or that it isn't dropped for no reason. That's only tested.
- It's only tested that a `Pacer` or a `Player` goes on asking for frames until `draw` returns none. A report is proved to have them all.
- They don't cover all of the hand-over to your `draw`. For a `Pacer`, it's proved that `draw` gets each start and that the cost it returns is the one used, but only if `draw` changes nothing outside itself. For a `Player`, it's only tested that nothing alters the pixels or the cost on their way to or from `draw`. For both, it's only tested that `draw` gets no extra calls.

### What's only tested
Tests audit whole runs of generated consoles, displays and costs, and compare them with a plain pacer in tests/helpers/plain.tests. They alone check:
- that forecasts give the very same answers as stepping, and that a report matches what a Pacer gives
- that each refresh shows the newest frame that it could, with the right weight, and that a variable display waits for a late one
- that a frame is started no later than its head start, the frame before and the buffers call for, so that no start depends on its own frame's cost or a later one
- that a margin changes no picture or its time, if there's no miss and the machine keeps up
- all that "After late frames" says of whole runs, and that no refresh in a run depends on an unfinished frame's cost
- that a Player's buffer keeps all that was drawn in it from one loan to the next, even by a try that failed, unless it's wiped
- that a whole run with wipes is paced just like one without
- that slow frames lose the right amount of time, and that the console then keeps to the timetable that was moved
- that the plan has the first method that works, and the smallest speed change
- the delay and judder figures, and the exact number of stutters

Rates, the other settings and the sizes of pictures are checked at run time, and a bad one panics.
