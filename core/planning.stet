// Chooses how to fit a console's frame rate to a display.
import ./rates { Factor, Nanoseconds, Pace, Rate, cross_multiply, slower_is_longer }

const million = 1_000_000

// The range of rates at which a display can refresh.
pub data Display { slowest: Rate, fastest: Rate }
  where i128(slowest.count) * fastest.seconds <= i128(fastest.count) * slowest.seconds,
    "the slowest rate can't be above the fastest"

pub fn Display.fixed(rate: Rate) -> Display { Display { slowest: rate, fastest: rate } }

// The limits on the time between two refreshes, rounded outward to whole nanoseconds.
pub spec fn Display.shortest_gap(self) -> Int {
  Pace { count: @fastest.count, seconds: @fastest.seconds }.shortest_period()
}

pub spec fn Display.longest_gap(self) -> Int {
  Pace { count: @slowest.count, seconds: @slowest.seconds }.longest_period()
}

internal spec fn Display.allows(self, pace: Pace) -> Bool {
  0 < @shortest_gap() <= pace.shortest_period() and pace.longest_period() <= @longest_gap()
}

spec fn Display.includes(self, pace: Pace) -> Bool {
  @slowest.count * pace.seconds <= pace.count * @slowest.seconds
    and pace.count * @fastest.seconds <= @fastest.count * pace.seconds
}

proof fn is_within_limits(display: Display, pace: Pace) {
  require display.includes(pace)
  claim display.allows(pace)

  (slowest, fastest) = (display.slowest, display.fastest)
  slower_is_longer(Pace { count: slowest.count, seconds: slowest.seconds }, pace)
  slower_is_longer(pace, Pace { count: fastest.count, seconds: fastest.seconds })
}

pub type PartsPerMillion = Int where 0 <= it <= million

pub type StretchLength = Int where 1 <= it <= million

pub data Settings {
  console: Rate,
  display: Display,
  // How much faster or slower the console may be run. 5_000 is half a percent.
  tolerance: PartsPerMillion,
  // Whether neighboring frames may be mixed, if no speed within the tolerance fits the display.
  may_blend: Bool = false,
  // How long before its turn on screen a frame is started. The default is one frame. Less cuts the
  // delay, but a frame that takes longer than this is late. More rides out slower frames, as far as
  // three buffers allow. With a margin, it's the longest head start that a frame may have.
  lead: Nanoseconds? = none,
  // How many frames' worth of lateness the console makes up, by running frames back to back. If a
  // slow frame leaves it further behind than that, it resumes at its normal speed, and the time is
  // lost. Frames that take no longer than the planned frame period never lose any.
  max_catch_up: Size = 4,
  // With a margin, even of 0, each frame is started as late as it safely can be. Its head start is
  // the longest recent cost plus this, up to the lead.
  margin: Nanoseconds? = none,
  // Frames are counted off in stretches of this many, and a cost is recent until the stretch after
  // its own ends. The first stretch has the whole lead. Misses make the later ones longer.
  stretch: StretchLength = 300,
}

// With `exact` and `speed_change`, a frame lasts a whole number of refreshes, or a refresh a whole
// number of frames. With `blend` and `repeat`, the console keeps its true speed, and `repeat` shows
// the newest frame at each refresh, so that some frames last longer than others or are dropped.
pub type Method = exact | speed_change | blend | repeat

pub data Plan {
  method: Method,
  // How fast the console is run.
  frames: Pace,
  // How fast the display refreshes while frames are on time.
  refreshes: Pace,
  // Whether the display holds a refresh back for a late frame, as far as its range allows.
  waits_for_frames: Bool,
}

// This stays clear of a quarter, a third and a half. Common displays make judder of exactly those
// sizes, so a nanosecond's rounding would decide whether it counted.
const stutter_percent = 30

// The most judder that isn't a stutter. It's also how far behind its beat a display may stay, so
// that waiting for a slightly late frame is never counted as a stutter.
internal fn Plan.stutter_limit(self) -> Int {
  // Rounding the period first can take a nanosecond off, which only matters if the display waits.
  if @waits_for_frames {
    @frames.percent_of_period(stutter_percent)
  } else {
    @frames.period_rounded_down() * stutter_percent / 100
  }
}

// How long a picture may stay up without judder.
internal fn Plan.turn(self) -> Int {
  max(@frames.period_rounded_up(), @refreshes.period_rounded_up())
}

// A mix is never up for more than two frames, which bounds the console's wait for its buffers.
internal spec fn Plan.suits_blending(self) -> Bool {
  not @waits_for_frames and @refreshes.longest_period() <= 2 * @frames.shortest_period()
}

// Prefers the console's true speed, then the smallest speed change, then blending, then repeating.
pub fn Settings.plan(self) -> Plan {
  claim is_tolerable(result.frames, @console, @tolerance)
  claim if result.method is not :speed_change { is_tolerable(result.frames, @console, 0) }

  // The game's speed is only changed once the display has gone as far as it can to meet it.
  claim if is_faster(result.frames, @console.pace()) {
    not is_faster(result.refreshes, @display.slowest.pace())
  }

  claim if is_faster(@console.pace(), result.frames) {
    not is_faster(@display.fastest.pace(), result.refreshes)
  }

  // The method is what it says, and is one that the user allowed.
  claim if result.method is :exact | :speed_change {
    is_multiple(result.refreshes, of: result.frames)
      or is_multiple(result.frames, of: result.refreshes)
  }

  claim if result.method is :blend { @may_blend }

  // An exact plan leaves room to wait for a late frame, if one more refresh for each frame can
  // help.
  claim if result.method is :exact and result.waits_for_frames { @leaves_room(result.refreshes) }

  // The display can refresh at the planned pace.
  claim @display.allows(result.refreshes)
  claim if result.method is :blend { result.suits_blending() }

  fit = nearest_fit(@console, @display)
  change = speed_change(fit.frames, @console)
  if change.amount * million <= change.out_of * @tolerance {
    proof is_within_limits(@display, fit.refreshes)
    return Plan {
      method: if change.amount == 0 { :exact } else { :speed_change },
      frames: fit.frames,
      refreshes: fit.refreshes,
      waits_for_frames: fit.frames.is_at_most(@display.fastest.pace())
        and not @display.fastest.pace().is_at_most(@display.slowest.pace()),
    }
  }

  // While a mix is on screen, only one new frame can be made. Beyond three frames to two refreshes,
  // that gets in the way so often that blending can judder more than dropping frames does.
  can_blend = @console.pace().is_at_most(@display.fastest.pace(times: 3, over: 2))
  proof if can_blend {
    refresh_is_under_two_frames(@console.pace(), @display.fastest.pace())
  }

  Plan {
    method: if @may_blend and can_blend { :blend } else { :repeat },
    frames: @console.pace(),
    refreshes: @display.fastest.pace(),
    waits_for_frames: false,
  }
}

proof fn refresh_is_under_two_frames(frames: Pace, refreshes: Pace) {
  require frames.count <= frames.seconds * 1_000_000
  require 2 * frames.count * refreshes.seconds <= 3 * refreshes.count * frames.seconds
  claim refreshes.longest_period() <= 2 * frames.shortest_period()

  period = frames.shortest_period()
  cross_multiply(
    period + 1,
    frames.count,
    frames.seconds,
    3 * refreshes.count,
    2 * refreshes.seconds,
  )
}

// Whether a pace differs from the console's rate by at most that many millionths of the rate.
spec fn is_tolerable(pace: Pace, console: Rate, tolerance: Int) -> Bool {
  true_speed = console.count * pace.seconds
  speed = pace.count * console.seconds
  true_speed * (1_000_000 - tolerance) <= speed * 1_000_000 <= true_speed * (1_000_000 + tolerance)
}

spec fn is_faster(a: Pace, b: Pace) -> Bool { a.count * b.seconds > b.count * a.seconds }

spec fn is_multiple(pace: Pace, of: Pace) -> Bool {
  (pace.count * of.seconds) % (of.count * pace.seconds) == 0
}

// Whether this has the fewest refreshes for each frame that fit the display, or one more just if
// the fewest are at less than 1.2 times its slowest rate, and one more fits too.
spec fn Settings.leaves_room(self, refreshes: Pace) -> Bool {
  step = @console.count
  fewest = if @fits(refreshes.count - step) { refreshes.count - step } else { refreshes.count }
  is_cramped =
    10 * fewest * @display.slowest.seconds < 12 * @display.slowest.count * @console.seconds
  refreshes.seconds == @console.seconds
    and not @fits(fewest - step)
    and refreshes.count == if is_cramped and @fits(fewest + step) { fewest + step } else { fewest }
}

// Whether the display can refresh this many times in the console's `seconds`.
spec fn Settings.fits(self, count: Int) -> Bool {
  Display { slowest, fastest } = @display
  slowest.count * @console.seconds <= count * slowest.seconds
    and count * fastest.seconds <= fastest.count * @console.seconds
}

// A pace for the console and one for the display, of which one is a multiple of the other.
type Fit { frames: Pace, refreshes: Pace }

fn nearest_fit(console: Rate, display: Display) -> Fit {
  claim display.includes(result.refreshes)

  Display { slowest, fastest } = display
  if not console.pace().is_at_most(fastest.pace()) { return fit_by_dropping(console, display) }

  fewest = fewest_refreshes(console, slowest)
  if console.pace(times: fewest).is_at_most(fastest.pace()) {
    refreshes = if should_add_refresh(console, display, fewest) { fewest + 1 } else { fewest }
    return Fit { frames: console.pace(), refreshes: console.pace(times: refreshes) }
  }

  // The display's range lies between two multiples of the console's rate.
  slower = Fit { frames: fastest.pace(over: fewest), refreshes: fastest.pace() }
  faster = Fit { frames: slowest.pace(over: fewest - 1), refreshes: slowest.pace() }
  nearer(slower, faster, console)
}

// The fewest refreshes for each frame that aren't too slow for the display.
fn fewest_refreshes(console: Rate, slowest: Rate) -> Int {
  n = whole_times(console, into: slowest)
  if n > 0 and slowest.pace().is_at_most(console.pace(times: n)) { n } else { n + 1 }
}

// Below this percentage of its slowest rate, a display could hardly wait for a late frame.
const roomy_percent = 120

// Whether the display needs one more refresh for each frame to have room to wait, and can make it.
fn should_add_refresh(console: Rate, display: Display, refreshes: Factor) -> Bool {
  roomy = display.slowest.pace(times: roomy_percent, over: 100)
  not roomy.is_at_most(console.pace(times: refreshes))
    and console.pace(times: refreshes + 1).is_at_most(display.fastest.pace())
}

// Shows every nth frame of a console that's too fast for the display. The n is chosen at the top
// rate, so that a console that's only a little too fast doesn't lose half its frames.
fn fit_by_dropping(console: Rate, display: Display) -> Fit {
  claim display.includes(result.refreshes)

  Display { slowest, fastest } = display
  n = whole_times(fastest, into: console)
  slower = every_nth_frame(n, fastest)
  if nearer(slower, every_nth_frame(n + 1, fastest), console) == slower { return slower }

  // The display slows down to meet the console, as far as it can.
  exact = Fit { frames: console.pace(), refreshes: console.pace(over: n + 1) }
  if slowest.pace().is_at_most(exact.refreshes) { exact } else { every_nth_frame(n + 1, slowest) }
}

fn every_nth_frame(n: Factor, display: Rate) -> Fit {
  Fit { frames: display.pace(times: n), refreshes: display.pace() }
}

fn whole_times(rate: Rate, into: Rate) -> Int {
  Int(i128(into.count) * rate.seconds / (i128(rate.count) * into.seconds))
}

fn nearer(slower: Fit, faster: Fit, console: Rate) -> Fit {
  down = speed_change(slower.frames, console).amount * faster.frames.seconds
  up = speed_change(faster.frames, console).amount * slower.frames.seconds
  if down <= up { slower } else { faster }
}

// How far a pace is from the console's rate, as a fraction of that rate.
type Change { amount: i128, out_of: i128 }

fn speed_change(pace: Pace, console: Rate) -> Change {
  out_of = i128(console.count) * pace.seconds
  Change { amount: (i128(pace.count) * console.seconds - out_of).abs(), out_of }
}
