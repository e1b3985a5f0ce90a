// The pacer that callers hold. With no margin, it follows a forecast for as long as frames are on
// time. Otherwise it steps through each event. The two give the same answers.
import ./buffers { Counts, Picture }
import ./forecasting { Forecast }
import ./history { History }
import ./measuring { Figures }
import ./planning { Plan, Settings }
import ./rates { Nanoseconds }
import ./rules { Terms, count_freezes, count_misses, counts_each_frame, head_start_after }
import ./stepping { Refresh, Start, Stepper }

// A forecast costs about as much as stepping through this many frames.
const break_even = 16

// A run begins by stepping for as long as a forecast would take, so that a very short one doesn't
// pay for a forecast that it has no use for.
const first_pause = break_even

// The most refreshes from one try at a forecast to the next.
const max_retry_interval = 1024

pub type Pacer {
  pub readonly plan: Plan,
  // While a forecast is followed, the stepper stays where that was made.
  stepper: Stepper,
  forecast: Forecast,
  is_following: Bool = false,
  // How many more refreshes to step through before trying a forecast.
  pause: Int = first_pause,
  // How many refreshes that try will be from the one after it. This doubles at every try, until a
  // forecast is followed far enough to pay for itself.
  retry_interval: Int = 1,
}
  claim @stepper.is_sound() and @plan == @stepper.plan
  claim if @is_following {
    @forecast.is_sound() and identical(@forecast.schedule.stepper, @stepper)
  }

// All the starts and refreshes so far, whichever way they were worked out.
pub spec fn Pacer.history(self) -> History {
  if @is_following { @forecast.history } else { @stepper.history }
}

// Whatever calls a Pacer has had, its starts and refreshes keep the rules.
pub proof fn keeps_rules(pacer: Pacer) { claim pacer.history().keeps_rules() }

// Whether it's ready for the cost of the frame that has this start.
internal spec fn Pacer.awaits(self, start: Start) -> Bool {
  if @is_following {
    @forecast.awaits(start) and not @forecast.is_used_up()
  } else {
    @stepper.awaits(start)
  }
}

// Whether the console has no more frames, and its last one has the screen to itself.
pub spec fn Pacer.is_over(self) -> Bool { not @is_following and @stepper.is_over() }

internal spec fn Pacer.can_refresh(self) -> Bool {
  if @is_following { not @forecast.is_start_next() } else { @stepper.can_refresh() }
}

pub fn Pacer.new(settings: Settings) -> Pacer {
  claim result.history() == History.new(Terms { settings, plan: settings.plan() })

  stepper = Stepper.new(settings)
  Pacer { plan: stepper.plan, forecast: Forecast.new(stepper), stepper }
}

// Runs up to the display's next refresh, and returns it. `draw` is called for each frame that
// starts on the way. It returns how long that frame takes to make, or none if the console has no
// more frames. The result is none once the last frame has had the screen to itself.
pub inline fn Pacer.next_refresh<E>(edit self, draw: fn(Start) -> Nanoseconds? fails E) -> Refresh?
    fails E {
  // The picture only changes at a refresh, and then only to frames that are in order.
  claim if succeeds and result is some(refresh) {
    refresh.picture == @picture() and refresh.picture.follows((old self).picture())
  } else {
    @picture() == (old self).picture()
  }

  // The history, which keeps the rules, is what really happened. It has the refresh that's
  // returned, and each start that `draw` was given, with its cost.
  claim @history().extends((old self).history(), if succeeds { result } else { none })
  claim every n in (old self).history().starts.size..@history().starts.size {
    draw(@history().starts[n]) returns drawn and drawn == @history().costs[n]
  }

  // Even if no frame comes of it, `draw` is never given a buffer that's on screen.
  claim before call_draw(start, _) { not (old self).picture().reads(start.buffer) }

  // This loop only saves time, by keeping the stepper's code out of the caller's loop.
  if @is_following {
    loop {
      invariant @is_following and @history().extends((old self).history(), none)
      invariant every n in (old self).history().starts.size..@history().starts.size {
        draw(@history().starts[n]) returns drawn and drawn == @history().costs[n]
      }

      start = @forecast.next_start() else return @forecast.refresh()
      if @forecast.is_used_up() { break }
      drawn = call_draw(start, draw)
      if drawn is some(cost) and @forecast.add_frame(start, cost) { continue }
      @record_drawing(start, drawn)
      break
    }
  }

  @step(draw)
}

fn Pacer.step<E>(edit self, draw: fn(Start) -> Nanoseconds? fails E) -> Refresh? fails E {
  claim @history().extends((old self).history(), if succeeds { result } else { none })
  claim every n in (old self).history().starts.size..@history().starts.size {
    draw(@history().starts[n]) returns drawn and drawn == @history().costs[n]
  }

  claim before call_draw(start, _) { not (old self).picture().reads(start.buffer) }

  while @next_start() is some(start) {
    invariant @history().extends((old self).history(), none)
    invariant every n in (old self).history().starts.size..@history().starts.size {
      draw(@history().starts[n]) returns drawn and drawn == @history().costs[n]
    }

    @record_drawing(start, call_draw(start, draw))
  }

  @refresh()
}

// A claim can't name a closure's calls, so they all go through here.
inline fn call_draw<E>(start: Start, draw: fn(Start) -> Nanoseconds? fails E) -> Nanoseconds?
    fails E {
  claim if succeeds { draw(start) returns drawn and drawn == result }

  draw(start)
}

// Does what `run` says. It isn't a method, since callers outside the package would see that.
pub fn run_to_end(
  edit pacer: Pacer,
  costs: [Nanoseconds],
  edit starts: List<Start>,
  edit refreshes: List<Refresh>,
) {
  proved require not pacer.stepper.has_ended
  proved require pacer.history().is_listed_in(starts, costs, refreshes)
  claim pacer.history().is_listed_in(starts, costs, refreshes)
  claim pacer.history().terms() == (old pacer).history().terms()
  claim pacer.is_over() and starts.size == costs.size

  loop {
    // The report is the pacer's history, and so keeps the same rules.
    invariant pacer.history().is_listed_in(starts, costs, refreshes)
    invariant pacer.history().terms() == (old pacer).history().terms()

    while pacer.next_start() is some(start) {
      invariant pacer.history().is_listed_in(starts, costs, refreshes)
      invariant if pacer.stepper.has_ended { starts.size == costs.size }
      invariant pacer.history().terms() == (old pacer).history().terms()

      // Importers prove this again without our saved proofs, and need this step to do it quickly.
      prove start.frame == starts.size
      drawn = costs.get(start.frame)
      if drawn is not none { starts.push(start) }
      pacer.record_drawing(start, drawn)
    }

    refresh = pacer.refresh() else return
    refreshes.push(refresh)
    if pacer.is_following { pacer.forecast.follow(costs, edit starts, edit refreshes) }
  }
}

// Returns the console's next start, unless the display refreshes first.
internal inline fn Pacer.next_start(edit self) -> Start? {
  claim @history().adds_loans_to((old self).history())
  claim if result is some(start) {
    @awaits(start)
      and not @history().ledger.picture.reads(start.buffer)
      and @history().ledger.held[start.buffer] is none
  } else {
    @can_refresh()
  }

  if @is_following {
    start = try @forecast.next_start()
    if not @forecast.is_used_up() { return start }
    @stop_following()
  }

  @stepper.next_start()
}

// Takes the cost of the frame that was just started, or none if the console has no more frames.
internal inline fn Pacer.record_drawing(edit self, start: Start, drawn: Nanoseconds?) {
  proved require @awaits(start)
  claim @history() == (old self).history().with_drawing(start, drawn)
  claim @stepper.has_ended == (old @stepper.has_ended or drawn is none)

  if @is_following {
    if drawn is some(cost) and @forecast.add_frame(start, cost) { return }
    @stop_following()
  }

  @stepper.record_drawing(start, drawn)
}

// Refreshes the display, once there's no start to come before that.
internal inline fn Pacer.refresh(edit self) -> Refresh? {
  spec before = (old self).history()

  proved require @can_refresh()
  claim if result is some(refresh) {
    before.ledger.may_refresh(refresh) and @history() == before.with_refresh(refresh)
  } else {
    @history() == before and @is_over()
  }

  if @is_following { return @forecast.refresh() }
  refresh = if @stepper.is_over() { none } else { @stepper.refresh() }
  if @pause > 0 { @pause -= 1 } else if @stepper.is_foreseeable() { @look_ahead() }
  refresh
}

fn Pacer.look_ahead(edit self) {
  proved require @stepper.is_foreseeable() and @stepper.has_just_refreshed()
  claim @history() == @stepper.history
  claim never allocates

  @is_following = @forecast.make(@stepper)
  @pause = @retry_interval - 1
  @retry_interval = min(2 * @retry_interval, max_retry_interval)
}

fn Pacer.stop_following(edit self) {
  proved require @is_following and @forecast.is_start_next()
  claim not @is_following and @history() == (old self).history()
  claim every start: Start {
    if @forecast.awaits(start) { @stepper.awaits(start) }
  }

  claim never allocates

  @stepper.resume_after(@forecast)
  @is_following = false
  if @forecast.next >= break_even { (@pause, @retry_interval) = (0, 1) }
}

// What's on screen now.
pub fn Pacer.picture(self) -> Picture {
  claim result == @history().ledger.picture

  if @is_following { @forecast.picture() } else { @stepper.picture() }
}

pub fn Pacer.counts(self) -> Counts {
  claim result.shown + result.blended + result.dropped + result.waiting == result.made
  claim counts_each_frame(result, @history().starts, @history().refreshes)
  claim result.waiting == @history().ledger.waiting()
  claim if @is_over() { result.waiting == 0 }

  if @is_following { @forecast.counts(@stepper.chain) } else { @stepper.counts() }
}

pub fn Pacer.figures(self) -> Figures {
  claim result.stutters >= count_freezes(@history().terms(), @history().refreshes)

  var meter = copy @stepper.meter
  if @is_following { @forecast.measure(@stepper.chain.showing - 1, edit meter) }
  meter.figures()
}

// How long the game has stood still, because the console was too far behind to catch up.
pub fn Pacer.time_lost(self) -> Int {
  claim if @history().terms().is_kept_up_with(@history().costs) { result == 0 }

  // None is lost while a forecast is followed.
  @stepper.time_lost()
}

// How many frames have taken longer than a head start that was less than the lead.
pub fn Pacer.misses(self) -> Int {
  claim result == count_misses(@history().terms(), @history().costs)

  @stepper.starter.misses
}

// How long before it's due the next frame would be started, if it didn't have to wait.
pub fn Pacer.next_head_start(self) -> Nanoseconds {
  claim result == head_start_after(@history().terms(), @history().costs)
  claim result <= @history().terms().lead()

  @stepper.starter.head_start
}
