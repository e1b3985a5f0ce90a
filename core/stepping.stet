// Runs the console, the buffers and the display together, on a simulated clock that counts
// nanoseconds from the start of the first frame. It takes one event at a time, and decides when a
// frame starts, what a refresh shows and when time is lost. It gets the rates from planning.stet,
// the head starts from starting.stet and the times of refreshes from refreshing.stet.
import ./buffers { BufferIndex, Chain, Counts, Picture, Times, buffer_count }
import ./forecasting { Forecast }
import ./history { History }
import ./measuring { Figures, Meter }
import ./planning { Plan, Settings }
import ./progress { chain_is_restored, start_is_in_time }
import ./rates { ExactClock, Nanoseconds, Ticker, ticks_are_in_order }
import ./refreshing { Refresher }
import ./rules { Terms }
import ./starting { Starter, costs_dont_matter }

// The console starts to make a frame, and may write to this buffer until the frame is finished.
pub data Start { at: Int, frame: Int, buffer: BufferIndex }

// The display shows this picture from this time until the next refresh.
pub data Refresh { at: Int, picture: Picture }

internal type Stepper {
  pub readonly plan: Plan,
  pub readonly lead: Nanoseconds,
  // How long a frame takes to fade in, from when it's due. It's 0 unless the plan is to blend.
  pub readonly fade: Int,
  max_catch_up: Size,
  pub readonly chain: Chain,
  // The soonest that the next frame may start. It's due on screen `lead` later.
  pub readonly timetable: Ticker,
  // The next frame's time in the game. It falls behind the timetable when time is lost.
  pub readonly game: Ticker,
  pub readonly display: Refresher,
  pub readonly meter: Meter,
  // The console is idle from this time on.
  pub readonly console_free: Int = 0,
  // Whether the latest frame took longer than the planned frame period.
  was_slow: Bool = false,
  // The time of the latest start or refresh.
  pub readonly now: Int = 0,
  pub readonly has_ended: Bool = false,
  pub readonly starter: Starter,
  pub readonly history: ProofOnly<History>,
}
  claim @now <= @display.latest and @chain.is_showing_finished_frames(@now)
  claim 0 <= @fade <= @timetable.period
  claim if @fade > 0 { @plan.method is :blend }
  claim if @plan.method is :blend { @plan.suits_blending() }

// Whether it has kept the rules so far, and its state is true to what it has done.
internal spec fn Stepper.is_sound(self) -> Bool {
  opaque

  claim if result {
    @history.is_lawful() and @history.ledger.picture == @picture()
  }

  claim if result { @has_terms(@history.terms()) }
  claim if result { @starter.matches(@history.terms(), @history.costs) }

  ledger = @history.ledger
  @history.is_lawful()
    and @chain.matches(ledger)
    and @chain.counts_like(ledger)
    and @chain.ends_at(@console_free)
    and ledger.console_free <= @console_free
    and ledger.refreshed_at <= @now
    and @has_terms(ledger.terms)
    and @display.matches(ledger)
    and @meter.matches(ledger)
    and @starter.matches(ledger.terms, @history.costs)
    and ledger.has_timely_picture()
    and (ledger.has_slow_frame or (@frames_lost() == 0 and not @was_slow))
    and ledger.is_in_time(@console_free)
    and (@has_ended or ledger.is_in_time(@now))
}

internal spec fn Stepper.has_terms(self, terms: Terms) -> Bool {
  @plan == terms.plan
    and @lead == terms.lead()
    and @game.exact == ExactClock { pace: @plan.frames, first: 0, ticks: @chain.made }
    and @timetable.exact == @game.exact.after(@frames_lost())
    and @frames_lost() >= 0
}

internal spec fn Stepper.frames_lost(self) -> Int { @timetable.exact.ticks - @game.exact.ticks }

// Whether it's ready for the cost of the frame that has this start.
internal spec fn Stepper.awaits(self, start: Start) -> Bool {
  @chain.size < buffer_count
    and start.frame == @chain.made
    and start.buffer == @chain.slots[@chain.size].source.buffer
    and max(@console_free, @now) <= start.at <= @display.latest
    and @timetable.at + @lead - @starter.head_start <= start.at
    and @history.ledger.is_in_time(start.at)
}

// Whether the next frame can wait until after the next refresh.
internal spec fn Stepper.can_refresh(self) -> Bool {
  @has_ended or if @refresh_time() returns at { @history.ledger.is_in_time(at) }
}

internal fn Stepper.new(settings: Settings) -> Stepper {
  claim result.is_sound() and result.history == History.new(Terms { settings, plan: result.plan })
  claim result.plan == settings.plan()

  plan = settings.plan()
  timetable = Ticker.new(plan.frames, 0)
  lead: Nanoseconds = settings.lead else timetable.period

  // The display's first refresh is when the first frame is due, which keeps the two in step.
  display = Refresher.new(settings.display, plan, first_refresh: lead)

  // A fade of one refresh gives each frame exactly its share of the light, and mixes no more
  // pictures than that takes. It can't be longer than a frame, or three frames would overlap.
  fade = if plan.method is :blend { min(timetable.period, display.period()) } else { 0 }
  Stepper {
    plan,
    lead,
    fade,
    max_catch_up: settings.max_catch_up,
    chain: Chain.new(),
    timetable,
    game: timetable,
    display,
    meter: Meter.new(plan),
    starter: Starter.new(settings, lead),
    history: proof_only(History.new(Terms { settings, plan })),
  }
}

// Whether the last frame has had the screen to itself.
internal inline fn Stepper.is_over(self) -> Bool {
  @has_ended and @chain.size == @chain.showing and @chain.showing <= 1
}

internal inline fn Stepper.record_drawing(edit self, start: Start, drawn: Nanoseconds?) {
  proved require @is_sound() and @awaits(start)
  claim @is_sound() and @history == (old @history).with_drawing(start, drawn)
  claim @has_ended == (old @has_ended or drawn is none)

  if drawn is some(cost) { @add_frame(start, cost) } else { @has_ended = true }
}

// Whether it's worth trying a forecast from here. With a margin, any cost can move the next start.
internal fn Stepper.is_foreseeable(self) -> Bool {
  @starter.margin is none
    and not @has_ended
    and not @was_slow
    and @chain.showing > 0
    and @display.can_keep_beat()
}

internal spec fn Stepper.has_just_refreshed(self) -> Bool {
  @history.ledger.refreshed_at == @now < @display.beat.at
}

// Takes all the steps that a forecast has been followed for, since it was made from this stepper.
internal fn Stepper.resume_after(edit self, forecast: Forecast) {
  proved require forecast.is_sound() and identical(forecast.schedule.stepper, self)
  proved require forecast.is_start_next()
  claim @is_sound() and @history == forecast.history
  claim every start: Start {
    if forecast.awaits(start) { @awaits(start) }
  }

  proof start_is_in_time(forecast.schedule, forecast.next)
  proof costs_dont_matter(@starter, @history.terms(), @history.costs, forecast.history.costs)
  new_frames = forecast.next - @chain.size
  forecast.measure(@chain.showing - 1, edit @meter)
  @timetable.skip(new_frames)
  @game.skip(new_frames)
  if forecast.refreshes > 0 { @now = @display.record_beats(forecast.refreshes) }

  latest = forecast.schedule.times(forecast.next - 1)
  @now = max(@now, latest.started)
  @console_free = latest.ready

  forecast.update_chain(edit @chain)
  @history = forecast.history
  proof chain_is_restored(forecast.schedule, forecast.progress(), @history.ledger, @chain)
}

// What's on screen now.
internal fn Stepper.picture(self) -> Picture { @chain.picture() }

internal fn Stepper.counts(self) -> Counts {
  proved require @is_sound()
  claim @history.ledger.has_counts(result)
  claim result.shown + result.blended + result.dropped + result.waiting == result.made

  @chain.counts()
}

internal fn Stepper.time_lost(self) -> Int {
  proved require @is_sound()
  claim result == @plan.frames.tick_time(@frames_lost())
  claim @history.ledger.has_slow_frame or result == 0

  @timetable.time_since(@game)
}

// Returns the console's next start, unless the display refreshes first. The console wins a tie, so
// that a frame that takes no time needs no lead.
internal fn Stepper.next_start(edit self) -> Start? {
  proved require @is_sound()
  claim @is_sound()
  claim if result is some(start) {
    @awaits(start) and @history == (old @history).with_loan(start.buffer)
  } else {
    @history == old @history and @can_refresh()
  }

  claim never allocates

  at = max(@next_due() - @starter.head_start, max(@console_free, @now))

  // The first comparison only saves time, since no refresh is sooner than the earliest.
  if @has_ended or (at > @display.earliest and at > @refresh_time()) { return none }

  if @chain.size == buffer_count {
    // A waiting frame is only given up if the next refresh is sure to pass it over.
    is_passed_over = @chain.showing < 2 and @has_arrived(@chain.showing + 1, @display.earliest)
    if not is_passed_over {
      proof wait_is_short(self)
      return none
    }

    // No refresh will tell the display of this frame, and its recovery counts dropped ones too.
    @display.count_frame(@chain.times(@chain.showing))
    @chain.drop_oldest_waiting()
  }

  source = @chain.next_source()
  @history = proof_only(@history.with_loan(source.buffer))
  Start { at, frame: source.frame, buffer: source.buffer }
}

// Waiting for a buffer loses no time, since each frame is due a period or more after the one
// before.
proof fn wait_is_short(stepper: Stepper) {
  spec chain = stepper.chain

  require stepper.is_sound() and chain.size == buffer_count
  require if chain.showing < 2 {
    stepper.display.earliest < chain.slots[chain.showing + 1].times.arrival(stepper.fade)
  }

  claim stepper.can_refresh()

  unfold stepper.is_sound()
  slots = stepper.chain.slots
  ticks_are_in_order(stepper.plan.frames, slots[0].source.frame, slots[1].source.frame)
  ticks_are_in_order(stepper.plan.frames, slots[1].source.frame, slots[2].source.frame)
  ticks_are_in_order(stepper.plan.frames, slots[2].source.frame, stepper.chain.made)
}

proof fn awaited_start_is_allowed(stepper: Stepper, start: Start) {
  require stepper.is_sound() and stepper.awaits(start)
  claim stepper.history.may_start(start)

  ticks_are_in_order(stepper.plan.frames, start.frame, stepper.timetable.exact.ticks)
}

inline fn Stepper.add_frame(edit self, start: Start, cost: Nanoseconds) {
  proved require @is_sound() and @awaits(start)
  claim @is_sound() and @history == (old @history).with_frame(start, cost)
  claim never allocates

  proof awaited_start_is_allowed(self, start)
  if @was_slow { @limit_lateness(start.at) }

  @history = proof_only(@history.with_frame(start, cost))
  @now = start.at
  @console_free = start.at + cost
  @was_slow = cost > @timetable.period
  @chain.add(Times { started: @now, ready: @console_free, due: @next_due(), game_time: @game.at })
  @timetable.tick()
  @game.tick()
  @starter.record_cost(cost)
}

// Time is only lost if a slow frame ended beyond the limit. A mix can make the console late too, by
// holding its buffers, but that wait is short and doesn't add up.
fn Stepper.limit_lateness(edit self, next_start: Int) {
  proved require @is_sound() and @was_slow
  claim @is_sound()

  lateness = @console_free - @next_due()
  if i128(lateness) <= i128(@max_catch_up) * @timetable.period { return }

  // Skipping whole ticks keeps the timetable in step with the display.
  @timetable.skip_to(next_start - @lead)
}

fn Stepper.next_due(self) -> Int { @timetable.at + @lead }

fn Stepper.refresh_time(self) -> Int {
  if @chain.showing == @chain.size { return @display.next_time(@now, @next_due(), none) }
  next = @chain.times(@chain.showing)
  @display.next_time(@now, next.due, next.ready)
}

// Shows the newest frame that has arrived, or else the newest that's on screen already, and mixes
// in the one after it if that's fading in.
internal fn Stepper.refresh(edit self) -> Refresh {
  proved require @is_sound() and @can_refresh()
  claim (old @history).ledger.may_refresh(result)
  claim @is_sound() and @history == (old @history).with_refresh(result) and @has_just_refreshed()
  claim never allocates

  @now = @refresh_time()

  position = @newest_arrival()
  @display.record_refresh(@now, @chain.slots[@chain.showing..position + 1])
  if position >= 0 {
    weight = @weight(position + 1)
    @measure_new_frames(position, weight)
    @chain.show(position, weight)
  }

  refresh = Refresh { at: @now, picture: @chain.picture() }
  prove @history.ledger.may_refresh(refresh)
  @history = proof_only(@history.with_refresh(refresh))
  prove @chain.matches(@history.ledger)
  prove @chain.counts_like(@history.ledger)
  prove @meter.matches(@history.ledger)
  refresh
}

// The position of the newest frame that has arrived or is on screen already, or -1 if there's none.
fn Stepper.newest_arrival(self) -> Int {
  claim @chain.showing - 1 <= result < @chain.size
  claim result < @chain.showing or @chain.slots[result].times.arrival(@fade) <= @now
  claim result + 1 == @chain.size or @chain.slots[result + 1].times.arrival(@fade) > @now

  var position = @chain.showing - 1
  while position + 1 < @chain.size and @has_arrived(position + 1, @now) { position += 1 }
  position
}

fn Stepper.measure_new_frames(edit self, position: Int, weight: u8) {
  if position >= @chain.showing { @meter.record_appearance(@chain.times(position), @now) }
  if weight > 0 {
    older_share = @display.period() * (256 - Int(weight)) / 256
    @meter.record_appearance(@chain.times(position + 1), @now + older_share)
  }
}

// Whether the frame at a position in the chain is finished and has faded in by some time.
fn Stepper.has_arrived(self, position: Int, at: Int) -> Bool {
  times = @chain.times(position)
  times.ready <= at and times.due + @fade <= at
}

// How far a frame that hasn't arrived has faded in, in 256ths.
fn Stepper.weight(self, position: Int) -> u8 {
  if position == @chain.size { return 0 }
  times = @chain.times(position)
  if times.ready > @now or times.due >= @now { 0 } else { u8((@now - times.due) * 256 / @fade) }
}
