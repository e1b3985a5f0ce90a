// While frames are on time, what they cost makes no difference to when they're started or shown. A
// schedule has those times for many frames, along with the most that each may cost. They're worked
// out all at once, in vector code.
//
// It only covers play in which every frame is seen, each first at a refresh of its own, and the
// display keeps to its beat. Everything else is left to the stepper.
import ./buffers { BufferIndex, Chain, Source, Times, buffer_count }
import ./guessing { BeatGuess }
import ./rulers { Offset, Period, Ruler, ShortOffset }
import ./rules { Terms }
import ./stepping { Start, Stepper }

internal const horizon = 128

// Frames are numbered from the oldest that was in a buffer when the schedule was made.
internal type Position = Int where 0 <= it < horizon

// Its offsets are counted from its first refresh, which is at `origin`.
internal type Schedule {
  pub readonly origin: Int = 0,
  pub readonly first_frame: Int = 0,
  // Frames take these in rotation.
  pub readonly buffers: [BufferIndex; buffer_count] = [0, 1, 2],
  pub readonly beat: Ruler = Ruler.zero(),
  pub readonly due: Ruler = Ruler.zero(),
  pub readonly game_origin: Int = 0,

  pub readonly starts: [Offset; horizon] = [0; horizon],
  // The most that each frame may cost. One that was already made has its real cost.
  pub readonly budgets: [Int; horizon] = [0; horizon],
  // The first refresh that shows each frame, and its weight there, which is 0 for a clean cut.
  pub readonly debuts: [Offset; horizon] = [0; horizon],
  pub readonly weights: [u8; horizon] = [0; horizon],
  // The refresh at which each frame takes over, so that the one before it gives up its buffer.
  pub readonly takeovers: [Offset; horizon] = [0; horizon],
  // When a clean cut would give each frame the same light.
  pub readonly appearances: [Offset; horizon] = [0; horizon],
  pub readonly game_times: [Offset; horizon] = [0; horizon],

  // The first frame that's left to the stepper.
  pub readonly end: Position = 0,
  // What it was made from.
  pub readonly stepper: ProofOnly<Stepper>,
}
  claim @buffers[0] != @buffers[1] and @buffers[1] != @buffers[2] and @buffers[0] != @buffers[2]

// Whether its tables carry on from its stepper, and agree with each other.
internal spec fn Schedule.is_sound(self) -> Bool {
  opaque

  claim if result { @continues_stepper() }

  chain = @stepper.chain
  @continues_stepper()
    and (every i in chain.showing..horizon { @has_debut(i) })
    and (every i in chain.size..horizon { @has_start(i) })
    and (every i in chain.size..@end { @has_budget(i) })
    and every i in 2..@end { @debuts[i - 1] < @debuts[i] }
}

internal spec fn Schedule.continues_stepper(self) -> Bool {
  (chain, beat) = (@stepper.chain, @stepper.display.beat)
  @stepper.is_foreseeable()
    and @stepper.has_just_refreshed()
    and @origin == beat.at
    and @beat.exact == beat.exact.since(@origin)
    and @due.exact == @stepper.timetable.exact.after(-chain.size).since(@origin - @stepper.lead)
    and chain.size < @end
    and chain.made == @first_frame + chain.size
    and @buffers == chain.buffers()
    and (every i in 0..chain.size { @has_times(i, chain.slots[i].times) })
    and chain.slots[0].source.frame == @first_frame
    and (every i in chain.showing..chain.size { @finish(i) <= @debuts[i] })
    and (@stepper.meter.latest is some(latest)
      and latest.at == @origin + @appearances[chain.showing - 1])
    and @origin + @takeovers[0] == @stepper.now < @origin + @onset(chain.showing)
    and if chain.picture() is :mix(mix) { @takeovers[1] == 0 and @weights[1] == mix.weight }
}

internal spec fn Schedule.has_times(self, i: Position, times: Times) -> Bool {
  times.started == @origin + @starts[i] and times.ready == @origin + @finish(i)
}

// A frame's debut is at the first beat that could show it. If that's a mix, it takes over at the
// next.
internal spec fn Schedule.has_debut(self, i: Position) -> Bool {
  is_mixed = @weights[i] > 0
  @debuts[i] == @beat.exact.time(@debut_beat(i))
    and @takeovers[i] == @beat.exact.time(@debut_beat(i) + Int(is_mixed))
    and @debuts[i] <= @appearances[i] <= @debuts[i] + (if is_mixed { @beat.period } else { 0 })
    and if is_mixed { @debuts[i] - @due.exact.time(i) < @stepper.fade }
}

// A frame starts by the timetable, once it has a buffer and the console is free.
internal spec fn Schedule.has_start(self, i: Position) -> Bool {
  var start = @due.exact.time(i) - @stepper.lead
  if i >= 2 { start = max(start, @takeovers[i - 2]) }
  if i == @stepper.chain.size {
    start = max(start, max(@stepper.console_free, @stepper.now) - @origin)
  }

  @starts[i] == start
}

internal spec fn Schedule.has_budget(self, i: Position) -> Bool {
  i + 1 < horizon and @finish(i) <= min(@debuts[i], @starts[i + 1]) and @budgets[i] <= @due.period
}

// When a frame could first be seen.
internal spec fn Schedule.onset(self, i: Int) -> Int {
  @due.exact.time(i) + @stepper.fade.ceil_div(256)
}

internal spec fn Schedule.debut_beat(self, i: Int) -> Int { @beat.exact.ticks_until(@onset(i)) }

// When a frame is finished, if it uses all of its budget.
internal spec fn Schedule.finish(self, i: Position) -> Int { @starts[i] + @budgets[i] }

internal spec fn Schedule.terms(self) -> Terms { @stepper.history.terms() }

internal spec fn Schedule.buffer(self, i: Int) -> BufferIndex {
  @buffers[i.floor_mod(buffer_count)]
}

internal spec fn Schedule.has_source(self, i: Int, source: Source) -> Bool {
  source.frame == @first_frame + i and source.buffer == @buffer(i)
}

internal spec fn Schedule.starts_with(self, i: Position, start: Start) -> Bool {
  start.frame == @first_frame + i
    and start.buffer == @buffer(i)
    and start.at == @origin + @starts[i]
}

// Whether a chain holds just these frames, and its free buffers are those of the next ones.
internal spec fn Schedule.fills(self, chain: Chain, from: Int, to: Int) -> Bool {
  0 <= from <= to < horizon
    and chain.size == to - from
    and chain.made == @first_frame + to
    and (every i in 0..buffer_count { chain.slots[i].source.buffer == @buffer(from + i) })
    and every i in 0..chain.size {
      chain.slots[i].source.frame == @first_frame + from + i
        and @has_times(from + i, chain.slots[i].times)
        and chain.slots[i].times.due == @origin + @due.exact.time(from + i)
    }
}

internal fn Schedule.new(stepper: Stepper) -> Schedule { Schedule { stepper: proof_only(stepper) } }

// What a schedule starts from, in the narrow ranges that vector code needs. The offsets are counted
// from the stepper's next beat, and the rulers of frames begin with the oldest in a buffer.
type Outset {
  beat: Ruler,
  due: Ruler,
  game_origin: Int,
  game: Ruler,
  lead: ShortOffset,
  fade: Period,
  // How long after it's due a frame could first be seen, which is once it has faded in by a 256th.
  onset: Period,
  guess: BeatGuess,
  now: Offset,
  latest_appearance: Offset,
}

// Returns none if anything is too large or too fine for its range.
inline fn Outset.new(stepper: Stepper) -> Outset? {
  origin = stepper.display.beat.at
  beat = try Ruler.new(stepper.display.beat, origin)
  due = try Ruler.new(stepper.timetable.skipped(-stepper.chain.size), origin - stepper.lead)
  game = stepper.game.skipped(-stepper.chain.size)
  fade = Period(stepper.fade)
  onset = Period(fade.ceil_div(256))
  latest = try stepper.meter.latest
  Outset {
    beat,
    due,
    game_origin: game.at,
    game: try Ruler.new(game, game.at),
    lead: try ShortOffset.of(stepper.lead),
    fade,
    onset,
    guess: try BeatGuess.new(due, beat, onset),
    now: try Offset.of(stepper.now - origin),
    latest_appearance: try Offset.of(latest.at - origin),
  }
}

// Whether the next frame to be shown could have been seen by now, had it been ready.
inline fn Outset.is_overdue(self, next: Position) -> Bool { @due.tick(next) + @onset <= @now }

// Looks ahead from a stepper that's just refreshed and is on time. Returns false if it can't.
internal simd fn Schedule.make(edit self, stepper: Stepper) -> Bool {
  claim if result { identical(@stepper, stepper) }
  claim if result and stepper.is_foreseeable() and stepper.has_just_refreshed() { @is_sound() }

  chain = stepper.chain
  if chain.has_gap() { return false }
  outset = Outset.new(stepper) else return false
  if outset.is_overdue(chain.showing) { return false }

  // Whole tables are quickest to fill, so the frames that are already made are put right afterward.
  @start_from(stepper, outset)
  @find_game_times(outset.game)
  @find_debuts(outset.guess, outset.onset, outset.fade)
  @copy_picture(chain, outset)
  @find_starts(outset.lead, chain.size, Offset(max(stepper.console_free - @origin, outset.now)))
  @find_budgets()
  @find_end()
  chain.size < @end and @are_ready_for_debuts(chain) and @copy_made_frames(chain)
}

inline fn Schedule.start_from(edit self, stepper: Stepper, outset: Outset) {
  @stepper = proof_only(stepper)
  (@origin, @game_origin) = (stepper.display.beat.at, outset.game_origin)
  (@beat, @due) = (outset.beat, outset.due)
  @first_frame = stepper.chain.made - stepper.chain.size
  @buffers = stepper.chain.buffers()
}

inline fn Schedule.find_game_times(edit self, game: Ruler) {
  for i in 0..horizon { @game_times[i] = game.tick(i) }
}

inline fn Schedule.find_debuts(edit self, guess: BeatGuess, onset: Period, fade: Period) {
  proved require guess.suits(@due.exact, @beat.exact, onset)
  proved require fade == @stepper.fade and onset == fade.ceil_div(256)
  claim every i in 0..horizon { @has_debut(i) }

  (beat, dues) = (@beat, @due)
  if fade == 0 {
    for i in 0..horizon {
      debut = beat.tick(guess.first_beat(beat, i, dues.tick(i)))
      (@debuts[i], @takeovers[i], @appearances[i], @weights[i]) = (debut, debut, debut, 0)
    }

    return
  }

  for i in 0..horizon {
    due = dues.tick(i)
    refresh = guess.first_beat(beat, i, due + onset)
    debut = beat.tick(refresh)
    is_mixed = debut - due < fade
    @debuts[i] = debut
    @takeovers[i] = beat.tick(refresh + Int(is_mixed))

    // Vectors can only divide floats. These numbers are small enough for that to be exact.
    share = (F64((debut - due) * 256) / F64(fade)).to_int_clamped(1, 255)
    weight = if is_mixed { share } else { 0 }
    @weights[i] = u8(weight)
    @appearances[i] = if is_mixed { debut + beat.period * (256 - weight) / 256 } else { debut }
  }
}

// Fills in what has really happened to the frames on screen. The oldest has taken over by now.
inline fn Schedule.copy_picture(edit self, chain: Chain, outset: Outset) {
  @takeovers[0] = outset.now
  @appearances[chain.showing - 1] = outset.latest_appearance

  // A mix is only up for one refresh, so its newer frame has just had its debut, and takes over at
  // the next beat.
  if chain.picture() is :mix(mix) {
    (@debuts[1], @weights[1]) = (outset.now, mix.weight)
    @takeovers[1] = @beat.tick(0)
  }
}

// A frame starts by the timetable, once it has a buffer. The budgets see to it that the console is
// free by then, so only the next frame can have to wait for that.
inline fn Schedule.find_starts(edit self, lead: ShortOffset, next: Position, console_free: Offset) {
  proved require lead == @stepper.lead and next == @stepper.chain.size and next > 0
  proved require console_free == max(@stepper.console_free, @stepper.now) - @origin
  claim every i in next..horizon { @has_start(i) }

  dues = @due
  @starts[1] = Offset(dues.tick(1) - lead)
  for i in 2..horizon { @starts[i] = max(dues.tick(i) - lead, @takeovers[i - 2]) }
  @starts[next] = max(@starts[next], console_free)
}

// A frame is on time if it isn't slow, is ready for its debut, and doesn't hold up the next one.
inline fn Schedule.find_budgets(edit self) {
  claim every i in 1..horizon - 1 { @has_budget(i) }

  period = @due.period
  for i in 1..horizon - 1 {
    @budgets[i] = min(min(@debuts[i], @starts[i + 1]) - @starts[i], period)
  }
}

// It ends at the first frame that has no refresh of its own for its debut. Frame 0 is on screen
// already, so it can't be in the way of frame 1.
inline fn Schedule.find_end(edit self) {
  claim every i in 2..@end { @debuts[i - 1] < @debuts[i] }

  var end: Position = horizon - 1
  for i in 2..horizon - 1 {
    end = min(end, if @debuts[i] > @debuts[i - 1] { horizon - 1 } else { i })
  }

  @end = end
}

// Whether the frames that are already waiting are on time too.
fn Schedule.are_ready_for_debuts(self, chain: Chain) -> Bool {
  for i in chain.showing..chain.size {
    if chain.times(i).ready > @origin + @debuts[i] { return false }
  }

  true
}

// Gives the frames in buffers their real starts, or returns false if one is too long ago. `times`
// takes a frame to use all of its budget, so each of these has just what it really cost.
fn Schedule.copy_made_frames(edit self, chain: Chain) -> Bool {
  for i in 0..chain.size {
    times = chain.times(i)
    @starts[i] = Offset.of(times.started - @origin) else return false
    @budgets[i] = times.ready - times.started
  }

  true
}

internal inline fn Schedule.source(self, position: Position) -> Source {
  Source { frame: @first_frame + position, buffer: @buffers[position % buffer_count] }
}

internal inline fn Schedule.start(self, position: Position) -> Start {
  source = @source(position)
  Start { at: @origin + @starts[position], frame: source.frame, buffer: source.buffer }
}

// A frame's cost isn't kept, so it's taken to have used all of its budget.
internal fn Schedule.times(self, position: Position) -> Times {
  started = @origin + @starts[position]
  Times {
    started,
    ready: started + @budgets[position],
    due: @origin + @due.tick(position),
    game_time: @game_origin + @game_times[position],
  }
}

// Whether a frame has the screen to itself before the next one's debut.
internal inline fn Schedule.is_ever_alone(self, position: Position) -> Bool {
  @takeovers[position] < @debuts[position + 1]
}

// How many of the frames before a position have the screen to themselves.
internal spec fn Schedule.alone_before(self, i: Int) -> Int {
  if i <= 0 or i >= horizon { return 0 }
  if i == 1 { return Int(@stepper.chain.was_oldest_alone()) }
  @alone_before(i - 1) + Int(@takeovers[i - 1] < @debuts[i])
}

internal simd fn Schedule.count_alone(self, from: Position, to: Position) -> Int {
  proved require 1 <= from <= to
  claim result == @alone_before(to) - @alone_before(from)

  var count = 0
  for i in from..to { count += Int(@is_ever_alone(i)) }
  count
}
