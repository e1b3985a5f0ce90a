// Finds the first beat at which each of a schedule's frames could be seen, without dividing.
import ./rates { ExactClock, reaches_moment, ticks_span_periods }
import ./rulers { Period, Ruler, TickIndex, tick_count }
import ./scheduling { Position, horizon }

// Which beat is nearest to the moment when each frame could first be seen, in 65,536ths. It only
// has to be right within half a beat, since the exact times then choose between that beat and the
// next.
internal type BeatGuess {
  first: Int where -(1 << 30) <= it <= 2 * max_step,
  step: Int where 0 <= it <= max_step,
}

const max_step = (tick_count / (horizon + 3)) << 16

internal fn BeatGuess.new(due: Ruler, beat: Ruler, onset: Period) -> BeatGuess? {
  proved require beat.exact.time(0) == 0
  claim if result is some(guess) { guess.suits(due.exact, beat.exact, onset) }

  // Measuring over many ticks takes in the fractions of their periods.
  many = tick_count - 1
  beats = beat.tick(many)
  step = ((due.tick(many) - due.tick(0)) << 16) / beats
  moment = due.tick(0) + onset
  first = (moment << 16) / beat.period + (1 << 15)
  if step > max_step or not -(1 << 30) <= first <= 2 * max_step { return none }

  // Its error grows steadily, so if it's near enough at both ends, it is for every frame.
  guess = BeatGuess { first, step }
  for position in [0, horizon - 1] {
    guessed = first + position * step
    (soonest, latest) = (moment + position * due.period, moment + position * (due.period + 1))
    if guessed * beat.period < latest << 16 { return none }
    if (guessed - (1 << 16)) * (beat.period + 1) >= soonest << 16 { return none }
  }

  prove every i in 0..horizon {
    brackets(beat.exact, guess.nearest(i), due.exact.time(i) + onset)
  } by {
    ticks_span_periods(due.exact.pace, due.exact.ticks, i)
    stays_near(first, step, beat.period, moment, due.period, i)
    is_bracketed(beat.exact, first + i * step, due.exact.time(i) + onset)
  }

  guess
}

internal spec fn BeatGuess.suits(self, due: ExactClock, beat: ExactClock, onset: Int) -> Bool {
  every i in 0..horizon { brackets(beat, @nearest(i), due.time(i) + onset) }
}

// Whether the first beat from a moment on is this one or the next.
spec fn brackets(beat: ExactClock, tick: Int, moment: Int) -> Bool {
  (tick == 0 or beat.time(tick - 1) < moment) and moment <= beat.time(tick + 1)
}

inline fn BeatGuess.nearest(self, position: Position) -> TickIndex {
  max(@first + position * @step, 0) >> 16
}

// The first beat that's no sooner than the moment when this frame could be seen.
internal inline fn BeatGuess.first_beat(self, beat: Ruler, position: Position, moment: Int) -> Int {
  spec is_suited = brackets(beat.exact, @nearest(position), moment)

  claim 0 <= result < tick_count - 1
  claim if is_suited { result == beat.exact.ticks_until(moment) }

  nearest = @nearest(position)
  proof {
    reaches_moment(beat.exact, moment, nearest - 1)
    reaches_moment(beat.exact, moment, nearest)
    reaches_moment(beat.exact, moment, nearest + 1)
  }

  nearest + Int(beat.tick(nearest) < moment)
}

proof fn stays_near(first: Int, step: Int, beat: Int, moment: Int, period: Int, i: Int) {
  require 0 <= i < horizon
  require is_near(first, beat, moment, moment)
  require is_near(
    first + (horizon - 1) * step,
    beat,
    moment + (horizon - 1) * period,
    moment + (horizon - 1) * (period + 1),
  )
  claim is_near(first + i * step, beat, moment + i * period, moment + i * (period + 1))
}

spec fn is_near(guessed: Int, beat: Int, soonest: Int, latest: Int) -> Bool {
  guessed * beat >= 65_536 * latest and (guessed - 65_536) * (beat + 1) < 65_536 * soonest
}

proof fn is_bracketed(beat: ExactClock, guessed: Int, moment: Int) {
  spec tick = max(guessed, 0) / 65_536

  require beat.time(0) == 0 and is_near(guessed, beat.pace.shortest_period(), moment, moment)

  claim brackets(beat, tick, moment)

  ticks_span_periods(beat.pace, beat.ticks, tick + 1)
  if tick > 0 { ticks_span_periods(beat.pace, beat.ticks, tick - 1) }
}
