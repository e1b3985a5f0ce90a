// Works out a run's delay and stutter, from when each frame appears.
import ./buffers { Times }
import ./ledgers { Ledger }
import ./planning { Plan }
import ./rulers { Offset }
import ./rules { Terms }

// Times are in nanoseconds, and are 0 until there's something to measure. Dropped frames have no
// delay, and show up as judder in the next frame that appears. A frame that fades in counts as
// appearing when a clean cut would have given it the same light.
pub data Figures {
  // From a frame's start, when the game reads its controls, until it appears.
  mean_delay: Int,
  worst_delay: Int,
  // How much the real time between two frames' appearances differs from the game time between them,
  // or how much longer it is than a turn, if that's more. A turn is the planned period of a frame
  // or of a refresh, whichever is longer. Judder is what makes smooth scrolling jerk or freeze.
  mean_judder: Int,
  worst_judder: Int,
  // How many times the judder was over 30% of a frame.
  stutters: Int,
}

internal type Meter {
  stutter_limit: Int,
  turn: Int,
  delay: Series = Series {},
  judder: Series = Series {},
  pub readonly stutters: Int = 0,
  pub readonly latest: Appearance? = none,
}

internal data Appearance { at: Int, game_time: Int }

// Whether it has a stutter for each freeze so far, and is timing the picture that's up now.
internal spec fn Meter.matches(self, ledger: Ledger) -> Bool {
  @has_terms(ledger.terms)
    and @stutters >= ledger.freezes
    and (ledger.picture is :blank
      or (@latest is some(latest) and latest.at <= ledger.appeared_by()))
}

spec fn Meter.has_terms(self, terms: Terms) -> Bool {
  @turn == terms.turn() and 0 <= @stutter_limit <= terms.longest_overstay()
}

// Two frames that appear further apart than this make a stutter.
internal spec fn Meter.longest_gap(self) -> Int { @turn + @stutter_limit }

internal spec fn count_gaps(times: [Offset], longer_than: Int) -> Int {
  last = times.size - 1
  if last < 1 { return 0 }
  count_gaps(times[..last], longer_than) + Int(times[last] - times[last - 1] > longer_than)
}

internal fn Meter.new(plan: Plan) -> Meter {
  Meter { stutter_limit: plan.stutter_limit(), turn: plan.turn() }
}

internal fn Meter.record_appearance(edit self, frame: Times, at: Int) {
  @delay.add(at - frame.started)

  if @latest is some(previous) {
    judder = judder_of(at - previous.at, frame.game_time - previous.game_time, @turn)
    @judder.add(judder)
    if judder > @stutter_limit { @stutters += 1 }
  }

  @latest = Appearance { at, game_time: frame.game_time }
}

// Records the frames that follow the latest one. Each list starts with that one, and may count its
// times from any moment, so long as the first two lists use the same.
internal simd fn Meter.record_following(
  edit self,
  starts: [Offset],
  appearances: [Offset],
  game_times: [Offset],
) {
  require 1 <= starts.size <= 1024, appearances.size == starts.size, game_times.size == starts.size
  claim @stutters >= old @stutters + count_gaps(appearances, @longest_gap())
  claim old @latest is some(before)
    and @latest is some(after)
    and after.at - before.at == appearances[starts.size - 1] - appearances[0]

  (turn, limit) = (Offset(@turn), @stutter_limit)
  var total_delay = 0, worst_delay = 0, total_judder = 0, worst_judder = 0, stutters = 0
  for i in 1..starts.size {
    delay = appearances[i] - starts[i]
    judder = judder_of(appearances[i] - appearances[i - 1], game_times[i] - game_times[i - 1], turn)
    (total_delay, worst_delay) = (total_delay + delay, max(worst_delay, delay))
    (total_judder, worst_judder) = (total_judder + judder, max(worst_judder, judder))
    stutters += Int(judder > limit)
  }

  count = starts.size - 1
  @delay.add_all(Series { count, total: total_delay, worst: worst_delay })
  @judder.add_all(Series { count, total: total_judder, worst: worst_judder })
  @stutters += stutters

  edit latest = @latest else panic("no frame has appeared")
  latest.at += appearances[count] - appearances[0]
  latest.game_time += game_times[count] - game_times[0]
}

// Motion is smooth for as long as the screen keeps pace with the game, and no picture overstays.
inline fn judder_of(real_time: Int, game_time: Int, turn: Int) -> Int {
  max((real_time - game_time).abs(), real_time - turn)
}

internal fn Meter.figures(self) -> Figures {
  Figures {
    mean_delay: @delay.mean(),
    worst_delay: @delay.worst,
    mean_judder: @judder.mean(),
    worst_judder: @judder.worst,
    stutters: @stutters,
  }
}

type Series { count: Int = 0, total: Int = 0, worst: Int = 0 }

fn Series.add(edit self, value: Int) { @add_all(Series { count: 1, total: value, worst: value }) }

fn Series.add_all(edit self, more: Series) {
  @count += more.count
  @total += more.total
  @worst = max(@worst, more.worst)
}

fn Series.mean(self) -> Int {
  if @count == 0 { 0 } else { @total / @count }
}
