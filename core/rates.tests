import ./fixtures { game_boy }

test "a ticker spreads its spare nanoseconds out" {
  var ticker = Ticker.new(Rate { count: 60 }.pace(), 0), times = List<Int>()
  for _ in 0..3 {
    ticker.tick()
    times.push(ticker.at)
  }

  expect times == [16_666_666, 33_333_333, 50_000_000]
}

test "a Game Boy's frames haven't drifted after an hour" {
  var ticker = Ticker.new(game_boy.pace(), 0)
  for _ in 0..262_144 { ticker.tick() }
  expect ticker.at == 4389 * nanoseconds_per_second
}

test "each tick is its exact time, rounded down" (rate: Rate, times: Factor, over: Factor) {
  var ticker = Ticker.new(rate.pace(times, over), 7)
  for n in 1..=50 {
    ticker.tick()
    exact = i128(n) * 1_000_000_000 * rate.seconds * over / (i128(rate.count) * times)
    expect ticker.at == 7 + exact
  }
}

test "paces are compared by value" {
  sixty = Rate { count: 60 }.pace()
  also_sixty = Rate { count: 30 }.pace(times: 4, over: 2)
  expect sixty.is_at_most(also_sixty) and also_sixty.is_at_most(sixty)
  expect game_boy.pace().is_at_most(sixty) and not sixty.is_at_most(game_boy.pace())
}

// A ticker has no `==`, because of its proof-only field. These are all its other fields.
fn state(ticker: Ticker) -> [Int; 5] {
  [ticker.at, ticker.period, ticker.fraction, ticker.denominator, ticker.carry]
}

test "skipping is the same as ticking, and can be undone" (rate: Rate, ticks: u8) {
  first = Ticker.new(rate.pace(), 7)
  var ticked = copy first, skipped = copy first
  for _ in 0..ticks { ticked.tick() }
  skipped.skip(ticks)
  expect state(skipped) == state(ticked)
  skipped.skip(-Int(ticks))
  expect state(skipped) == state(first)
}

test "skipping to a moment stops at the first tick that's no sooner" (
  rate: Rate,
  times: Factor,
  moment: Nanoseconds,
) {
  var ticker = Ticker.new(rate.pace(times, over: times), 0)
  ticker.skip_to(moment)
  expect ticker.skipped(-1).at < moment <= ticker.at

  var again = Ticker.new(rate.pace(times, over: times), 0)
  again.skip_to(ticker.at)
  again.skip_to(0)
  expect state(again) == state(ticker)
}
