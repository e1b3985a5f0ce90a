import ./fixtures { extreme_rates, game_boy, hz, nes, pal_nes }
import ./rates { Rate }

fn expect_same_ticks(take ticker: Ticker) {
  origin = ticker.at + 5
  ruler = Ruler.new(ticker, origin) else panic("there's no ruler")
  for n in 0..tick_count {
    expect origin + ruler.tick(n) == ticker.at
    ticker.tick()
  }
}

test "a ruler gives its ticker's times, up to the largest denominator" {
  rate = each(each(extreme_rates), game_boy, nes, pal_nes, hz(60), hz(144))
  expect_same_ticks(Ticker.new(rate.pace(times: each(1, 4)), 0))
}

test "a ruler can start at any tick" (rate: Rate, ticks: u16) {
  var ticker = Ticker.new(rate.pace(), 0)
  ticker.skip(ticks)
  expect_same_ticks(ticker)
}

test "a ticker that's too fine, too slow or too far away has no ruler" {
  expect Ruler.new(Ticker.new(extreme_rates[2].pace(times: 5), 0), 0) is none
  expect Ruler.new(Ticker.new(hz(1).pace(over: 3), 0), 0) is none
  expect Ruler.new(Ticker.new(hz(60).pace(), 0), 1 << 41) is none
}
