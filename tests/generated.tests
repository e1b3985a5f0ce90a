// Runs generated consoles, displays and costs.
import pacer { Display, Nanoseconds, PartsPerMillion, Rate, Settings }
import ./runs { audited_run }

type Hertz = u32 where 10 <= it <= 250
type Micros = Int where 0 <= it <= 60_000

// A rate of `whole + extra / 256` Hz.
type Speed { whole: Hertz, extra: u8 }

fn Speed.rate(self) -> Rate { Rate { count: @whole * 256 + u32(@extra), seconds: 256 } }

type Setup {
  console: Speed,
  display: Speed,
  other_limit: Speed?,
  tolerance: PartsPerMillion,
  may_blend: Bool,
  lead: Micros?,
}

fn Setup.settings(self) -> Settings {
  (a, b) = (@display.rate(), (@other_limit else @display).rate())
  (slowest, fastest) = if a.count <= b.count { (a, b) } else { (b, a) }
  Settings {
    console: @console.rate(),
    display: Display { slowest, fastest },
    tolerance: @tolerance,
    may_blend: @may_blend,
    lead: @lead.map(micros => nanoseconds(micros)),
  }
}

fn nanoseconds(micros: Micros) -> Nanoseconds { micros * 1000 }

test "every run keeps the rules" (setup: Setup, costs: List<Micros>) {
  _ = audited_run(setup.settings(), costs.repeat(3).map(cost => nanoseconds(cost)))
}
