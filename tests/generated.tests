// Runs generated consoles, displays and costs.
import pacer { Display, Nanoseconds, Pacer, PartsPerMillion, Picture, Player, Rate, Settings }
import random
import pacer/pixels { blend_pixel }
import /core/fixtures { Jammed }
import ./helpers/audit { tick_time }
import ./helpers/runs { audited_run, frame_period, steady }

type Hertz = u32 where 10 <= it <= 250
type Micros = Int where 0 <= it <= 60_000
type ShortStretch = Int where 1 <= it <= 8

// A rate of `whole + extra / 256` Hz.
type Speed { whole: Hertz, extra: u8 }

fn Speed.rate(self) -> Rate { Rate { count: @whole * 256 + u32(@extra), seconds: 256 } }

type Setup {
  console: Speed,
  display: Speed,
  other_limit: Speed?,
  tolerance: PartsPerMillion,
  may_blend: Bool,
  lead: Micros?,
  max_catch_up: u8,
  margin: Micros,
  stretch: ShortStretch,
}

// Each setup is tried with and without its margin.
fn Setup.settings(self) -> Settings {
  (a, b) = (@display.rate(), (@other_limit else @display).rate())
  (slowest, fastest) = if a.count <= b.count { (a, b) } else { (b, a) }
  Settings {
    console: @console.rate(),
    display: Display { slowest, fastest },
    tolerance: @tolerance,
    may_blend: @may_blend,
    lead: @lead.map(micros => nanoseconds(micros)),
    max_catch_up: @max_catch_up,
    margin: if each(false, true) { nanoseconds(@margin) } else { none },
    stretch: @stretch,
  }
}

fn nanoseconds(micros: Micros) -> Nanoseconds { micros * 1000 }

test "every run keeps the rules" (setup: Setup, costs: List<Micros>) {
  _ = audited_run(setup.settings(), costs.repeat(3).map(cost => nanoseconds(cost)))
}

test "a host that keeps up loses no time" (setup: Setup, loads: [u8; 16]) {
  // Few setups both blend and forbid catching up, so each is tried that way too.
  strict = Setup { ..setup, tolerance: 0, may_blend: true, max_catch_up: 0 }
  settings = each(setup, strict).settings()
  period = frame_period(settings)
  costs = loads.repeat(20).map(load => Nanoseconds(period - period * load / 255))
  report = audited_run(settings, costs)
  expect report.time_lost == 0

  // The game is never far behind a console that runs as slowly as the tolerance allows.
  slowest_speed = F64(settings.console.count) / 256.0 * (1.0 - F64(settings.tolerance) / 1e6)
  for start in report.starts {
    expect F64(start.at - report.refreshes[0].at) / 1e9 * slowest_speed <= F64(start.frame + 2)
  }
}

test "the time lost only grows, and only when a slow frame ends" (
  setup: Setup,
  micros: List<Micros>,
) {
  costs = micros.map(cost => nanoseconds(cost)) + steady(10, 0)
  var pacer = Pacer.new(setup.settings())
  period = tick_time(pacer.plan.frames, 1)
  loop {
    before = pacer.time_lost()
    var has_slow_frame_ended = false
    refresh = pacer.next_refresh(start => {
      if start.frame > 0 and costs[start.frame - 1] > period { has_slow_frame_ended = true }
      costs.get(start.frame)
    })

    expect pacer.time_lost() == before or (has_slow_frame_ended and pacer.time_lost() > before)
    if refresh is none { break }
  }
}

fn color(frame: Int) -> u32 { u32.wrap(frame + 1) *% 0x9e37_79b1 }

fn color_of(picture: Picture) -> u32 {
  match picture {
    :blank => 0
    :single(source) => color(source.frame)
    :mix(mix) => blend_pixel(color(mix.older.frame), color(mix.newer.frame), mix.weight)
  }
}

test "a player's screen holds the pixels of the frames that the report names" (
  setup: Setup,
  micros: List<Micros>,
) {
  costs = micros.map(cost => nanoseconds(cost))
  settings = setup.settings()
  var player = Player.new(settings, 3), screen = [u32(7); 3]
  for expected in pacer.run(settings, costs).refreshes {
    refresh = player.next_refresh(edit screen, (frame, edit buffer) => {
      buffer.fill(color(frame))
      costs.get(frame)
    })

    expect refresh == expected and screen == [color_of(expected.picture); 3]
  }

  expect player.next_refresh(edit screen, (_, edit _buffer) => none) is none
}

test "what a failed drawing leaves in its buffer is never seen" (setup: Setup, loads: [u8; 16]) {
  settings = setup.settings()
  period = frame_period(settings)
  costs = loads.repeat(5).map(load => Nanoseconds(period * load / 240))
  var player = Player.new(settings, 1), screen = [u32(7)]
  for expected in pacer.run(settings, costs).refreshes {
    refresh = player.next_refresh(edit screen, (_, edit buffer) => {
      buffer.fill(0xdead)
      fail Jammed {}
    }) catch _ {
      player.next_refresh(edit screen, (frame, edit buffer) => {
        buffer.fill(color(frame))
        costs.get(frame)
      })
    }

    expect refresh == expected and screen == [color_of(expected.picture)]
  }
}

// What a drawing should be lent, if a wipe filled all three buffers at once. The screen gets a copy
// of each frame, which no wipe reaches.
type PlainPixels { buffers: [[u32; 3]; 3] = [[0; 3]; 3], frames: List<[u32; 3]> = [] }

fn PlainPixels.screen(self, picture: Picture) -> List<u32> {
  List.filled_by(3, i => match picture {
    :blank => u32(0)
    :single(source) => @frames[source.frame][i]
    :mix(mix) => blend_pixel(@frames[mix.older.frame][i], @frames[mix.newer.frame][i], mix.weight)
  })
}

test "wipes change what's lent, but not the pacing or a frame that's made" (
  setup: Setup,
  loads: [u8; 16],
  seed: u32,
) {
  settings = each(setup, Setup { ..setup, tolerance: 0, may_blend: true }).settings()
  period = frame_period(settings)
  costs = loads.repeat(5).map(load => Nanoseconds(period * load / 200))
  var player = Player.new(settings, 3), screen = [u32(7); 3]
  var unwiped = Pacer.new(settings), plain = PlainPixels {}, rng = random.new(seed)
  loop {
    var starts = List<pacer.Start>()
    expected = unwiped.next_refresh(start => {
      starts.push(start)
      costs.get(start.frame)
    })

    // Each try writes one pixel, even if it then fails or has no frame.
    loop {
      while rng.below(5) == 0 {
        wiped_to = if rng.below(4) == 0 { u32(0) } else { u32(rng.below(1 << 32)) }
        player.wipe(wiped_to)
        plain.buffers = [[wiped_to; 3]; 3]
      }

      refresh = player.next_refresh(edit screen, (frame, edit buffer) => {
        expect frame == starts[0].frame and buffer == plain.buffers[starts[0].buffer]
        buffer[rng.below(3)] = u32(rng.below(1 << 32))
        plain.buffers[starts[0].buffer].copy_from(buffer)
        if rng.below(4) == 0 { fail Jammed {} }
        plain.frames.push(plain.buffers[starts.remove(0).buffer])
        costs.get(frame)
      }) catch _ {
        continue
      }

      expect refresh == expected and starts.is_empty()
      break
    }

    wiped = player.pacer
    expect wiped.counts() == unwiped.counts() and wiped.figures() == unwiped.figures()
    expect wiped.time_lost() == unwiped.time_lost() and wiped.misses() == unwiped.misses()
    expect wiped.next_head_start() == unwiped.next_head_start()
    expect screen == plain.screen(unwiped.picture())
    if expected is none { break }
  }
}
