// Consoles, displays and a failure that several modules' tests use.
import ./planning { Display }
import ./rates { Rate }

pub const nes = Rate { count: 39_375_000, seconds: 655_171 }        // 60.0988 Hz
pub const game_boy = Rate { count: 4_194_304, seconds: 70_224 }     // 59.7275 Hz
pub const pal_nes = Rate { count: 53_203_425, seconds: 1_063_920 }  // 50.0070 Hz

pub const extreme_rates = [
  Rate { count: 1 },
  Rate { count: 1_000_000 },
  Rate { count: 0xffff_ffff, seconds: 0xffff_fffe },
  Rate { count: 0xffff_fffe, seconds: 4295 },
  Rate { count: 0xffff_ffff, seconds: 4295 },
]

pub fn hz(count: u32) -> Rate { Rate { count } }

// The rate whose period is `nanoseconds / over`.
pub fn with_period(nanoseconds: Int, over: u32 = 1) -> Rate {
  Rate { count: 1_000_000_000 * over, seconds: u32(nanoseconds) }
}

pub fn fixed(count: u32) -> Display { Display.fixed(hz(count)) }

pub fn variable(slowest: u32, fastest: u32) -> Display {
  Display { slowest: hz(slowest), fastest: hz(fastest) }
}

// What a test's drawing fails with.
pub data Jammed {}
