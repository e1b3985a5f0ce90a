// Settings that tests in several files start from.
import pacer { Settings }
import /core/fixtures { fixed, hz, nes, variable }
import ./runs { ms }

pub const fifty_on_fifty = Settings { console: hz(50), display: fixed(50), tolerance: 0 }

// A display that waits, with 5 ms of room and plenty of speed to spare.
pub const fifty_on_40_to_100 = Settings { ..fifty_on_fifty, display: variable(40, 100) }

// These displays wait too, but they're planned at their top rate, so they can't gain on their beat.
pub const nes_on_48_to_60 = Settings {
  console: nes,
  display: variable(48, 60),
  tolerance: 5000,
  lead: 6 * ms,
}

pub const nes_on_40_to_60 = Settings { ..nes_on_48_to_60, display: variable(40, 60) }
pub const thirty_with_no_lead = Settings { ..nes_on_40_to_60, console: hz(30), lead: 0 }
