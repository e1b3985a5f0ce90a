// The pacer that callers hold.
import ./buffers { Counts, Picture }
import ./measuring { Figures }
import ./planning { Plan, Settings }
import ./rates { Nanoseconds }
import ./stepping { Refresh, Start, Stepper }

pub type Pacer { pub readonly plan: Plan, stepper: Stepper }

pub fn Pacer.new(settings: Settings) -> Pacer {
  stepper = Stepper.new(settings)
  Pacer { plan: stepper.plan, stepper }
}

// Runs up to the display's next refresh, and returns it. `draw` is called for each frame that
// starts on the way. It returns how long that frame takes to make, or none if the console has no
// more frames. The result is none once the last frame has had the screen to itself.
pub fn Pacer.next_refresh<E>(edit self, draw: fn(Start) -> Nanoseconds? fails E) -> Refresh?
    fails E {
  @stepper.next_refresh(draw)
}

// What's on screen now.
pub fn Pacer.picture(self) -> Picture { @stepper.picture() }

pub fn Pacer.counts(self) -> Counts {
  claim result.shown + result.blended + result.dropped + result.waiting == result.made

  @stepper.counts()
}

pub fn Pacer.figures(self) -> Figures { @stepper.figures() }

// How long the game has stood still, because the console was too far behind to catch up.
pub fn Pacer.time_lost(self) -> Int { @stepper.time_lost() }
