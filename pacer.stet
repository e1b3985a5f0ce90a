// A frame pacer that fits a console's odd refresh rate to a modern screen.

pub module

import ./core/buffers
import ./core/measuring
import ./core/pacing
import ./core/planning
import ./core/playing
import ./core/rates
import ./core/rules
import ./core/stepping
import ./core/history

// These two are for a caller's own claims, and don't exist at run time. `Terms` is the settings and
// the plan that a run is held to, with methods such as `due(frame)` and `is_kept_up_with(costs)`.
// `History` is all that a Pacer has done so far, as `Pacer.history()` gives it.
pub type Terms = rules.Terms
pub type History = history.History

pub type Nanoseconds = rates.Nanoseconds
pub type Rate = rates.Rate
pub type Pace = rates.Pace
pub type Display = planning.Display
pub type PartsPerMillion = planning.PartsPerMillion
pub type StretchLength = planning.StretchLength
pub type Settings = planning.Settings
pub type Method = planning.Method
pub type Plan = planning.Plan

pub type BufferIndex = buffers.BufferIndex
pub type Source = buffers.Source
pub type Mix = buffers.Mix
pub type Picture = buffers.Picture
pub type Counts = buffers.Counts

pub type Pacer = pacing.Pacer
pub type Player = playing.Player
pub type Start = stepping.Start
pub type Refresh = stepping.Refresh
pub type Figures = measuring.Figures

// All that happened in a run, in order.
pub data Report {
  plan: Plan,
  starts: List<Start>,
  refreshes: List<Refresh>,
  counts: Counts,
  figures: Figures,
  time_lost: Int,
  // How many frames took longer than a head start that was less than the lead.
  misses: Int,
  // The head start that one more frame would get.
  next_head_start: Nanoseconds,
}

// Paces one frame for each of the `costs`, which say how long the frames take to make. The run ends
// once the last frame has the screen to itself.
pub fn run(settings: Settings, costs: [Nanoseconds]) -> Report {
  spec terms = rules.Terms { settings, plan: result.plan }

  claim result.plan == settings.plan()
  claim rules.are_kept(terms, result.starts, costs, result.refreshes)
  claim rules.counts_each_frame(result.counts, result.starts, result.refreshes)
  claim result.counts.made == costs.size and result.counts.waiting == 0
  claim result.figures.stutters >= rules.count_freezes(terms, result.refreshes)
  claim if terms.is_kept_up_with(costs) { result.time_lost == 0 }
  claim result.misses == rules.count_misses(terms, costs)
  claim result.next_head_start == rules.head_start_after(terms, costs) <= terms.lead()
  claim if costs.size > 0 {
    result.refreshes.last() is some(last)
      and last.picture is :single(source)
      and source.frame == costs.size - 1
  }

  var pacer = Pacer.new(settings), starts = List<Start>(), refreshes = List<Refresh>()
  starts.reserve_exact(costs.size)
  refreshes.reserve_exact(likely_refreshes(pacer.plan, costs.size))
  pacing.run_to_end(edit pacer, costs, edit starts, edit refreshes)

  Report {
    plan: pacer.plan,
    starts,
    refreshes,
    counts: pacer.counts(),
    figures: pacer.figures(),
    time_lost: pacer.time_lost(),
    misses: pacer.misses(),
    next_head_start: pacer.next_head_start(),
  }
}

// How many refreshes to make room for. A run that loses more than a few percent of its time needs
// more, and then its list grows as usual.
fn likely_refreshes(plan: Plan, frames: Size) -> Int {
  seconds = F64(max(frames - 1, 0)) / plan.frames.hertz()
  (1.03 * seconds * plan.refreshes.hertz() + 4.0).to_int()
    else panic("the report can't fit in memory")
}
