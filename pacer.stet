// A frame pacer that fits a console's odd refresh rate to a modern screen.

pub module

import ./core/rates

pub type Rate = rates.Rate
pub type Pace = rates.Pace
