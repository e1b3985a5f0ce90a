// A frame pacer that fits a console's odd refresh rate to a modern screen.

pub module

import ./core/buffers
import ./core/planning
import ./core/rates

pub type Rate = rates.Rate
pub type Pace = rates.Pace
pub type Display = planning.Display
pub type PartsPerMillion = planning.PartsPerMillion
pub type Settings = planning.Settings
pub type Method = planning.Method
pub type Plan = planning.Plan

pub type BufferIndex = buffers.BufferIndex
pub type Source = buffers.Source
pub type Mix = buffers.Mix
pub type Picture = buffers.Picture
pub type Counts = buffers.Counts
