// Turns the rows of a repeater directory into radio memory channels.

pub module

must be proved
must not panic

import ./bands

pub type Megahertz = bands.Megahertz
pub type Band = bands.Band
pub type BandPlan = bands.BandPlan
pub type PlanError = bands.PlanError
