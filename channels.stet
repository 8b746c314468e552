// Turns the rows of a repeater directory into radio memory channels.

pub module

must be proved
must not panic

import ./bands
import ./tones

pub type Megahertz = bands.Megahertz
pub type Band = bands.Band
pub type BandPlan = bands.BandPlan
pub type PlanError = bands.PlanError
pub type Tone = tones.Tone
pub type Signal = tones.Signal
pub type ToneMode = tones.ToneMode
