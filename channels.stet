// Turns the rows of a repeater directory into radio memory channels.
//
// This is the only module that can issue a Channel, and `validate` is the only place where it does.

pub module

must be proved
must not panic
must terminate

import ./bands { is_inside }
import ./tones { follows_mode, is_listed }

pub type Megahertz = bands.Megahertz
pub type Band = bands.Band
pub type BandPlan = bands.BandPlan
pub type PlanError = bands.PlanError
pub type Tone = tones.Tone
pub type Signal = tones.Signal
pub type ToneMode = tones.ToneMode

// One repeater, as a directory lists it. Its output is the frequency that members listen to.
pub data Row { name: Text, output: Megahertz, shift: Shift, tone_mode: ToneMode }

// Where members transmit. `plus` and `minus` use the band's standard offset, `offset` is a signed
// distance from the output, and `split` is the transmit frequency itself.
pub type Shift = simplex | plus | minus | offset(Megahertz) | split(Megahertz)

// What a radio does on a channel. Anyone can write one of these, but that doesn't make a Channel.
pub data Settings {
  band: Band,
  receive_hz: Int,
  transmit_hz: Int,
  receive_signal: Signal,
  transmit_signal: Signal,
}

sealed Validated

// `source` exists only in proofs. Whatever makes or changes a Channel, even in this module, has to
// show a row and a plan that resolve to exactly its name and settings.
pub type Channel { pub readonly name: Text, seal: Validated<Settings>, source: ProofOnly<Source> }
  claim is_fit_for_air(@settings())
  claim is_channel_for(self, @source.row, @source.plan)

data Source { row: Row, plan: BandPlan }

pub fn Channel.settings(self) -> Settings { reveal @seal }

// Why a row can't become a channel.
pub type Reason =
  | output_outside_bands
  | no_standard_offset(Band)
  | transmit_outside_band(Band)
  | nonstandard_signal(Signal)

Reason is Shown {
  fn text(self) -> Text {
    match self {
      :output_outside_bands => "its output isn't inside any band of the plan"
      :no_standard_offset(band) => "the band from {band} has no standard offset, so state one"
      :transmit_outside_band(band) => "it wouldn't transmit inside the band from {band}"
      :nonstandard_signal(signal) => "{signal} isn't on the standard list"
    }
  }
}

// Issues a row's channel, or fails with the first thing that's wrong with the row.
pub fn validate(row: Row, plan: BandPlan) -> Channel fails Reason {
  claim succeeds == is_resolvable(row, plan)
  claim if succeeds { is_channel_for(result, row, plan) }
  claim if fails Reason(reason) { is_true_of(reason, row, plan) }
  claim if fails Reason(reason) { first_fault(row, plan) == reason }

  receive_hz = row.output.units
  band = plan.band_containing(receive_hz) else fail :output_outside_bands
  transmit_hz = transmit_frequency(row, band)

  (transmit_signal, receive_signal) = row.tone_mode.signals()
  if not transmit_signal.is_standard() { fail :nonstandard_signal(transmit_signal) }
  if not receive_signal.is_standard() { fail :nonstandard_signal(receive_signal) }

  settings = Settings { band, receive_hz, transmit_hz, receive_signal, transmit_signal }
  Channel { name: row.name, seal: Validated(settings), source: proof_only(Source { row, plan }) }
}

// Returns the row's transmit frequency in hertz, if it's inside the band.
fn transmit_frequency(row: Row, band: Band) -> Int fails Reason {
  output = row.output
  exact: Megahertz? = match row.shift {
    :simplex => output
    :plus => output.checked_add(standard_offset(band))
    :minus => output.checked_sub(standard_offset(band))
    :offset(offset) => output.checked_add(offset)
    :split(stated) => stated
  }

  // A sum that overflows is beyond the edge of any band.
  if exact is some(frequency) and band.contains(frequency.units) { return frequency.units }
  fail :transmit_outside_band(band)
}

fn standard_offset(band: Band) -> Megahertz fails Reason {
  band.standard_offset else fail :no_standard_offset(band)
}

// A row that couldn't be resolved. Its index among the rows counts from 0.
pub data Refusal { index: Size, row: Row, reason: Reason }

// Both lists are in the order of the rows.
pub data Outcome { channels: List<Channel>, refusals: List<Refusal> }

// Validates a whole directory. A bad row doesn't hold up the others.
pub fn validate_all(rows: [Row], plan: BandPlan) -> Outcome {
  claim result.channels.size + result.refusals.size == rows.size
  claim issues_good_rows(result.channels, rows, plan)
  claim returns_bad_rows(result.refusals, rows, plan)
  claim every refusal in result.refusals { first_fault(refusal.row, plan) == refusal.reason }

  var channels = List<Channel>(), refusals = List<Refusal>()
  for index, row in rows {
    channel = validate(row, plan) catch reason {
      refusals.push(Refusal { index, row, reason })
      continue
    }

    channels.push(channel)
  }

  Outcome { channels, refusals }
}

// The claims above are written in terms of these definitions, which are never compiled.

// A channel never transmits outside the band it listens in, and has only standard tones and codes.
pub spec fn is_fit_for_air(settings: Settings) -> Bool {
  settings.band.low > 0
    and is_inside(settings.receive_hz, settings.band)
    and is_inside(settings.transmit_hz, settings.band)
    and is_listed(settings.receive_signal)
    and is_listed(settings.transmit_signal)
}

// The transmit frequency that a row asks for, or none if it needs an offset that the band lacks.
pub spec fn requested_hz(row: Row, band: Band) -> Int? {
  match row.shift {
    :simplex => row.output.units
    :plus => row.output.units + (try band.standard_offset).units
    :minus => row.output.units - (try band.standard_offset).units
    :offset(offset) => row.output.units + offset.units
    :split(stated) => stated.units
  }
}

pub spec fn is_channel_for(channel: Channel, row: Row, plan: BandPlan) -> Bool {
  settings = channel.settings()
  channel.name == row.name
    and plan.bands.has(settings.band)
    and settings.receive_hz == row.output.units
    and requested_hz(row, settings.band) == settings.transmit_hz
    and follows_mode(row.tone_mode, settings.transmit_signal, settings.receive_signal)
}

pub spec fn is_resolvable(row: Row, plan: BandPlan) -> Bool {
  signals_named(row.tone_mode).all(signal => is_listed(signal)) and any band in plan.bands {
    is_inside(row.output.units, band)
      and requested_hz(row, band) is some(hz)
      and is_inside(hz, band)
  }
}

pub spec fn is_true_of(reason: Reason, row: Row, plan: BandPlan) -> Bool {
  match reason {
    :output_outside_bands => every band in plan.bands { not is_inside(row.output.units, band) }
    :no_standard_offset(band) => is_band_of(band, row, plan) and requested_hz(row, band) is none
    :transmit_outside_band(band) => is_band_of(band, row, plan)
      and requested_hz(row, band) is some(hz)
      and not is_inside(hz, band)
    :nonstandard_signal(signal) =>
      signals_named(row.tone_mode).has(signal) and not is_listed(signal)
  }
}

// The order is the output, the transmit frequency, the tone that's sent and the one that's awaited.
pub spec fn first_fault(row: Row, plan: BandPlan) -> Reason? {
  band = plan.bands.first_where(each => is_inside(row.output.units, each))
    else return :output_outside_bands
  hz = requested_hz(row, band) else return :no_standard_offset(band)
  if not is_inside(hz, band) { return :transmit_outside_band(band) }
  for signal in signals_named(row.tone_mode) {
    if not is_listed(signal) { return :nonstandard_signal(signal) }
  }

  none
}

// There's one channel for each row that can be resolved, in order.
pub spec fn issues_good_rows(channels: [Channel], rows: [Row], plan: BandPlan) -> Bool {
  good = rows.filter(row => is_resolvable(row, plan))
  channels.size == good.size
    and every i in 0..good.size { is_channel_for(channels[i], good[i], plan) }
}

// There's one refusal for each of the other rows, in order, with its index and a true reason.
pub spec fn returns_bad_rows(refusals: [Refusal], rows: [Row], plan: BandPlan) -> Bool {
  refusals.size == rows.count(row => not is_resolvable(row, plan))
    and (every i in 1..refusals.size { refusals[i - 1].index < refusals[i].index })
    and every refusal in refusals {
      rows.get(refusal.index) == refusal.row
        and not is_resolvable(refusal.row, plan)
        and is_true_of(refusal.reason, refusal.row, plan)
    }
}

spec fn is_band_of(band: Band, row: Row, plan: BandPlan) -> Bool {
  plan.bands.has(band) and is_inside(row.output.units, band)
}

// The signal that's sent comes before the one that's awaited.
spec fn signals_named(mode: ToneMode) -> [Signal] {
  match mode {
    :off => []
    :tone(tone) | :tone_squelch(tone) => [:tone(tone)]
    :cross(transmit, receive) => [transmit, receive]
  }
}
