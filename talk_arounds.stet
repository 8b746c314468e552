// Makes the channels on which members talk to each other directly, when a repeater is off the air.

import ./channels { BandPlan, Channel, Megahertz, Row }

// A talk-around goes through the validator like any row. It has only a frequency and a signal that
// passed there already, so it's never refused.
fn channel_for(repeater: Channel, plan: BandPlan) -> Channel {
  proved require plan.bands.has(repeater.settings().band)
  claim is_talk_around_of(result, repeater)

  settings = repeater.settings()
  row = Row {
    name: "TA {repeater.name}",
    output: Megahertz.units(settings.receive_hz),
    shift: :simplex,
    tone_mode: :cross(settings.receive_signal, settings.receive_signal),
  }

  channels.validate(row, plan) catch _ { panic("a repeater's output and signal are valid") }
}

// The claims are written in terms of these definitions, which are never compiled.

spec fn is_talk_around_of(channel: Channel, repeater: Channel) -> Bool {
  settings = channel.settings()
  channel.name.bytes == "TA ".bytes + repeater.name.bytes
    and settings.receive_hz == repeater.settings().receive_hz
    and settings.transmit_hz == repeater.settings().receive_hz
    and settings.receive_signal == repeater.settings().receive_signal
    and settings.transmit_signal == repeater.settings().receive_signal
}
