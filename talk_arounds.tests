import ./channels { Settings, Shift, Signal, ToneMode }

fn talk_around(name: Str, shift: Shift, tone_mode: ToneMode) -> Channel {
  row = Row { name, output: 146.94, shift, tone_mode }
  channel_for(channels.validate(row, BandPlan.united_states()))
}

fn signals(tone_mode: ToneMode) -> (Signal, Signal) {
  settings = talk_around("Hilltop", :minus, tone_mode).settings()
  (settings.transmit_signal, settings.receive_signal)
}

test "a talk-around receives and transmits on its repeater's output" {
  shift = each(Shift.plus, :minus, :offset(-1.0), :split(146.161))
  settings = talk_around("Hilltop", shift, :off).settings()
  expect settings.receive_hz == 146_940_000 and settings.transmit_hz == 146_940_000
}

test "it sends and waits for the signal that the repeater's channel waits for" {
  sent = each(Signal.off, :tone(100.0), :code(23))
  awaited = each(Signal.off, :tone(100.0), :tone(123.0), :code(23), :code(47))
  expect signals(:cross(sent, awaited)) == (awaited, awaited)
  expect signals(:tone_squelch(100.0)) == (:tone(100.0), :tone(100.0))
}

test "a tone that only opens the repeater isn't sent" {
  expect signals(:tone(100.0)) == (:off, :off)
}

test "its name is TA, a space and the repeater's whole name" {
  expect talk_around("Zürich Nord", :minus, :off).name == "TA Zürich Nord"
  expect talk_around("", :minus, :off).name == "TA "
}
