// Describes a member's radio, and decides which channels it can hold.

pub module

must be proved
must not panic
must terminate

import ./channels { Megahertz, Settings, Signal, Tone }

// Both ends count as inside.
pub data Range { low: Megahertz, high: Megahertz }

// A name's length in Unicode code points.
pub type NameLength = Int where it >= 0

// What a radio's manual says of it. Anyone can write one of these, and `Radio.new` checks it.
pub data Description {
  first_memory: Int,
  last_memory: Int,
  ranges: List<Range>,
  steps_hz: List<Int>,
  lacking_tones: List<Tone> = [],
  has_dcs: Bool,
  has_cross_modes: Bool,
  longest_name: NameLength,
}

pub type Radio { pub readonly description: Description }

pub type DescriptionError =
  | backward_memories(first: Int, last: Int)
  | no_ranges
  | backward_range(Range)
  | no_steps
  | bad_step(hertz: Int)
  | nonstandard_tone(Tone)

DescriptionError is Shown {
  fn text(self) -> Text {
    match self {
      :backward_memories(first, last) => "its memories run backwards, from {first} to {last}"
      :no_ranges => "it has no frequency range"
      :backward_range(range) =>
        "a range runs backwards, from {printed(range.low)} to {printed(range.high)} MHz"
      :no_steps => "it has no tuning step"
      :bad_step(hertz) => "the step of {hertz} Hz isn't above zero"
      :nonstandard_tone(tone) => "the lacking tone {tone} Hz isn't on the standard list"
    }
  }
}

// Fails with the first thing that's wrong with the description.
pub fn Radio.new(take description: Description) -> Radio fails DescriptionError {
  if description.first_memory > description.last_memory {
    fail :backward_memories(description.first_memory, description.last_memory)
  }

  if description.ranges.is_empty() { fail :no_ranges }
  for range in description.ranges {
    if range.low > range.high { fail :backward_range(range) }
  }

  if description.steps_hz.is_empty() { fail :no_steps }
  for step in description.steps_hz {
    if step <= 0 { fail :bad_step(step) }
  }

  for tone in description.lacking_tones {
    if not Signal.tone(tone).is_standard() { fail :nonstandard_tone(tone) }
  }

  Radio { description }
}

// Why a radio can't hold a channel.
pub type Reason =
  | no_such_memory(Int)
  | out_of_range(Megahertz)
  | off_step(Megahertz)
  | lacks_signal(Signal)
  | needs_cross_mode(transmit: Signal, receive: Signal)

Reason is Shown {
  fn text(self) -> Text {
    match self {
      :no_such_memory(number) => "the radio has no memory {number}"
      :out_of_range(frequency) => "{printed(frequency)} MHz is in none of the radio's ranges"
      :off_step(frequency) => "{printed(frequency)} MHz is on none of the radio's tuning steps"
      :lacks_signal(signal) => "the radio lacks {signal}"
      :needs_cross_mode(transmit, receive) =>
        "sending {transmit} and waiting for {receive} needs a cross mode, and the radio has none"
    }
  }
}

// Returns the first reason why this memory can't hold these settings, or none if it can.
pub fn Radio.obstacle(self, number: Int, settings: Settings) -> Reason? {
  receive = Megahertz.units(settings.receive_hz)
  transmit = Megahertz.units(settings.transmit_hz)
  sent = settings.transmit_signal
  awaited = settings.receive_signal

  if not @has_memory(number) { return :no_such_memory(number) }
  if not @covers(receive) { return :out_of_range(receive) }
  if not @covers(transmit) { return :out_of_range(transmit) }
  if not @steps_to(receive) { return :off_step(receive) }
  if not @steps_to(transmit) { return :off_step(transmit) }
  if not @has_signal(sent) { return :lacks_signal(sent) }
  if not @has_signal(awaited) { return :lacks_signal(awaited) }
  if needs_cross_mode(sent, awaited) and not @description.has_cross_modes {
    return :needs_cross_mode(sent, awaited)
  }

  none
}

// Returns as much of the name as the radio has room for.
pub fn Radio.shown_name(self, name: Str) -> Text { name.first_chars(@description.longest_name) }

fn Radio.has_memory(self, number: Int) -> Bool {
  @description.first_memory <= number <= @description.last_memory
}

fn Radio.covers(self, frequency: Megahertz) -> Bool {
  @description.ranges.any(range => range.low <= frequency <= range.high)
}

fn Radio.steps_to(self, frequency: Megahertz) -> Bool {
  @description.steps_hz.any(step => frequency.units % step == 0)
}

fn Radio.has_signal(self, signal: Signal) -> Bool {
  match signal {
    :off => true
    :tone(tone) => not @description.lacking_tones.has(tone)
    :code(_) => @description.has_dcs
  }
}

// This goes by the signals, and not by how the row put them, since the file does too.
fn needs_cross_mode(sent: Signal, awaited: Signal) -> Bool {
  match (sent, awaited) {
    (:tone(_), :off) => false
    else => sent != awaited
  }
}

fn printed(frequency: Megahertz) -> Text { frequency.text().without_trailing_zeros() }
