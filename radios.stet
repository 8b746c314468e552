// Describes a member's radio, and decides which channels it can hold.

pub module

must be proved
must not panic
must terminate

import ./channels { Megahertz, Settings, Signal, Tone }
import ./tones { is_listed }

// Both ends count as inside.
pub data Range { low: Megahertz, high: Megahertz }

// A name's length in Unicode code points.
pub type NameLength = Int where it >= 0

// What a radio's manual says of it. Anyone can write one of these, and `Radio.new` checks it.
pub data Description {
  first_memory: Int,
  last_memory: Int,
  ranges: List<Range>,
  steps_hz: List<Int>,
  lacking_tones: List<Tone> = [],
  has_dcs: Bool,
  has_cross_modes: Bool,
  longest_name: NameLength,
}

pub type Radio { pub readonly description: Description }
  claim is_sound(@description)

pub type DescriptionError =
  | backward_memories(first: Int, last: Int)
  | no_ranges
  | backward_range(Range)
  | no_steps
  | bad_step(hertz: Int)
  | nonstandard_tone(Tone)

DescriptionError is Shown {
  fn text(self) -> Text {
    match self {
      :backward_memories(first, last) => "its memories run backwards, from {first} to {last}"
      :no_ranges => "it has no frequency range"
      :backward_range(range) =>
        "a range runs backwards, from {printed(range.low)} to {printed(range.high)} MHz"
      :no_steps => "it has no tuning step"
      :bad_step(hertz) => "the step of {hertz} Hz isn't above zero"
      :nonstandard_tone(tone) => "the lacking tone {tone} Hz isn't on the standard list"
    }
  }
}

// Fails with the first thing that's wrong with the description.
pub fn Radio.new(take description: Description) -> Radio fails DescriptionError {
  claim succeeds == is_sound(old description)
  claim if succeeds { result.description == old description }
  claim if fails DescriptionError(error) { is_fault_of(error, old description) }

  if description.first_memory > description.last_memory {
    fail :backward_memories(description.first_memory, description.last_memory)
  }

  if description.ranges.is_empty() { fail :no_ranges }
  for range in description.ranges {
    if range.low > range.high { fail :backward_range(range) }
  }

  if description.steps_hz.is_empty() { fail :no_steps }
  for step in description.steps_hz {
    if step <= 0 { fail :bad_step(step) }
  }

  for tone in description.lacking_tones {
    if not Signal.tone(tone).is_standard() { fail :nonstandard_tone(tone) }
  }

  Radio { description }
}

// Why a radio can't hold a channel.
pub type Reason =
  | no_such_memory(Int)
  | out_of_range(Megahertz)
  | off_step(Megahertz)
  | lacks_signal(Signal)
  | needs_cross_mode(transmit: Signal, receive: Signal)

Reason is Shown {
  fn text(self) -> Text {
    match self {
      :no_such_memory(number) => "the radio has no memory {number}"
      :out_of_range(frequency) => "{printed(frequency)} MHz is in none of the radio's ranges"
      :off_step(frequency) => "{printed(frequency)} MHz is on none of the radio's tuning steps"
      :lacks_signal(signal) => "the radio lacks {signal}"
      :needs_cross_mode(transmit, receive) =>
        "sending {transmit} and waiting for {receive} needs a cross mode, and the radio has none"
    }
  }
}

// Returns the first reason why this memory can't hold these settings, or none if it can.
pub fn Radio.obstacle(self, number: Int, settings: Settings) -> Reason? {
  claim (result is none) == can_hold(@description, number, settings)
  claim if result is some(reason) { is_first_reason(reason, @description, number, settings) }

  receive = Megahertz.units(settings.receive_hz)
  transmit = Megahertz.units(settings.transmit_hz)
  sent = settings.transmit_signal
  awaited = settings.receive_signal

  if not @has_memory(number) { return :no_such_memory(number) }
  if not @covers(receive) { return :out_of_range(receive) }
  if not @covers(transmit) { return :out_of_range(transmit) }
  if not @steps_to(receive) { return :off_step(receive) }
  if not @steps_to(transmit) { return :off_step(transmit) }
  if not @has_signal(sent) { return :lacks_signal(sent) }
  if not @has_signal(awaited) { return :lacks_signal(awaited) }
  if needs_cross_mode(sent, awaited) and not @description.has_cross_modes {
    return :needs_cross_mode(sent, awaited)
  }

  none
}

// Returns as much of the name as the radio has room for.
pub fn Radio.shown_name(self, name: Str) -> Text {
  claim is_cut_from(result, name, @description.longest_name)

  name.first_chars(@description.longest_name)
}

fn Radio.has_memory(self, number: Int) -> Bool {
  @description.first_memory <= number <= @description.last_memory
}

fn Radio.covers(self, frequency: Megahertz) -> Bool {
  @description.ranges.any(range => range.low <= frequency <= range.high)
}

fn Radio.steps_to(self, frequency: Megahertz) -> Bool {
  @description.steps_hz.any(step => frequency.units % step == 0)
}

fn Radio.has_signal(self, signal: Signal) -> Bool {
  match signal {
    :off => true
    :tone(tone) => not @description.lacking_tones.has(tone)
    :code(_) => @description.has_dcs
  }
}

// This goes by the signals, and not by how the row put them, since the file does too.
fn needs_cross_mode(sent: Signal, awaited: Signal) -> Bool {
  match (sent, awaited) {
    (:tone(_), :off) => false
    else => sent != awaited
  }
}

fn printed(frequency: Megahertz) -> Text { frequency.text().without_trailing_zeros() }

// The claims above are written in terms of these definitions, which are never compiled.

pub spec fn is_sound(radio: Description) -> Bool {
  radio.first_memory <= radio.last_memory
    and radio.ranges.size > 0
    and radio.steps_hz.size > 0
    and (every range in radio.ranges { range.low <= range.high })
    and (every step in radio.steps_hz { step > 0 })
    and every tone in radio.lacking_tones { is_listed(:tone(tone)) }
}

pub spec fn is_fault_of(error: DescriptionError, radio: Description) -> Bool {
  match error {
    :backward_memories(first, last) =>
      first == radio.first_memory and last == radio.last_memory and last < first
    :no_ranges => radio.ranges.size == 0
    :backward_range(range) => radio.ranges.has(range) and range.high < range.low
    :no_steps => radio.steps_hz.size == 0
    :bad_step(step) => radio.steps_hz.has(step) and step <= 0
    :nonstandard_tone(tone) => radio.lacking_tones.has(tone) and not is_listed(:tone(tone))
  }
}

// The radio has the memory, and needn't round a frequency or drop a tone.
pub spec fn can_hold(radio: Description, number: Int, settings: Settings) -> Bool {
  is_memory(radio, number)
    and both_in_range(radio, settings)
    and both_on_step(radio, settings)
    and both_available(radio, settings)
    and (radio.has_cross_modes or has_simple_mode(settings))
}

// The reason is true, and none that comes before it is.
pub spec fn is_first_reason(
  reason: Reason,
  radio: Description,
  number: Int,
  settings: Settings,
) -> Bool {
  receive_hz = settings.receive_hz
  transmit_hz = settings.transmit_hz
  sent = settings.transmit_signal
  awaited = settings.receive_signal
  past_ranges = is_memory(radio, number) and both_in_range(radio, settings)
  past_steps = past_ranges and both_on_step(radio, settings)
  match reason {
    :no_such_memory(missing) => missing == number and not is_memory(radio, number)
    :out_of_range(frequency) => is_memory(radio, number)
      and not is_in_range(radio, frequency.units)
      and frequency.units == if is_in_range(radio, receive_hz) { transmit_hz } else { receive_hz }
    :off_step(frequency) => past_ranges
      and not is_on_step(radio, frequency.units)
      and frequency.units == if is_on_step(radio, receive_hz) { transmit_hz } else { receive_hz }
    :lacks_signal(signal) => past_steps
      and not is_available(radio, signal)
      and signal == if is_available(radio, sent) { awaited } else { sent }
    :needs_cross_mode(transmit, receive) => past_steps
      and both_available(radio, settings)
      and not (radio.has_cross_modes or has_simple_mode(settings))
      and transmit == sent
      and receive == awaited
  }
}

// What's shown is the start of the name, and has as many of its code points as there's room for.
pub spec fn is_cut_from(shown: Str, name: Str, longest: Int) -> Bool {
  name.starts_with(shown) and shown.char_count() == min(name.char_count(), longest)
}

spec fn is_memory(radio: Description, number: Int) -> Bool {
  not (number < radio.first_memory or number > radio.last_memory)
}

spec fn is_in_range(radio: Description, hertz: Int) -> Bool {
  any range in radio.ranges { range.low.units <= hertz and hertz <= range.high.units }
}

spec fn is_on_step(radio: Description, hertz: Int) -> Bool {
  any step in radio.steps_hz { step > 0 and hertz % step == 0 }
}

spec fn is_available(radio: Description, signal: Signal) -> Bool {
  (if signal is :tone(tone) { not radio.lacking_tones.has(tone) })
    and if signal is :code(_) { radio.has_dcs }
}

spec fn both_in_range(radio: Description, settings: Settings) -> Bool {
  is_in_range(radio, settings.receive_hz) and is_in_range(radio, settings.transmit_hz)
}

spec fn both_on_step(radio: Description, settings: Settings) -> Bool {
  is_on_step(radio, settings.receive_hz) and is_on_step(radio, settings.transmit_hz)
}

spec fn both_available(radio: Description, settings: Settings) -> Bool {
  is_available(radio, settings.transmit_signal) and is_available(radio, settings.receive_signal)
}

// That's no tone, a tone that's only sent, or the same tone or code both ways.
spec fn has_simple_mode(settings: Settings) -> Bool {
  sent = settings.transmit_signal
  match settings.receive_signal {
    :off => sent is :off | :tone(_)
    else => sent == settings.receive_signal
  }
}
