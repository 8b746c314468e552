// Makes the channels on which members talk to each other directly, when a repeater is off the air.

import ./cards { Number, NumberedChannel }
import ./channels { BandPlan, Channel, Megahertz, Row }

// How far a talk-around's number is above its repeater's.
pub type Distance = Int where it >= 1

// Why a talk-around can't have its number. The holder is the index of the entry that has it.
pub type Reason = number_taken(number: Number, holder: Size) | number_too_large

Reason is Shown {
  fn text(self) -> Text {
    match self {
      :number_taken(number, holder) => "the entry at index {holder} holds number {number}"
      :number_too_large => "its number would be above {Int.max_value()}"
    }
  }
}

// A repeater that's on the card without its talk-around, under the repeater's own number and name.
pub data Missing { number: Number, name: Text, reason: Reason }

// Adds the repeaters' talk-arounds to a list that's in number order, and returns those that can't
// have their numbers. `holders` has the index of the entry that holds each number.
pub fn add_to(
  edit listed: List<NumberedChannel>,
  distance: Distance,
  holders: Map<Number, Size>,
  plan: BandPlan,
) -> List<Missing> {
  var added = List<NumberedChannel>(), missing = List<Missing>()
  for each in listed {
    settings = each.channel.settings()
    if settings.transmit_hz == settings.receive_hz { continue }

    number = number_for(each.number, distance, holders) catch reason {
      missing.push(Missing { number: each.number, name: each.channel.name, reason })
      continue
    }

    added.push(NumberedChannel { number, channel: channel_for(each.channel, plan) })
  }

  listed.append(added)
  listed.sort_by_int(each => each.number)
  missing
}

// Even a refused entry's number is taken, or mending its row would push a talk-around off the card.
fn number_for(repeater: Number, distance: Distance, holders: Map<Number, Size>) -> Number
    fails Reason {
  number = repeater.checked_add(distance) else fail :number_too_large
  if holders.get(number) is some(holder) { fail :number_taken(number, holder) }
  number
}

// A talk-around goes through the validator like any row. It has only a frequency and a signal that
// passed there already, so it's never refused.
fn channel_for(repeater: Channel, plan: BandPlan) -> Channel {
  proved require plan.bands.has(repeater.settings().band)
  claim is_talk_around_of(result, repeater)

  settings = repeater.settings()
  row = Row {
    name: "TA {repeater.name}",
    output: Megahertz.units(settings.receive_hz),
    shift: :simplex,
    tone_mode: :cross(settings.receive_signal, settings.receive_signal),
  }

  channels.validate(row, plan) catch _ { panic("a repeater's output and signal are valid") }
}

// The claims are written in terms of these definitions, which are never compiled.

spec fn is_talk_around_of(channel: Channel, repeater: Channel) -> Bool {
  settings = channel.settings()
  channel.name.bytes == "TA ".bytes + repeater.name.bytes
    and settings.receive_hz == repeater.settings().receive_hz
    and settings.transmit_hz == repeater.settings().receive_hz
    and settings.receive_signal == repeater.settings().receive_signal
    and settings.transmit_signal == repeater.settings().receive_signal
}
