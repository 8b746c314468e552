// Makes the channels on which members talk to each other directly, when a repeater is off the air.

import ./channels { BandPlan, Channel, Megahertz, Row }
import ./numbering {
  Number, NumberedChannel, are_holders_of, has_rising_numbers, is_holder, number_taken_text,
  sort_by_number,
}

// How far a talk-around's number is above its repeater's.
pub type Distance = Int where it >= 1

// Why a talk-around can't have its number. The holder is the index of the entry that has it.
pub type Reason = number_taken(number: Number, holder: Size) | number_too_large

Reason is Shown {
  fn text(self) -> Text {
    match self {
      :number_taken(number, holder) => number_taken_text(number, holder)
      :number_too_large => "its number would be above {Int.max_value()}"
    }
  }
}

// A repeater that's on the card without its talk-around, under the repeater's own number and name.
pub data Missing { number: Number, name: Text, reason: Reason }

// Adds the repeaters' talk-arounds to a list that's in number order, and returns those that can't
// have their numbers. `holders` has the index of the entry that holds each number.
internal fn add_to(
  edit listed: List<NumberedChannel>,
  distance: Distance,
  holders: Map<Number, Size>,
  numbers: ProofOnly<List<Number>>,
) -> List<Missing> {
  proved require has_rising_numbers(listed), are_holders_of(holders, numbers)
  proved require every each in listed { numbers.has(each.number) }

  claim has_rising_numbers(listed)
  claim adds_talk_arounds(listed, old listed, distance, numbers)
  claim lists_missing(result, old listed, distance, numbers)
  claim listed.size + result.size
    == (old listed).size + (old listed).count(each => is_repeater(each))

  var added = List<NumberedChannel>(), missing = List<Missing>()
  for at, each in listed {
    // `added` has the talk-arounds of the repeaters so far, and nothing else.
    invariant has_every_talk_around(added, listed[..at], distance, numbers)
    invariant every made in added {
      any repeater in listed[..at] { is_placed_for(made, repeater, distance, numbers) }
    }

    // The talk-arounds keep their repeaters' order, so no two share a number.
    invariant has_rising_numbers(added)

    // Each other repeater so far is listed, with its reason.
    invariant lists_missing(missing, listed[..at], distance, numbers)

    settings = each.channel.settings()
    if settings.transmit_hz == settings.receive_hz { continue }

    number = number_for(each.number, distance, holders) catch reason {
      missing.push(Missing { number: each.number, name: each.channel.name, reason })
      continue
    }

    added.push(NumberedChannel { number, channel: channel_for(each.channel) })
  }

  spec own = listed
  spec extra = added
  listed.append(added)

  // A talk-around's number is no entry's, so the two lists share none.
  prove every a in own {
    every b in extra { a.number != b.number }
  }

  spec joined = listed
  prove adds_talk_arounds(joined, own, distance, numbers)
  sort_by_number(edit listed)
  missing
}

// Even a refused entry's number is taken, or mending its row would push a talk-around off the card.
fn number_for(repeater: Number, distance: Distance, holders: Map<Number, Size>) -> Number
    fails Reason {
  number = repeater.checked_add(distance) else fail :number_too_large
  if holders.get(number) is some(holder) { fail :number_taken(number, holder) }
  number
}

// A talk-around goes through the validator like any row. It has only a band, a frequency and a
// signal that passed there already, so it's never refused.
fn channel_for(repeater: Channel) -> Channel {
  claim is_talk_around_of(result, repeater)

  settings = repeater.settings()
  row = Row {
    name: "TA {repeater.name}",
    output: Megahertz.units(settings.receive_hz),
    shift: :simplex,
    tone_mode: :cross(settings.receive_signal, settings.receive_signal),
  }

  // The plan has just this band on purpose. Using the card's plan takes a `proved require` that it
  // has the band, and that stopped the release of callers that say `must not panic`. The package's
  // own proofs still passed, so run test/careful_callers.sh if you change this.
  channels.validate(row, BandPlan.new([settings.band])) catch _ {
    panic("a repeater's band, output and signal are valid")
  }
}

// The claims are written in terms of these definitions, which are never compiled.

// The list has the entries' own channels, unchanged, their talk-arounds, and nothing else.
pub spec fn adds_talk_arounds(
  listed: [NumberedChannel],
  own: [NumberedChannel],
  distance: Int,
  numbers: [Number],
) -> Bool {
  (every each in listed {
    any other in own {
      identical(each, other) or is_placed_for(each, other, distance, numbers)
    }
  })
    and (every other in own {
      any each in listed { identical(each, other) }
    })
    and has_every_talk_around(listed, own, distance, numbers)
}

// Each repeater's talk-around is in the list, if its number is free.
spec fn has_every_talk_around(
  listed: [NumberedChannel],
  own: [NumberedChannel],
  distance: Int,
  numbers: [Number],
) -> Bool {
  every other in own {
    if is_repeater(other) and is_free(other.number + distance, numbers) {
      any each in listed { is_placed_for(each, other, distance, numbers) }
    }
  }
}

// There's one item for each of the other repeaters, in order, with a true reason.
pub spec fn lists_missing(
  missing: [Missing],
  own: [NumberedChannel],
  distance: Int,
  numbers: [Number],
) -> Bool {
  others = own.filter(each => is_repeater(each) and not is_free(each.number + distance, numbers))
  missing.size == others.size and every i, other in others {
    missing[i].number == other.number
      and missing[i].name == other.channel.name
      and is_true_of(missing[i].reason, other.number + distance, numbers)
  }
}

spec fn is_true_of(reason: Reason, wanted: Int, numbers: [Number]) -> Bool {
  match reason {
    :number_taken(number, holder) => number == wanted and is_holder(holder, wanted, numbers)
    :number_too_large => wanted > Int.max_value()
  }
}

pub spec fn is_repeater(each: NumberedChannel) -> Bool {
  each.channel.settings().transmit_hz != each.channel.settings().receive_hz
}

spec fn is_free(number: Int, numbers: [Number]) -> Bool {
  number <= Int.max_value() and every held in numbers { held != number }
}

pub spec fn is_placed_for(
  each: NumberedChannel,
  repeater: NumberedChannel,
  distance: Int,
  numbers: [Number],
) -> Bool {
  is_repeater(repeater)
    and each.number == repeater.number + distance
    and is_free(each.number, numbers)
    and is_talk_around_of(each.channel, repeater.channel)
}

spec fn is_talk_around_of(channel: Channel, repeater: Channel) -> Bool {
  settings = channel.settings()
  channel.name.bytes == "TA ".bytes + repeater.name.bytes
    and settings.band == repeater.settings().band
    and settings.receive_hz == repeater.settings().receive_hz
    and settings.transmit_hz == repeater.settings().receive_hz
    and settings.receive_signal == repeater.settings().receive_signal
    and settings.transmit_signal == repeater.settings().receive_signal
}
