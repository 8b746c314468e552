// Chooses which of a card's channels a radio gets, and lists the others with their reasons.

import ./numbering { Number, NumberedChannel, has_rising_numbers }
import ./radios { Description, Radio, can_hold, is_first_reason }

// A channel of the card that a radio can't hold, under its whole name.
pub data LeftOut { number: Number, name: Text, reason: radios.Reason }

// Returns the channels that the radio can hold, and then the others. Both keep their order.
internal fn select_for(
  radio: Radio,
  listed: [NumberedChannel],
) -> (List<NumberedChannel>, List<LeftOut>) {
  claim identical(result.0, held_by(radio.description, listed))
  claim lists_left_out(result.1, listed, radio.description)
  claim result.0.size + result.1.size == listed.size
  claim if has_rising_numbers(listed) { has_rising_numbers(result.0) }

  var loaded = List<NumberedChannel>(), left_out = List<LeftOut>()
  for each in listed {
    if radio.obstacle(each.number, each.channel.settings()) is some(reason) {
      left_out.push(LeftOut { number: each.number, name: each.channel.name, reason })
    } else {
      loaded.push(each)
    }
  }

  (loaded, left_out)
}

// The claims are written in terms of these definitions, which are never compiled.

pub spec fn held_by(radio: Description, listed: [NumberedChannel]) -> List<NumberedChannel> {
  listed.filter(each => can_hold(radio, each.number, each.channel.settings()))
}

// There's one item for each of the other channels, in order, with the first reason that's true.
pub spec fn lists_left_out(
  left_out: [LeftOut],
  listed: [NumberedChannel],
  radio: Description,
) -> Bool {
  others = listed.filter(each => not can_hold(radio, each.number, each.channel.settings()))
  left_out.size == others.size and every i, other in others {
    left_out[i].number == other.number
      and left_out[i].name == other.channel.name
      and is_first_reason(left_out[i].reason, radio, other.number, other.channel.settings())
  }
}
