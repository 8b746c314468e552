// Makes a club's channel card, on which a channel keeps its number whatever happens to other rows.
//
// This is the only module that can make a Card, and `validate` is the only place where it does.

pub module

must be proved
must not panic
must terminate

import ./channels { BandPlan, Channel, Row }

pub type Number = Int where it >= 0

// An entry that states no number gets the lowest that's free, from 1 up.
pub data Entry { row: Row, number: Number? = none }

pub data NumberedChannel { number: Number, channel: Channel }

// Why an entry isn't on the card. The holder is the index of the first entry that states the
// number.
pub type Reason = bad_row(channels.Reason) | number_taken(number: Number, holder: Size)

Reason is Shown {
  fn text(self) -> Text {
    match self {
      :bad_row(reason) => "{reason}"
      :number_taken(number, holder) => "the entry at index {holder} holds number {number}"
    }
  }
}

// An entry that isn't on the card. Its index among the entries counts from 0.
pub data Refusal { index: Size, row: Row, number: Number, reason: Reason }

// The channels are in the order of their numbers, and the refusals in the order of the entries.
pub type Card { pub readonly channels: List<NumberedChannel>, pub readonly refusals: List<Refusal> }

// Validates and numbers the entries. One that's refused still holds its number, which stays empty.
pub fn validate(entries: [Entry], plan: BandPlan) -> Card {
  numbers = numbers_for(entries)
  var holders = Map<Number, Size>(), issued = List<NumberedChannel>(), refusals = List<Refusal>()
  for index, entry in entries {
    row = entry.row
    number = numbers[index]
    holder = holders.get_or_insert(number, index)
    channel = channels.validate(row, plan) catch reason {
      refusals.push(Refusal { index, row, number, reason: :bad_row(reason) })
      continue
    }

    if holder == index {
      issued.push(NumberedChannel { number, channel })
    } else {
      refusals.push(Refusal { index, row, number, reason: :number_taken(number, holder) })
    }
  }

  issued.sort_by_int(each => each.number)
  Card { channels: issued, refusals }
}

// Returns each entry's number. It never looks at a row, so mending one can't move another.
fn numbers_for(entries: [Entry]) -> List<Number> {
  stated = Set.of(entries.filter_map(entry => entry.number))
  var numbers = List<Number>(), next = 1
  for entry in entries {
    if entry.number is some(number) {
      numbers.push(number)
      continue
    }

    while stated.has(next) { next += 1 }
    numbers.push(next)
    next += 1
  }

  numbers
}
