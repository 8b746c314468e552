// Channels under their numbers, and the entries that hold those numbers. Cards, talk-arounds and
// exports all build on this.

import ./channels { Channel }

pub type Number = Int where it >= 0

pub data NumberedChannel { number: Number, channel: Channel }

// Says why neither a later entry nor a talk-around can have this number.
internal fn number_taken_text(number: Number, holder: Size) -> Text {
  "the entry at index {holder} holds number {number}"
}

internal fn sort_by_number(edit listed: List<NumberedChannel>) {
  proved require listed.all_distinct(each => each.number)
  claim has_rising_numbers(listed) and listed.size == (old listed).size
  claim every each in listed {
    any other in old listed { identical(each, other) }
  }

  claim every other in old listed {
    any each in listed { identical(each, other) }
  }

  listed.sort_by_int(each => each.number)
}

// The claims are written in terms of these definitions, which are never compiled.

// No two channels share a number.
pub spec fn has_rising_numbers(listed: [NumberedChannel]) -> Bool {
  every i in 0..listed.size {
    every j in 0..i { listed[j].number < listed[i].number }
  }
}

// It's the first entry with that number, whether or not its row is good.
pub spec fn is_holder(index: Int, number: Int, numbers: [Number]) -> Bool {
  0 <= index < numbers.size
    and numbers[index] == number
    and every i in 0..index { numbers[i] != number }
}

// The map has each of the numbers, with the index of its holder, and nothing else.
pub spec fn are_holders_of(holders: Map<Number, Size>, numbers: [Number]) -> Bool {
  (every number, at in holders { is_holder(at, number, numbers) })
    and every number in numbers { holders.has(number) }
}
