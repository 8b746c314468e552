// Lemmas about how a card's entries are numbered, and what its talk-arounds can't harm.

part of cards

// Only so many numbers can be taken, so the search for a free one ends, and can't overflow.
proof fn few_are_taken(next: Int, entries: [Entry], earlier: [Number]) {
  require 1 <= next, all_taken_below(next, entries, earlier)
  claim next <= entries.size + earlier.size + 1

  taken = entries.map(entry => Int(entry.number else 0)) + earlier.map(number => Int(number))
  prove every lower in 1..next { taken.has(lower) }
  pigeonhole(range_list(1, next), lower => lower, taken)
}

// Whichever rows are changed, every entry keeps its number. A channel whose row wasn't changed is
// still on the card under that number, with the same name and settings, and so is its talk-around.
pub proof fn mending_moves_nothing(
  before: [Entry],
  after: [Entry],
  plan: BandPlan,
  distance: Distance?,
) {
  require state_the_same(before, after)
  claim validate(before, plan, distance).source.numbers
    == validate(after, plan, distance).source.numbers
  claim keeps_unchanged(validate(before, plan, distance), validate(after, plan, distance))

  first = validate(before, plan, distance)
  second = validate(after, plan, distance)
  numberings_agree(first.source.numbers, before, second.source.numbers, after, before.size)
  prove every i, entry in first.source.entries {
    every was in first.channels {
      if comes_from(i, was.number, first.source) and second.source.entries.get(i) == entry {
        any now in second.channels { are_alike(now, was) }
      }
    }
  } by {
    channel_stays(first, second, i, was)
  }
}

proof fn channel_stays(before: Card, after: Card, index: Int, was: NumberedChannel) {
  require before.source.numbers == after.source.numbers
  require identical(before.source.plan, after.source.plan),
    before.source.distance == after.source.distance
  require any each in before.channels { identical(each, was) }
  require comes_from(index, was.number, before.source)
  require before.source.entries.get(index) == after.source.entries.get(index)
  claim any now in after.channels { are_alike(now, was) }

  // The entry's own channel is alike on both cards, and a talk-around depends only on that.
  prove any own in before.own {
    is_holder(index, own.number, before.source.numbers) and stems_from(was, own, before.source)
  }

  own = before.own.first_where(
    each => is_holder(index, each.number, before.source.numbers)
      and stems_from(was, each, before.source)
  ) else return
  prove is_accepted(before.source, index) and is_issued_for(own, before.source, index)
  prove is_accepted(after.source, index)
  prove any now in after.own { is_issued_for(now, after.source, index) }
  kept = after.own.first_where(each => is_issued_for(each, after.source, index)) else return
  prove are_alike(kept, own)
  if identical(was, own) { return }
  prove any now in after.channels {
    stems_from(now, kept, after.source) and now.number == was.number
  }
}

spec fn stems_from(each: NumberedChannel, own: NumberedChannel, source: Source) -> Bool {
  identical(each, own)
    or (source.distance is some(distance)
      and talk_arounds.is_placed_for(each, own, distance, source.numbers))
}

spec fn state_the_same(before: [Entry], after: [Entry]) -> Bool {
  before.size == after.size and every i in 0..before.size { before[i].number == after[i].number }
}

spec fn keeps_unchanged(before: Card, after: Card) -> Bool {
  every i, entry in before.source.entries {
    every was in before.channels {
      if comes_from(i, was.number, before.source) and after.source.entries.get(i) == entry {
        any now in after.channels { are_alike(now, was) }
      }
    }
  }
}

spec fn are_alike(now: NumberedChannel, was: NumberedChannel) -> Bool {
  now.number == was.number
    and now.channel.name == was.channel.name
    and now.channel.settings() == was.channel.settings()
}

// The number is this entry's own, or else it's no entry's and is where its talk-around goes.
spec fn comes_from(index: Int, number: Number, source: Source) -> Bool {
  if source.numbers.has(number) { return is_holder(index, number, source.numbers) }
  source.distance is some(distance) and is_holder(index, number - distance, source.numbers)
}

// The stated numbers leave only one way to number the first `count` entries.
proof fn numberings_agree(a: [Number], before: [Entry], b: [Number], after: [Entry], count: Int) {
  require state_the_same(before, after), is_numbering(a, before), is_numbering(b, after)
  require 0 <= count <= before.size
  claim a[..count] == b[..count]
  decreases count

  if count == 0 { return }
  last = count - 1
  numberings_agree(a, before, b, after, last)
}

// A number that an entry holds never has anything but that entry's own channel.
pub proof fn no_entry_is_displaced(card: Card) {
  claim every each in card.channels {
    every i in 0..card.source.entries.size {
      if is_holder(i, each.number, card.source.numbers) {
        is_accepted(card.source, i) and is_issued_for(each, card.source, i)
      }
    }
  }
}

// On any other number, members hear each other, and are heard by those who stayed on the repeater.
pub proof fn members_hear_each_other(card: Card) {
  claim every each in card.channels {
    card.source.numbers.has(each.number)
      or (hears(each, each) and any repeater in card.channels {
        card.source.distance is some(distance)
          and repeater.number + distance == each.number
          and hears(repeater, each)
      })
  }
}

spec fn hears(listener: NumberedChannel, talker: NumberedChannel) -> Bool {
  listener.channel.settings().receive_hz == talker.channel.settings().transmit_hz
    and listener.channel.settings().receive_signal == talker.channel.settings().transmit_signal
}
