// Lemmas about how a card's entries are numbered.

part of cards

// Only so many numbers can be taken, so the search for a free one ends, and can't overflow.
proof fn few_are_taken(next: Int, entries: [Entry], earlier: [Number]) {
  require 1 <= next, all_taken_below(next, entries, earlier)
  claim next <= entries.size + earlier.size + 1

  taken = entries.map(entry => Int(entry.number else 0)) + earlier.map(number => Int(number))
  prove every lower in 1..next { taken.has(lower) }
  pigeonhole(range_list(1, next), lower => lower, taken)
}

// Whichever rows are changed, every entry keeps its number. A channel whose row wasn't changed is
// still on the card under that number, with the same name and settings.
pub proof fn mending_moves_nothing(before: [Entry], after: [Entry], plan: BandPlan) {
  require state_the_same(before, after)
  claim validate(before, plan).source.numbers == validate(after, plan).source.numbers
  claim keeps_unchanged(validate(before, plan), validate(after, plan))

  first = validate(before, plan).source
  second = validate(after, plan).source
  numberings_agree(first.numbers, before, second.numbers, after, before.size)
}

spec fn state_the_same(before: [Entry], after: [Entry]) -> Bool {
  before.size == after.size and every i in 0..before.size { before[i].number == after[i].number }
}

spec fn keeps_unchanged(before: Card, after: Card) -> Bool {
  every i, entry in before.source.entries {
    every was in before.channels {
      if is_holder(i, was.number, before.source.numbers) and after.source.entries.get(i) == entry {
        any now in after.channels {
          now.number == was.number
            and now.channel.name == was.channel.name
            and now.channel.settings() == was.channel.settings()
        }
      }
    }
  }
}

// The stated numbers leave only one way to number the first `count` entries.
proof fn numberings_agree(a: [Number], before: [Entry], b: [Number], after: [Entry], count: Int) {
  require state_the_same(before, after), is_numbering(a, before), is_numbering(b, after)
  require 0 <= count <= before.size
  claim a[..count] == b[..count]
  decreases count

  if count == 0 { return }
  last = count - 1
  numberings_agree(a, before, b, after, last)
}
