// Lemmas about how a card's entries are numbered.

part of cards

// Only so many numbers can be taken, so the search for a free one ends, and can't overflow.
proof fn few_are_taken(next: Int, entries: [Entry], earlier: [Number]) {
  require 1 <= next, all_taken_below(next, entries, earlier)
  claim next <= entries.size + earlier.size + 1

  taken = entries.map(entry => Int(entry.number else 0)) + earlier.map(number => Int(number))
  prove every lower in 1..next { taken.has(lower) }
  pigeonhole(range_list(1, next), lower => lower, taken)
}
