// Makes a club's channel card, on which a channel keeps its number whatever happens to other rows.
//
// This is the only module that can make a Card, and `validate` is the only place where it does.

pub module

must be proved
must not panic
must terminate

import ./channels { BandPlan, Channel, Row, first_fault, is_channel_for, is_resolvable, is_true_of }
import ./numbering { number_taken_text, sort_by_number }
import ./talk_arounds { adds_talk_arounds, is_repeater, lists_missing }

part proofs/cards

pub type Number = numbering.Number
pub type NumberedChannel = numbering.NumberedChannel

// An entry that states no number gets the lowest that's free, from 1 up.
pub data Entry { row: Row, number: Number? = none }

// Why an entry isn't on the card. The holder is the index of the first entry that states the
// number.
pub type Reason = bad_row(channels.Reason) | number_taken(number: Number, holder: Size)

Reason is Shown {
  fn text(self) -> Text {
    match self {
      :bad_row(reason) => "{reason}"
      :number_taken(number, holder) => number_taken_text(number, holder)
    }
  }
}

// An entry that isn't on the card. Its index among the entries counts from 0. An earlier entry that
// states the same number may be on it.
pub data Refusal { index: Size, row: Row, number: Number, reason: Reason }

pub type Distance = talk_arounds.Distance
pub type MissingTalkAround = talk_arounds.Missing
pub type TalkAroundReason = talk_arounds.Reason

// The channels and the missing talk-arounds are in number order, and the refusals in entry order.
// `source` exists only in proofs, as does `own`, which is the channels without the talk-arounds.
// Whatever makes or changes a Card, even in this module, has to show entries, a plan and any
// distance that give exactly these.
pub type Card {
  pub readonly channels: List<NumberedChannel>,
  pub readonly refusals: List<Refusal>,
  pub readonly missing_talk_arounds: List<MissingTalkAround>,
  source: ProofOnly<Source>,
  own: ProofOnly<List<NumberedChannel>>,
}
  claim has_rising_numbers(@channels) and has_rising_numbers(@own)
  claim is_numbering(@source.numbers, @source.entries)
  claim lists_accepted(@own, @source, @source.entries.size)
  claim lists_refused(@refusals, @source, @source.entries.size)
  claim @own.size + @refusals.size == @source.entries.size
  claim if @source.distance is none {
    identical(@channels, @own) and @missing_talk_arounds.size == 0
  }

  claim if @source.distance is some(distance) {
    adds_talk_arounds(@channels, @own, distance, @source.numbers)
      and lists_missing(@missing_talk_arounds, @own, distance, @source.numbers)
      and @channels.size + @missing_talk_arounds.size
        == @own.size + @own.count(each => is_repeater(each))
  }

// `numbers` has one for each entry.
data Source { entries: List<Entry>, plan: BandPlan, distance: Distance?, numbers: List<Number> }

// Validates and numbers the entries. The first entry with a number holds it, even if its row is
// refused. Given a distance, each repeater also gets a talk-around, that far above its own number.
pub fn validate(entries: [Entry], plan: BandPlan, talk_around_distance: Distance? = none) -> Card {
  claim result.source.entries == entries and identical(result.source.plan, plan)
  claim result.source.distance == talk_around_distance

  numbers = numbers_for(entries)
  spec source = Source { entries, plan, distance: talk_around_distance, numbers }
  var holders = Map<Number, Size>(), issued = List<NumberedChannel>(), refusals = List<Refusal>()
  for index, entry in entries {
    // Each number so far has its first entry as its holder, so no second channel can get it.
    invariant are_holders_of(holders, numbers[..index])
      and every each in issued { holders.has(each.number) }

    // So the sort will leave the numbers strictly rising.
    invariant issued.all_distinct(each => each.number)
    invariant lists_accepted(issued, source, index) and lists_refused(refusals, source, index)
    invariant issued.size + refusals.size == index

    row = entry.row
    number = numbers[index]
    holder = holders.get_or_insert(number, index)
    channel = channels.validate(row, plan) catch reason {
      refusals.push(Refusal { index, row, number, reason: :bad_row(reason) })
      continue
    }

    if holder == index {
      issued.push(NumberedChannel { number, channel })
    } else {
      refusals.push(Refusal { index, row, number, reason: :number_taken(number, holder) })
    }
  }

  sort_by_number(edit issued)
  spec own = issued
  var missing_talk_arounds = List<MissingTalkAround>()
  if talk_around_distance is some(distance) {
    missing_talk_arounds = talk_arounds.add_to(edit issued, distance, holders, proof_only(numbers))
  }

  Card {
    channels: issued,
    refusals,
    missing_talk_arounds,
    source: proof_only(source),
    own: proof_only(own),
  }
}

// Returns each entry's number. It never looks at a row, so mending one can't move another.
fn numbers_for(entries: [Entry]) -> List<Number> {
  claim is_numbering(result, entries)

  stated = Set.of(entries.filter_map(entry => entry.number))
  var numbers = List<Number>(), next = 1
  for at, entry in entries {
    invariant numbers.size == at and 1 <= next <= 2 * entries.size + 2
    invariant every i in 0..at { is_number_for(numbers[i], entries[i], entries, numbers[..i]) }
    invariant every number in numbers { number < next or is_stated(number, entries) }

    // Every lower number is taken, so the search never has to go back.
    invariant all_taken_below(next, entries, numbers)

    if entry.number is some(number) {
      numbers.push(number)
      continue
    }

    while stated.has(next) {
      decreases 2 * entries.size + 1 - next

      proof few_are_taken(next, entries, numbers)
      next += 1
    }

    proof few_are_taken(next, entries, numbers)
    numbers.push(next)
    next += 1
  }

  numbers
}

// The claims above are written in terms of these definitions, which are never compiled.

// A caller's own claims may use these three, and it can't import numbering.stet.
pub spec fn has_rising_numbers(listed: [NumberedChannel]) -> Bool {
  numbering.has_rising_numbers(listed)
}

pub spec fn is_holder(index: Int, number: Int, numbers: [Number]) -> Bool {
  numbering.is_holder(index, number, numbers)
}

pub spec fn are_holders_of(holders: Map<Number, Size>, numbers: [Number]) -> Bool {
  numbering.are_holders_of(holders, numbers)
}

// These are the channels of the accepted entries among the first `count`, each under its number.
spec fn lists_accepted(listed: [NumberedChannel], source: Source, count: Int) -> Bool {
  (every each in listed {
    any i in 0..count { is_accepted(source, i) and is_issued_for(each, source, i) }
  })
    and every i in 0..count {
      if is_accepted(source, i) {
        any each in listed { is_issued_for(each, source, i) }
      }
    }
}

// These are the other entries among the first `count`, in order.
spec fn lists_refused(refusals: [Refusal], source: Source, count: Int) -> Bool {
  (every i in 1..refusals.size { refusals[i - 1].index < refusals[i].index })
    and (every refusal in refusals { refusal.index < count and is_true_refusal(refusal, source) })
    and every i in 0..count {
      is_accepted(source, i) or any refusal in refusals { refusal.index == i }
    }
}

spec fn is_accepted(source: Source, index: Int) -> Bool {
  source.entries.get(index) is some(entry)
    and source.numbers.get(index) is some(number)
    and is_resolvable(entry.row, source.plan)
    and is_holder(index, number, source.numbers)
}

spec fn is_issued_for(issued: NumberedChannel, source: Source, index: Int) -> Bool {
  source.entries.get(index) is some(entry)
    and source.numbers.get(index) == issued.number
    and is_channel_for(issued.channel, entry.row, source.plan)
}

// A row's own fault comes first, and only a number that both entries state can be taken.
spec fn is_true_refusal(refusal: Refusal, source: Source) -> Bool {
  entry = source.entries.get(refusal.index) else return false
  row = entry.row
  refusal.row == row
    and source.numbers.get(refusal.index) == refusal.number
    and match refusal.reason {
      :bad_row(reason) => not is_resolvable(row, source.plan)
        and is_true_of(reason, row, source.plan)
        and first_fault(row, source.plan) == reason
      :number_taken(number, holder) => is_resolvable(row, source.plan)
        and entry.number == number
        and holder < refusal.index
        and source.entries[holder].number == number
        and is_holder(holder, number, source.numbers)
    }
}

spec fn is_numbering(numbers: [Number], entries: [Entry]) -> Bool {
  numbers.size == entries.size
    and every i in 0..entries.size { is_number_for(numbers[i], entries[i], entries, numbers[..i]) }
}

// It's the number that the entry states, or else the lowest from 1 up that isn't taken.
spec fn is_number_for(number: Int, entry: Entry, entries: [Entry], earlier: [Number]) -> Bool {
  if entry.number is some(stated) { return number == stated }
  number >= 1
    and not is_taken(number, entries, earlier)
    and all_taken_below(number, entries, earlier)
}

spec fn all_taken_below(number: Int, entries: [Entry], earlier: [Number]) -> Bool {
  every lower in 1..number { is_taken(lower, entries, earlier) }
}

spec fn is_taken(number: Int, entries: [Entry], earlier: [Number]) -> Bool {
  is_stated(number, entries) or any other in earlier { other == number }
}

spec fn is_stated(number: Int, entries: [Entry]) -> Bool {
  any entry in entries { entry.number is some(stated) and stated == number }
}
