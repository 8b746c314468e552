// Takes cards of 200,000 entries, numbered in several orders, through the built package to a
// radio's file, and reads each file back. Each order is tried with talk-arounds too, and with names
// that all look alike.
import channels { BandPlan, Megahertz, Row }
import csv
import channels/cards { Entry, Number }
import channels/chirp
import channels/radios { Description, Radio, Range }

const entry_count = 200_000
const half = entry_count / 2

// Each order takes well under a second. Searching the entries for each number would take far
// longer.
const time_limit = 10s

data Mismatch { order: Order, what: Text }

type Order = unstated | rising | falling | scattered | far_apart | stated_last | all_the_same

// Returns the number that an entry states, and then the one that it should get.
fn Order.numbers_at(self, index: Size) -> (Number?, Number) {
  number: Number = match self {
    :unstated => return (none, index + 1)
    :rising => index
    :falling => entry_count - index
    :scattered => index * 77_777 % entry_count
    :far_apart => (entry_count - index) << 40
    :stated_last if index < half => return (none, half + index + 1)
    :stated_last => entry_count - index
    :all_the_same => 7
  }

  (number, number)
}

// Each entry has an output of its own, so a line that's out of place shows. Every tenth has a code,
// which the radio lacks. Names are cut to their first part, which each two entries share.
fn output_of(index: Int) -> Megahertz { Megahertz.units(1_282_000_000 + index) }
fn has_code(index: Int) -> Bool { index % 10 == 9 }
fn cut_name(index: Int) -> Text { (index / 2).zero_pad(6) }

fn check(order: Order, radio: Radio) {
  entries = List.filled_by(entry_count, index => Entry {
    row: Row {
      name: "{cut_name(index)} {index}",
      output: output_of(index),
      shift: :simplex,
      tone_mode: if has_code(index) { :cross(:code(23), :code(23)) } else { :off },
    },
    number: order.numbers_at(index).0,
  })

  start = Clock.monotonic()
  card = cards.validate(entries, BandPlan.united_states())
  exported = chirp.for_radio(card, radio)
  elapsed = Clock.monotonic() - start
  if elapsed > time_limit { fail Mismatch { order, what: "it took {elapsed}" } }

  held = if order is :all_the_same { 1 } else { entry_count }
  if card.refusals.size != entry_count - held { fail Mismatch { order, what: "the refusals" } }
  if exported.left_out.size != held / 10 { fail Mismatch { order, what: "what's left out" } }
  if exported.name_clashes.size != held * 4 / 10 { fail Mismatch { order, what: "the clashes" } }

  var line = csv.named_reader(exported.file, ',')
  indexes = List.filled_by(held, index => index).filter(index => not has_code(index))
  for index in indexes.sorted_by(each => order.numbers_at(each).1) {
    expected = "{order.numbers_at(index).1},{cut_name(index)},{output_of(index)}"
    if not line.next() or line.row.first_items(3).join(",") != expected {
      fail Mismatch { order, what: "entry {index}" }
    }
  }

  if line.next() {
    fail Mismatch { order, what: "a line after the last channel" }
  }
}

// Every entry is a repeater. In most orders, half of the talk-arounds' numbers are entries' own.
fn check_talk_arounds(order: Order, radio: Radio) {
  entries = List.filled_by(entry_count, index => Entry {
    row: Row {
      name: cut_name(index),
      output: output_of(index),
      shift: :offset(-12),
      tone_mode: :off,
    },
    number: order.numbers_at(index).0,
  })

  start = Clock.monotonic()
  card = cards.validate(entries, BandPlan.united_states(), talk_around_distance: half)
  exported = chirp.for_radio(card, radio)
  elapsed = Clock.monotonic() - start
  if elapsed > time_limit {
    fail Mismatch { order, what: "with talk-arounds it took {elapsed}" }
  }

  held = if order is :all_the_same { 1 } else { entry_count }
  var expected = Map<Int, Text>()
  for index in 0..held {
    expected[order.numbers_at(index).1] = "{cut_name(index)},{output_of(index)},-"
  }

  for index in 0..held {
    name = "TA {cut_name(index).first_chars(3)}"
    _ = expected.get_or_insert(order.numbers_at(index).1 + half, "{name},{output_of(index)},")
  }

  if card.missing_talk_arounds.size != 2 * held - expected.size {
    fail Mismatch { order, what: "the missing talk-arounds" }
  }

  var line = csv.named_reader(exported.file, ',')
  for each in expected.entry_list().sorted_by(entry => entry.key) {
    if not line.next() or line.row.first_items(4).join(",") != "{each.key},{each.value}" {
      fail Mismatch { order, what: "channel {each.key}, with talk-arounds" }
    }
  }

  if line.next() {
    fail Mismatch { order, what: "a line after the last talk-around" }
  }
}

// However they're spelled and cut, these names make one group.
const spellings: List<Text> = ["Net", "NET", "net ", "Net   2"]

fn check_one_look(order: Order, radio: Radio) {
  entries = List.filled_by(entry_count, index => Entry {
    row: Row {
      name: spellings[index % spellings.size],
      output: output_of(index),
      shift: :simplex,
      tone_mode: :off,
    },
    number: order.numbers_at(index).0,
  })

  start = Clock.monotonic()
  exported = chirp.for_radio(cards.validate(entries, BandPlan.united_states()), radio)
  elapsed = Clock.monotonic() - start
  if elapsed > time_limit {
    fail Mismatch { order, what: "with one look it took {elapsed}" }
  }

  numbers = List.filled_by(entry_count, index => order.numbers_at(index).1).sorted()
  expected: List<List<Number>> = if order is :all_the_same { [] } else { [numbers] }
  if exported.name_clashes.map(clash => clash.numbers) != expected {
    fail Mismatch { order, what: "the clash of every channel" }
  }
}

fn main() {
  radio = Radio.new(Description {
    first_memory: 0,
    last_memory: Int.max_value(),
    ranges: [Range { low: 1240, high: 1300 }],
    steps_hz: [1],
    has_dcs: false,
    has_cross_modes: false,
    longest_name: 6,
  })

  for order in Order.all {
    check(order, radio)
    check_talk_arounds(order, radio)
    check_one_look(order, radio)
  }
}
