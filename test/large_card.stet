// Takes cards of 200,000 entries, numbered in several orders, through the built package to a
// radio's file. Each order is tried with three kinds of card, each of which has its own check.
import channels { BandPlan, Megahertz, Row }
import csv
import channels/cards { Card, Distance, Entry, Number }
import channels/chirp { Export }
import channels/radios { Description, Radio, Range }

const entry_count = 200_000
const half = entry_count / 2

// Each order takes well under a second. Searching the entries for each number would take far
// longer.
const time_limit = 10s

type Order = unstated | rising | falling | scattered | far_apart | stated_last | all_the_same

// Returns the number that an entry states, and then the one that it should get.
fn Order.numbers_at(self, index: Size) -> (Number?, Number) {
  number: Number = match self {
    :unstated => return (none, index + 1)
    :rising => index
    :falling => entry_count - index
    :scattered => index * 77_777 % entry_count
    :far_apart => (entry_count - index) << 40
    :stated_last if index < half => return (none, half + index + 1)
    :stated_last => entry_count - index
    :all_the_same => 7
  }

  (number, number)
}

// An entry is refused if an earlier one has its number.
fn Order.accepted_count(self) -> Size {
  if self is :all_the_same { 1 } else { entry_count }
}

// Each entry has an output of its own, so a line that's out of place shows.
fn output_of(index: Int) -> Megahertz { Megahertz.units(1_282_000_000 + index) }

// Each two entries share one of these, and it's just as long as the radio's names.
fn pair_name(index: Int) -> Text { (index / 2).zero_pad(6) }

const radio_without_dcs = Description {
  first_memory: 0,
  last_memory: Int.max_value(),
  ranges: [Range { low: 1240, high: 1300 }],
  steps_hz: [1],
  has_dcs: false,
  has_cross_modes: false,
  longest_name: 6,
}

// One kind of card, numbered in one order.
data Trial { kind: Text, order: Order }

data Mismatch { trial: Trial, what: Text }

fn Trial.confirm(self, is_right: Bool, what: Str) {
  if not is_right { fail Mismatch { trial: self, what } }
}

// Makes a card of these rows and exports it, within the time limit.
fn Trial.run(self, row_at: fn(Size) -> Row, distance: Distance? = none) -> (Card, Export) {
  radio = Radio.new(radio_without_dcs)
  entries = List.filled_by(entry_count, index => Entry {
    row: row_at(index),
    number: @order.numbers_at(index).0,
  })

  start = Clock.monotonic()
  card = cards.validate(entries, BandPlan.united_states(), distance)
  exported = chirp.for_radio(card, radio)
  elapsed = Clock.monotonic() - start
  @confirm(elapsed <= time_limit, "it took {elapsed}")
  (card, exported)
}

// The file has a line for each of these numbers, in order, and no other. The map has the cells that
// come just after the number, joined by commas.
fn Trial.confirm_lines(self, file: Str, expected: Map<Int, Text>) {
  var line = csv.named_reader(file, ',')
  for each in expected.entry_list().sorted_by(entry => entry.key) {
    cells = "{each.key},{each.value}"
    is_right = line.next() and line.row.first_items(cells.count(",") + 1).join(",") == cells
    @confirm(is_right, cells)
  }

  @confirm(not line.next(), "a line after the last channel")
}

fn has_code(index: Int) -> Bool { index % 10 == 9 }

// Every tenth entry has a code, which the radio lacks. The names clash in pairs once they're cut.
fn check_left_out_and_cut_names(order: Order) {
  trial = Trial { kind: "left out and cut names", order }
  (card, exported) = trial.run(index => Row {
    name: "{pair_name(index)} {index}",
    output: output_of(index),
    shift: :simplex,
    tone_mode: if has_code(index) { :cross(:code(23), :code(23)) } else { :off },
  })

  accepted = order.accepted_count()
  trial.confirm(card.refusals.size == entry_count - accepted, "the refusals")
  trial.confirm(exported.left_out.size == accepted / 10, "what's left out")
  trial.confirm(exported.name_clashes.size == accepted * 4 / 10, "the clashes")

  var expected = Map<Int, Text>()
  for index in 0..accepted {
    if has_code(index) { continue }
    expected[order.numbers_at(index).1] = "{pair_name(index)},{output_of(index)}"
  }

  trial.confirm_lines(exported.file, expected)
}

// Every entry is a repeater. In most orders, half of the talk-arounds' numbers are entries' own.
fn check_talk_arounds(order: Order) {
  trial = Trial { kind: "talk-arounds", order }
  (card, exported) = trial.run(
    index => Row {
      name: pair_name(index),
      output: output_of(index),
      shift: :offset(-12),
      tone_mode: :off,
    },
    distance: half,
  )

  accepted = order.accepted_count()
  var expected = Map<Int, Text>()
  for index in 0..accepted {
    expected[order.numbers_at(index).1] = "{pair_name(index)},{output_of(index)},-"
  }

  for index in 0..accepted {
    name = "TA {pair_name(index).first_chars(3)}"
    _ = expected.get_or_insert(order.numbers_at(index).1 + half, "{name},{output_of(index)},")
  }

  missing = 2 * accepted - expected.size
  trial.confirm(card.missing_talk_arounds.size == missing, "the missing talk-arounds")
  trial.confirm_lines(exported.file, expected)
}

// However they're spelled and cut, these names make one group.
const spellings: List<Text> = ["Net", "NET", "net ", "Net   2"]

fn check_names_all_alike(order: Order) {
  trial = Trial { kind: "names all alike", order }
  (_, exported) = trial.run(index => Row {
    name: spellings[index % spellings.size],
    output: output_of(index),
    shift: :simplex,
    tone_mode: :off,
  })

  numbers = List.filled_by(entry_count, index => order.numbers_at(index).1).sorted()
  expected: List<List<Number>> = if order is :all_the_same { [] } else { [numbers] }
  trial.confirm(exported.name_clashes.map(clash => clash.numbers) == expected, "the one clash")
}

fn main() {
  for order in Order.all {
    check_left_out_and_cut_names(order)
    check_talk_arounds(order)
    check_names_all_alike(order)
  }
}
