// Compares cards and their exports with a slow model that's written from the rules in README.md.
import channels { BandPlan, Megahertz, Row, Signal }
import channels/cards { Entry, MissingTalkAround }
import channels/radios { Description, Radio, Range }
import ../cells { rows_of }
import ../chirp { LeftOut, NameClash }
import ../club { card_of }

// There are few values of each kind, so that numbers and names often collide.
type Small = Int where 0 <= it <= 8
type SmallDistance = Int where 1 <= it <= 9

table DrawnName | text: Str {
  empty         | ""
  short         | "Zü"
  north         | "Zü N"
  south         | "Zü S"
  accented      | "ZÜ"
  other         | "Net"
  capitals      | "NET"
  spaced        | "net  2"
  indented      | " Net"
  blank         | "  "
  hand_typed    | "ta Net"
}

table Frequency | hertz: Int {
  on_both_steps | 146_000_000
  on_5_khz      | 146_940_000
  on_6_25_khz   | 147_006_250
  on_no_step    | 146_161_000
  in_no_band    | 162_550_000
}

table DrawnSignal | signal: Signal {
  off             | :off
  low_tone        | :tone(69.3)
  high_tone       | :tone(100)
  code            | :code(23)
}

data DrawnEntry {
  number: Small?,
  name: DrawnName,
  receive: Frequency,
  transmit: Frequency,
  sent: DrawnSignal,
  awaited: DrawnSignal,
}

// A channel that the card should have. A talk-around's name is none of the drawn ones.
data Expected { number: Int, name: Text, drawn: DrawnEntry }

data DrawnRadio {
  starts_at_2: Bool,
  ends_at_5: Bool,
  ends_at_146_94: Bool,
  has_6_25_khz: Bool,
  lacks_low_tone: Bool,
  has_dcs: Bool,
  has_cross_modes: Bool,
  longest_name: Small,
}

fn Frequency.megahertz(self) -> Megahertz { Megahertz.units(@hertz) }

fn DrawnEntry.is_good(self) -> Bool { @receive != :in_no_band and @transmit != :in_no_band }

fn DrawnEntry.talk_around(self) -> DrawnEntry? {
  if @transmit == @receive { return none }
  DrawnEntry { ..self, transmit: @receive, sent: @awaited }
}

fn DrawnEntry.entry(self) -> Entry {
  row = Row {
    name: @name.text,
    output: @receive.megahertz(),
    shift: :split(@transmit.megahertz()),
    tone_mode: :cross(@sent.signal, @awaited.signal),
  }

  Entry { row, number: @number }
}

fn DrawnRadio.real(self) -> Radio {
  Radio.new(Description {
    first_memory: if @starts_at_2 { 2 } else { 0 },
    last_memory: if @ends_at_5 { 5 } else { Int.max_value() },
    ranges: [Range { low: 146, high: if @ends_at_146_94 { 146.94 } else { 148 } }],
    steps_hz: if @has_6_25_khz { [6_250, 5_000] } else { [5_000] },
    lacking_tones: if @lacks_low_tone { [69.3] } else { [] },
    has_dcs: @has_dcs,
    has_cross_modes: @has_cross_modes,
    longest_name: @longest_name,
  })
}

fn DrawnRadio.reason(self, number: Int, drawn: DrawnEntry) -> radios.Reason? {
  if (@starts_at_2 and number < 2) or (@ends_at_5 and number > 5) { return :no_such_memory(number) }
  for frequency in [drawn.receive, drawn.transmit] {
    if @ends_at_146_94 and frequency is :on_6_25_khz { return :out_of_range(frequency.megahertz()) }
  }

  for frequency in [drawn.receive, drawn.transmit] {
    if frequency is :on_no_step or (frequency is :on_6_25_khz and not @has_6_25_khz) {
      return :off_step(frequency.megahertz())
    }
  }

  for side in [drawn.sent, drawn.awaited] {
    if (side is :low_tone and @lacks_low_tone) or (side is :code and not @has_dcs) {
      return :lacks_signal(side.signal)
    }
  }

  is_simple = drawn.sent == drawn.awaited or (drawn.sent != :code and drawn.awaited is :off)
  if is_simple or @has_cross_modes { return none }
  :needs_cross_mode(drawn.sent.signal, drawn.awaited.signal)
}

fn DrawnRadio.cut(self, name: Str) -> Text {
  name.char_list().first_items(@longest_name).map(char => "{char}").join("")
}

// Drops the spaces at the end of a cut name, and reads a to z as capitals.
fn as_read(name: Str) -> List<Int> {
  var codes = name.char_list().map(char => Int(char) - if char is 'a'..='z' { 32 } else { 0 })
  while codes.last() == Int(' ') { _ = codes.pop() }
  codes
}

fn expected_numbers(drawn: [DrawnEntry]) -> List<Int> {
  var numbers = List<Int>()
  for entry in drawn {
    var lowest = 1
    while numbers.has(lowest) or drawn.any(other => other.number == lowest) { lowest += 1 }
    numbers.push(entry.number else lowest)
  }

  numbers
}

// Returns the entry that's on the card under this number, if any.
fn accepted_at(number: Int, drawn: [DrawnEntry]) -> DrawnEntry? {
  holder = drawn[try expected_numbers(drawn).find(number)]
  if holder.is_good() { holder } else { none }
}

// Goes through the numbers in order, and asks what belongs on each.
fn expected_card(drawn: [DrawnEntry], distance: SmallDistance?) -> List<Expected> {
  numbers = expected_numbers(drawn)
  highest = (numbers.max() else 0) + (distance else 0)
  List.filled_by(highest + 1, number => number).filter_map(number => {
    if numbers.has(number) {
      holder = try accepted_at(number, drawn)
      return Expected { number, name: holder.name.text, drawn: holder }
    }

    repeater = try accepted_at(number - try distance, drawn)
    Expected { number, name: "TA " + repeater.name.text, drawn: try repeater.talk_around() }
  })
}

test "every entry is on the card under its number, or is refused" (
  drawn: List<DrawnEntry>,
  distance: SmallDistance?,
) {
  entries = drawn.map(each => each.entry())
  card = card_of(entries, distance)
  expect card.channels.map(each => (Int(each.number), each.channel.name, each.channel.settings()))
    == expected_card(drawn, distance).map(each => {
      channel = channels.validate(each.drawn.entry().row, BandPlan.united_states())
      (each.number, each.name, channel.settings())
    })

  var refusals = List<cards.Refusal>()
  numbers = expected_numbers(drawn)
  for index, number in numbers {
    row = entries[index].row
    _ = channels.validate(row, BandPlan.united_states()) catch reason {
      refusals.push(cards.Refusal { index, row, number, reason: :bad_row(reason) })
      continue
    }

    if numbers[..index].find(number) is some(holder) {
      refusals.push(cards.Refusal { index, row, number, reason: :number_taken(number, holder) })
    }
  }

  expect card.refusals == refusals
}

test "a talk-around whose number is an entry's is listed as missing" (
  drawn: List<DrawnEntry>,
  distance: SmallDistance,
) {
  card = card_of(drawn.map(each => each.entry()), distance)
  expect card.missing_talk_arounds == expected_card(drawn, none).filter_map(each => {
    _ = try each.drawn.talk_around()
    wanted = each.number + distance
    holder = try expected_numbers(drawn).find(wanted)
    MissingTalkAround {
      number: each.number,
      name: each.name,
      reason: :number_taken(wanted, holder),
    }
  })
}

test "a radio gets what it can hold, and is told the rest" (
  drawn: List<DrawnEntry>,
  distance: SmallDistance?,
  radio: DrawnRadio,
) {
  exported = chirp.for_radio(card_of(drawn.map(each => each.entry()), distance), radio.real())
  card = expected_card(drawn, distance)
  expect exported.left_out == card.filter_map(each => {
    LeftOut {
      number: each.number,
      name: each.name,
      reason: try radio.reason(each.number, each.drawn),
    }
  })

  // Apart from its name, each line is what to_csv writes for that channel alone.
  loaded = card.filter(each => radio.reason(each.number, each.drawn) is none)
  expect rows_of(exported.file) == loaded.flat_map(each => {
    row = Row { ..each.drawn.entry().row, name: radio.cut(each.name) }
    rows_of(chirp.to_csv([channels.validate(row, BandPlan.united_states())], u32(each.number)))
  })

  var clashes = List<NameClash>()
  named = loaded.filter(each => each.name != "")
  for each in named {
    name = radio.cut(each.name)
    alike = named.filter(other => as_read(radio.cut(other.name)) == as_read(name))
    if radio.longest_name > 0 and alike.size >= 2 and alike[0].number == each.number {
      clashes.push(NameClash { name, numbers: alike.map(other => other.number) })
    }
  }

  expect exported.name_clashes == clashes
}
