// Follows directories from their rows to the exported text, reads that as CHIRP would, and compares
// it with a model that's written from the spec.
import channels { BandPlan, Megahertz, Row, Shift, Signal, ToneMode }
import csv
import ../chirp

// The generated values stay near the 2 m band, so that both good and bad rows are common.
type NearBand = Int where 143_000_000 <= it <= 149_000_000
type Distance = Int where -2_000_000 <= it <= 2_000_000
type DrawnShift = simplex | plus | minus | offset(Distance) | split(NearBand)

table DrawnSignal | signal: Signal | words: Str   | is_standard: Bool {
  off             | :off           | ""           | true
  low_tone        | :tone(67)      | "Tone 67.0"  | true
  high_tone       | :tone(254.1)   | "Tone 254.1" | true
  low_code        | :code(25)      | "DTCS 025"   | true
  high_code       | :code(754)     | "DTCS 754"   | true
  odd_tone        | :tone(150)     | "Tone 150.0" | false
}

type DrawnMode = off | tone | tone_squelch | cross(DrawnSignal, DrawnSignal)
data DrawnRow { name: Text, output: NearBand, shift: DrawnShift, mode: DrawnMode }

// What ends up in the radio.
data Loaded { name: Text, receive_hz: Int, transmit_hz: Int, sends: Text, awaits: Text }

fn DrawnRow.row(self) -> Row {
  shift: Shift = match @shift {
    :simplex => :simplex
    :plus => :plus
    :minus => :minus
    :offset(hertz) => :offset(Megahertz.units(hertz))
    :split(hertz) => :split(Megahertz.units(hertz))
  }

  tone_mode: ToneMode = match @mode {
    :off => :off
    :tone => :tone(100)
    :tone_squelch => :tone_squelch(100)
    :cross(sent, awaited) => :cross(sent.signal, awaited.signal)
  }

  Row { name: @name, output: Megahertz.units(@output), shift, tone_mode }
}

fn DrawnRow.expected(self) -> Loaded? {
  transmit_hz: Int = match @shift {
    :simplex => @output
    :plus => @output + 600_000
    :minus => @output - 600_000
    :offset(hertz) => @output + hertz
    :split(hertz) => hertz
  }

  if min(@output, transmit_hz) <= 144_000_000 { return none }
  if max(@output, transmit_hz) >= 148_000_000 { return none }

  (sends, awaits) = match @mode {
    :off => ("", "")
    :tone => ("Tone 100.0", "")
    :tone_squelch => ("Tone 100.0", "Tone 100.0")
    :cross(sent, awaited) if sent.is_standard and awaited.is_standard => (sent.words, awaited.words)
    :cross(_, _) => return none
  }

  Loaded { name: @name, receive_hz: @output, transmit_hz, sends, awaits }
}

fn cell(line: csv.Reader, column: Str) -> Str { line.get(column) else panic("no column {column}") }

fn hertz(line: csv.Reader, column: Str) -> Int {
  cell(line, column).replace(".", "").to_int() else panic("{column} isn't a number")
}

fn signal(line: csv.Reader, kind: Str, tone_column: Str, code_column: Str) -> Text {
  match kind {
    "" => ""
    "Tone" => "Tone {cell(line, tone_column)}"
    "DTCS" => "DTCS {cell(line, code_column)}"
    else => panic("CHIRP has no signal {kind}")
  }
}

fn load_line(line: csv.Reader) -> Loaded {
  receive_hz = hertz(line, "Frequency")
  transmit_hz = match cell(line, "Duplex") {
    "" => receive_hz
    "+" => receive_hz + hertz(line, "Offset")
    "-" => receive_hz - hertz(line, "Offset")
    else => panic("that isn't a direction")
  }

  (sends, awaits) = match cell(line, "Tone") {
    "" => (Text(""), Text(""))
    "Tone" => ("Tone {cell(line, "rToneFreq")}", "")
    "TSQL" => ("Tone {cell(line, "cToneFreq")}", "Tone {cell(line, "cToneFreq")}")
    "DTCS" => ("DTCS {cell(line, "DtcsCode")}", "DTCS {cell(line, "DtcsCode")}")
    "Cross" => {
      (sent, rest) = cell(line, "CrossMode").cut_text("->")
      awaited = rest else panic("a cross mode has two sides")
      (
        signal(line, sent, "rToneFreq", "DtcsCode"),
        signal(line, awaited, "cToneFreq", "RxDtcsCode"),
      )
    }
    else => panic("that isn't a tone mode")
  }

  Loaded { name: cell(line, "Name"), receive_hz, transmit_hz, sends, awaits }
}

fn expect_round_trip(drawn: [DrawnRow]) {
  outcome = channels.validate_all(drawn.map(entry => entry.row()), BandPlan.united_states())

  // As in a radio, a number that's used twice would lose a channel.
  var radio = Map<Text, Loaded>(), line = csv.named_reader(chirp.to_csv(outcome.channels), ',')
  while line.next() { radio[cell(line, "Location")] = load_line(line) }

  expect radio.values() == drawn.filter_map(entry => entry.expected())
  expect outcome.refusals.map(refusal => refusal.row)
    == drawn.filter(entry => entry.expected() is none).map(entry => entry.row())
}

test "the radio gets what the directory says" (drawn: List<DrawnRow>) { expect_round_trip(drawn) }

test "every shift and cross mode survives, at each 12.5 kHz step across the band" {
  shifts: List<DrawnShift> = [:simplex, :plus, :minus, :offset(-1_000_000), :split(146_400_000)]
  signals = DrawnSignal.all
  var drawn = List<DrawnRow>()
  for output in 143_900_000..=148_100_000 by 12_500 {
    for shift in shifts {
      turn = drawn.size
      mode =
        DrawnMode.cross(signals[turn % signals.size], signals[turn / signals.size % signals.size])
      drawn.push(DrawnRow { name: "R{turn}", output, shift, mode })
    }
  }

  expect_round_trip(drawn)
}
