// Follows directories from their rows to the exported text, reads that as CHIRP would, and compares
// it with a model that's written from the spec.
import channels { Band, BandPlan, Megahertz, Row, Shift, Signal, ToneMode }
import csv
import ../chirp

type DrawnPlan = united_states | club

// The model's own copy of the plans, in hertz. The club's bands are out of order, two of them
// touch, and the highest doesn't fit in 32 bits.
table DrawnBand | plan: DrawnPlan | low: Int       | high: Int      | offset: Int? {
  us_10_m       | :united_states  | 28_000_000     | 29_700_000     | 100_000
  us_6_m        | :united_states  | 50_000_000     | 54_000_000     | none
  us_2_m        | :united_states  | 144_000_000    | 148_000_000    | 600_000
  us_125_cm     | :united_states  | 222_000_000    | 225_000_000    | 1_600_000
  us_70_cm      | :united_states  | 420_000_000    | 450_000_000    | 5_000_000
  us_33_cm      | :united_states  | 902_000_000    | 928_000_000    | none
  us_23_cm      | :united_states  | 1_240_000_000  | 1_300_000_000  | none
  club_3_cm     | :club           | 10_000_000_000 | 10_500_000_000 | 250_000_000
  club_23_cm    | :club           | 1_240_000_000  | 1_300_000_000  | 28_000_000
  club_70_cm    | :club           | 430_000_000    | 440_000_000    | 7_600_000
  club_2_m_low  | :club           | 144_000_000    | 146_000_000    | 600_000
  club_2_m_high | :club           | 146_000_000    | 148_000_000    | none
  club_160_m    | :club           | 1_800_000      | 2_000_000      | 1
}

fn DrawnPlan.bands(self) -> List<DrawnBand> { DrawnBand.all.filter(band => band.plan == self) }

fn DrawnPlan.real(self) -> BandPlan {
  match self {
    :united_states => BandPlan.united_states()
    :club => BandPlan.new(@bands().map(band => Band {
      low: Megahertz.units(band.low),
      high: Megahertz.units(band.high),
      standard_offset: band.offset.map(hertz => Megahertz.units(hertz)),
    }))
  }
}

// The generated frequencies stay in or near a band, so that both good and bad rows are common.
// A Share is in 320ths of the band's width, which on 2 m are steps of 12.5 kHz.
type Distance = Int where -2_000_000 <= it <= 2_000_000
type Share = Int where -8 <= it <= 328
type Place = from_low(Distance) | from_high(Distance) | across(Share)
type DrawnShift = simplex | plus | minus | offset(Distance) | split(Place)

fn DrawnBand.hertz_at(self, place: Place) -> Int {
  match place {
    :from_low(distance) => @low + distance
    :from_high(distance) => @high - distance
    :across(share) => @low + (@high - @low) * share / 320
  }
}

table DrawnSignal | signal: Signal | words: Str   | is_standard: Bool {
  off             | :off           | ""           | true
  low_tone        | :tone(67)      | "Tone 67.0"  | true
  high_tone       | :tone(254.1)   | "Tone 254.1" | true
  low_code        | :code(25)      | "DTCS 025"   | true
  high_code       | :code(754)     | "DTCS 754"   | true
  odd_tone        | :tone(150)     | "Tone 150.0" | false
}

type DrawnMode = off | tone | tone_squelch | cross(DrawnSignal, DrawnSignal)
data DrawnRow { name: Text, near: DrawnBand, output: Place, shift: DrawnShift, mode: DrawnMode }

// What ends up in the radio.
data Loaded { name: Text, receive_hz: Int, transmit_hz: Int, sends: Text, awaits: Text }

fn DrawnRow.row(self) -> Row {
  shift: Shift = match @shift {
    :simplex => :simplex
    :plus => :plus
    :minus => :minus
    :offset(hertz) => :offset(Megahertz.units(hertz))
    :split(place) => :split(Megahertz.units(@near.hertz_at(place)))
  }

  tone_mode: ToneMode = match @mode {
    :off => :off
    :tone => :tone(100)
    :tone_squelch => :tone_squelch(100)
    :cross(sent, awaited) => :cross(sent.signal, awaited.signal)
  }

  Row { name: @name, output: Megahertz.units(@near.hertz_at(@output)), shift, tone_mode }
}

fn DrawnRow.expected(self, plan: DrawnPlan) -> Loaded? {
  receive_hz = @near.hertz_at(@output)
  band = try plan.bands().first_where(each => each.low < receive_hz < each.high)
  transmit_hz: Int = match @shift {
    :simplex => receive_hz
    :plus => receive_hz + try band.offset
    :minus => receive_hz - try band.offset
    :offset(hertz) => receive_hz + hertz
    :split(place) => @near.hertz_at(place)
  }

  if transmit_hz <= band.low or transmit_hz >= band.high { return none }

  (sends, awaits) = match @mode {
    :off => ("", "")
    :tone => ("Tone 100.0", "")
    :tone_squelch => ("Tone 100.0", "Tone 100.0")
    :cross(sent, awaited) if sent.is_standard and awaited.is_standard => (sent.words, awaited.words)
    :cross(_, _) => return none
  }

  Loaded { name: @name, receive_hz, transmit_hz, sends, awaits }
}

fn cell(line: csv.Reader, column: Str) -> Str { line.get(column) else panic("no column {column}") }

fn hertz(line: csv.Reader, column: Str) -> Int {
  (Megahertz.read(cell(line, column)) else panic("{column} isn't a number")).units
}

fn signal(line: csv.Reader, kind: Str, tone_column: Str, code_column: Str) -> Text {
  match kind {
    "" => ""
    "Tone" => "Tone {cell(line, tone_column)}"
    "DTCS" => "DTCS {cell(line, code_column)}"
    else => panic("CHIRP has no signal {kind}")
  }
}

fn load_line(line: csv.Reader) -> Loaded {
  receive_hz = hertz(line, "Frequency")
  transmit_hz = match cell(line, "Duplex") {
    "" => receive_hz
    "+" => receive_hz + hertz(line, "Offset")
    "-" => receive_hz - hertz(line, "Offset")
    else => panic("that isn't a direction")
  }

  (sends, awaits) = match cell(line, "Tone") {
    "" => (Text(""), Text(""))
    "Tone" => ("Tone {cell(line, "rToneFreq")}", "")
    "TSQL" => ("Tone {cell(line, "cToneFreq")}", "Tone {cell(line, "cToneFreq")}")
    "DTCS" => ("DTCS {cell(line, "DtcsCode")}", "DTCS {cell(line, "DtcsCode")}")
    "Cross" => {
      (sent, rest) = cell(line, "CrossMode").cut_text("->")
      awaited = rest else panic("a cross mode has two sides")
      (
        signal(line, sent, "rToneFreq", "DtcsCode"),
        signal(line, awaited, "cToneFreq", "RxDtcsCode"),
      )
    }
    else => panic("that isn't a tone mode")
  }

  Loaded { name: cell(line, "Name"), receive_hz, transmit_hz, sends, awaits }
}

fn expect_round_trip(drawn: [DrawnRow], plan: DrawnPlan) {
  outcome = channels.validate_all(drawn.map(entry => entry.row()), plan.real())

  // As in a radio, a number that's used twice would lose a channel.
  var radio = Map<Text, Loaded>(), line = csv.named_reader(chirp.to_csv(outcome.channels), ',')
  while line.next() { radio[cell(line, "Location")] = load_line(line) }

  expect radio.values() == drawn.filter_map(entry => entry.expected(plan))
  expect outcome.refusals.map(refusal => refusal.row)
    == drawn.filter(entry => entry.expected(plan) is none).map(entry => entry.row())
}

test "the radio gets what the directory says" (drawn: List<DrawnRow>, plan: DrawnPlan) {
  expect_round_trip(drawn, plan)
}

test "every shift and cross mode survives, at each step across each band" {
  near = each(DrawnBand.all)
  shifts: List<DrawnShift> = [:simplex, :plus, :minus, :offset(-1_000_000), :split(:across(192))]
  signals = DrawnSignal.all
  var drawn = List<DrawnRow>()
  for share in -8..=328 {
    for shift in shifts {
      turn = drawn.size
      mode =
        DrawnMode.cross(signals[turn % signals.size], signals[turn / signals.size % signals.size])
      drawn.push(DrawnRow { name: "R{turn}", near, output: :across(share), shift, mode })
    }
  }

  expect drawn.count(entry => entry.expected(near.plan) is not none) > 200
  expect_round_trip(drawn, near.plan)
}
