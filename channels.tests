const plan = BandPlan.united_states()
const us_two_meters = Band { low: 144, high: 148, standard_offset: 0.6 }

fn repeater(output: Megahertz, shift: Shift, tone_mode: ToneMode = :off) -> Row {
  Row { name: "W1XYZ", output, shift, tone_mode }
}

fn transmit_hz(output: Megahertz, shift: Shift) -> Int {
  validate(repeater(output, shift), plan).settings().transmit_hz
}

test "a row becomes exact settings" {
  channel = validate(repeater(146.94, :minus, :tone(88.5)), plan)
  expect channel.name == "W1XYZ"
  expect channel.settings() == Settings {
    band: us_two_meters,
    receive_hz: 146_940_000,
    transmit_hz: 146_340_000,
    receive_signal: :off,
    transmit_signal: :tone(88.5),
  }
}

test "each band has its own standard offset" {
  expect transmit_hz(29.62, :minus) == 29_520_000
  expect transmit_hz(147.06, :plus) == 147_660_000
  expect transmit_hz(224.94, :minus) == 223_340_000
  expect transmit_hz(442.00625, :plus) == 447_006_250
}

test "a row can be simplex, or state its own offset or split" {
  expect transmit_hz(146.52, :simplex) == 146_520_000
  expect transmit_hz(53.03, :offset(-1)) == 52_030_000
  expect transmit_hz(146.43, :offset(1)) == 147_430_000
  expect transmit_hz(147.435, :split(146.400001)) == 146_400_001
}

test "an offset isn't guessed where it varies by region" {
  expect transmit_hz(each(53.03, 927.5, 1282), each(:plus, :minus)) fails :no_standard_offset(_)
}

test "another country's plan has its own edges and offsets" {
  germany = BandPlan.new([Band { low: 430, high: 440, standard_offset: 7.6 }])
  expect validate(repeater(438.8, :minus), germany).settings().transmit_hz == 431_200_000
  expect validate(repeater(442, :minus), germany) fails :output_outside_bands
}

test "an output outside the bands is refused, even if it would transmit inside one" {
  expect transmit_hz(each(162.55, 148, 0, -146.94), :split(146.34)) fails :output_outside_bands
}

test "nothing transmits outside its band, on its edge or in another band" {
  shift = each(Shift.plus, :offset(-3.4), :offset(600), :split(446), :split(0), :split(-147.4))
  expect transmit_hz(147.4, shift) fails :transmit_outside_band(_)
  expect transmit_hz(147.399999, :plus) == 147_999_999
}

test "an offset too large to add is refused" {
  shift = Shift.offset(Megahertz.units(each(Int.max_value(), Int.min_value())))
  expect transmit_hz(146.94, shift) fails :transmit_outside_band(_)
}

test "a cross mode keeps each side as it's stated" {
  transmit = each(Signal.off, :tone(100), :code(23))
  receive = each(Signal.off, :tone(131.8), :code(754))
  settings = validate(repeater(146.94, :minus, :cross(transmit, receive)), plan).settings()
  expect settings.transmit_signal == transmit and settings.receive_signal == receive
}

test "a tone or code that isn't standard is refused, on either side" {
  tone_mode = each(
    ToneMode.tone(88.4),
    :tone_squelch(88.4),
    :cross(:tone(88.4), :code(23)),
    :cross(:code(23), :tone(88.4)),
  )
  expect validate(repeater(146.94, :minus, tone_mode), plan) fails :nonstandard_signal(:tone(88.4))
  expect validate(
    repeater(146.94, :minus, :cross(:off, :code(24))),
    plan,
  ) fails :nonstandard_signal(:code(24))
}

test "a row with several faults gets the first, and then the next as each is mended" {
  both_odd = ToneMode.cross(:tone(88.4), :code(24))
  six_meters = Band { low: 50, high: 54 }
  cases: List<(Row, Reason)> = [
    (repeater(55.03, :minus, both_odd), :output_outside_bands),
    (repeater(53.03, :minus, both_odd), :no_standard_offset(six_meters)),
    (repeater(53.03, :offset(1), both_odd), :transmit_outside_band(six_meters)),
    (repeater(53.03, :offset(-1), both_odd), :nonstandard_signal(:tone(88.4))),
    (repeater(53.03, :offset(-1), :cross(:tone(88.5), :code(24))), :nonstandard_signal(:code(24))),
  ]

  refusals = validate_all(cases.map(((row, _)) => row), plan).refusals
  expect refusals.map(refusal => (refusal.row, refusal.reason)) == cases
}

test "a reason says what to mend" {
  expect "{Reason.output_outside_bands}" == "its output isn't inside any band of the plan"
  expect "{Reason.no_standard_offset(Band { low: 50, high: 54 })}"
    == "the band from 50 to 54 MHz has no standard offset, so state one"
  expect "{Reason.transmit_outside_band(us_two_meters)}"
    == "it wouldn't transmit inside the band from 144 to 148 MHz"
  expect "{Reason.nonstandard_signal(:tone(88.4))}" == "88.4 Hz isn't on the standard list"
}

test "bad rows come back with their reasons, and the others are issued in order" {
  rows = [
    repeater(162.55, :simplex),
    repeater(146.94, :minus),
    repeater(147.99, :plus),
    repeater(145.23, :minus),
    repeater(146.94, :minus),
  ]

  outcome = validate_all(rows, plan)
  expect outcome.channels.map(channel => channel.settings().receive_hz)
    == [146_940_000, 145_230_000, 146_940_000]
  expect outcome.refusals == [
    Refusal { index: 0, row: rows[0], reason: :output_outside_bands },
    Refusal { index: 2, row: rows[2], reason: :transmit_outside_band(us_two_meters) },
  ]
}

test "an empty directory has no channels and no refusals" {
  outcome = validate_all([], plan)
  expect outcome.channels.is_empty() and outcome.refusals.is_empty()
}

test "a frequency or a tone with too many places isn't rounded when it's read" {
  expect Megahertz.read("146.9400001") is none
  expect Tone.read("88.55") is none
}
