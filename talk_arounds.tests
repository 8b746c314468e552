import ./cards { MissingTalkAround, Refusal, TalkAroundReason }
import ./channels { Band, Shift, Signal, ToneMode }
import ./club { card_of, entry, entries_for_handheld, listing, off_two_meters }

fn talk_around(name: Str, shift: Shift, tone_mode: ToneMode) -> Channel {
  row = Row { name, output: 146.94, shift, tone_mode }
  channel_for(channels.validate(row, BandPlan.united_states()))
}

fn signals(tone_mode: ToneMode) -> (Signal, Signal) {
  settings = talk_around("Hilltop", :minus, tone_mode).settings()
  (settings.transmit_signal, settings.receive_signal)
}

test "a talk-around receives and transmits on its repeater's output" {
  shift = each(Shift.plus, :minus, :offset(-1.0), :split(146.161))
  settings = talk_around("Hilltop", shift, :off).settings()
  expect settings.receive_hz == 146_940_000 and settings.transmit_hz == 146_940_000
}

test "it sends and waits for the signal that the repeater's channel waits for" {
  sent = each(Signal.off, :tone(100.0), :code(23))
  awaited = each(Signal.off, :tone(100.0), :tone(123.0), :code(23), :code(47))
  expect signals(:cross(sent, awaited)) == (awaited, awaited)
  expect signals(:tone_squelch(100.0)) == (:tone(100.0), :tone(100.0))
}

test "a tone that only opens the repeater isn't sent" {
  expect signals(:tone(100.0)) == (:off, :off)
}

test "its name is TA, a space and the repeater's whole name" {
  expect talk_around("Zürich Nord", :minus, :off).name == "TA Zürich Nord"
  expect talk_around("", :minus, :off).name == "TA "
}

test "each accepted repeater gets a talk-around, the distance above its own number" {
  var entries = entries_for_handheld()
  card = card_of(entries, 100)
  expect listing(card) == [
    "0 Dam",
    "1 Hilltop 2m",
    "2 Calling",
    "50 Hilltop 70cm",
    "100 TA Dam",
    "101 TA Hilltop 2m",
    "150 TA Hilltop 70cm",
  ]

  expect card.refusals
    == [Refusal { index: 1, row: entries[1].row, number: 3, reason: off_two_meters }]
  expect card.missing_talk_arounds.is_empty()

  entries[1].row.shift = :minus
  expect listing(card_of(entries, 100)) == [
    "0 Dam",
    "1 Hilltop 2m",
    "2 Calling",
    "3 Quarry",
    "50 Hilltop 70cm",
    "100 TA Dam",
    "101 TA Hilltop 2m",
    "103 TA Quarry",
    "150 TA Hilltop 70cm",
  ]
}

test "a card that's made without a distance has no talk-arounds" {
  card = cards.validate(entries_for_handheld(), BandPlan.united_states())
  expect listing(card) == ["0 Dam", "1 Hilltop 2m", "2 Calling", "50 Hilltop 70cm"]
  expect card.missing_talk_arounds.is_empty()
}

test "a channel that transmits on its output gets no talk-around, however its row puts it" {
  entries = [
    entry("A", 146.76, :split(146.76)),
    entry("B", 146.76, :offset(0)),
    entry("C", 146.76, :split(146.161)),
  ]

  card = card_of(entries, 10)
  expect listing(card) == ["1 A", "2 B", "3 C", "13 TA C"]
  expect card.missing_talk_arounds.is_empty()

  settings = card.channels[3].channel.settings()
  expect settings.receive_hz == 146_760_000 and settings.transmit_hz == 146_760_000
}

test "a talk-around never takes an entry's number, whether it's stated or given" {
  entries = [entry("C", 146.94, :minus, number: 3), entry("A", 146.76, :minus), entry("B")]
  expect listing(card_of(entries, 1)) == ["1 A", "2 B", "3 C", "4 TA C"]
  expect card_of(entries, 1).missing_talk_arounds
    == [MissingTalkAround { number: 1, name: "A", reason: :number_taken(2, 2) }]

  expect listing(card_of(entries, 2)) == ["1 A", "2 B", "3 C", "5 TA C"]
  expect card_of(entries, 2).missing_talk_arounds
    == [MissingTalkAround { number: 1, name: "A", reason: :number_taken(3, 0) }]
  expect card_of(entries, 2).refusals.is_empty()
}

test "a bad row's entry holds its number, so mending the row displaces no talk-around" {
  var entries = [entry("Hilltop", 146.94, :minus), entry("Quarry", 147.99, :plus, number: 11)]
  card = card_of(entries, 10)
  expect listing(card) == ["1 Hilltop"]
  expect card.missing_talk_arounds
    == [MissingTalkAround { number: 1, name: "Hilltop", reason: :number_taken(11, 1) }]

  entries[1].row.shift = :minus
  mended = card_of(entries, 10)
  expect listing(mended) == ["1 Hilltop", "11 Quarry", "21 TA Quarry"]
  expect mended.missing_talk_arounds == card.missing_talk_arounds
}

test "a new entry can take a talk-around's number, unless it states a free one" {
  printed = [entry("Hilltop", 146.94, :minus, number: 1), entry("Dam", 145.23, :minus, number: 2)]
  expect listing(card_of(printed, 2)) == ["1 Hilltop", "2 Dam", "3 TA Hilltop", "4 TA Dam"]

  var entries = copy printed[..]
  entries.push(entry("Mill", 147.00, :minus))
  card = card_of(entries, 2)
  expect listing(card) == ["1 Hilltop", "2 Dam", "3 Mill", "4 TA Dam", "5 TA Mill"]
  expect card.missing_talk_arounds
    == [MissingTalkAround { number: 1, name: "Hilltop", reason: :number_taken(3, 2) }]

  entries[2].number = 5
  stated = card_of(entries, 2)
  expect listing(stated)
    == ["1 Hilltop", "2 Dam", "3 TA Hilltop", "4 TA Dam", "5 Mill", "7 TA Mill"]
  expect stated.missing_talk_arounds.is_empty()
}

test "an entry that's refused for its number gets no talk-around" {
  card = card_of([entry("A", number: 4), entry("B", 146.94, :minus, number: 4)], 10)
  expect listing(card) == ["4 A"]
  expect card.missing_talk_arounds.is_empty()
}

test "a talk-around's number may be the largest Int, and one beyond that is missing" {
  entries = [entry("A", 146.94, :minus, number: 0), entry("B", 146.76, :minus)]
  card = card_of(entries, Int.max_value())
  expect listing(card) == ["0 A", "1 B", "9223372036854775807 TA A"]
  expect card.missing_talk_arounds
    == [MissingTalkAround { number: 1, name: "B", reason: :number_too_large }]
}

test "a club's own plan decides which repeaters are accepted, and each of those gets a talk-around" {
  lower = Band { low: 144, high: 146, standard_offset: 0.6 }
  upper = Band { low: 146, high: 148 }
  plan = BandPlan.new([Band { low: 430, high: 440, standard_offset: 7.6 }, lower, upper])
  entries = [
    entry("Alp", 438.8, :minus),
    entry("Edge", 145.6, :plus),
    entry("Upper", 146.94, :minus),
    entry("Lower", 145.6, :minus),
  ]

  card = cards.validate(entries, plan, 10)
  expect listing(card) == ["1 Alp", "4 Lower", "11 TA Alp", "14 TA Lower"]
  settings = card.channels.map(each => each.channel.settings())
  expect settings.map(each => (each.receive_hz, each.transmit_hz)) == [
    (438_800_000, 431_200_000),
    (145_600_000, 145_000_000),
    (438_800_000, 438_800_000),
    (145_600_000, 145_600_000),
  ]

  expect card.refusals.map(refusal => "{refusal.number} {refusal.row.name}: {refusal.reason}") == [
    "2 Edge: it wouldn't transmit inside the band from 144 to 146 MHz",
    "3 Upper: the band from 146 to 148 MHz has no standard offset, so state one",
  ]

  expect card.missing_talk_arounds.is_empty()
}

test "repeaters that share an output each get a talk-around, with their own tone" {
  entries = [
    entry("East", 146.94, :minus, :tone_squelch(100.0)),
    entry("West", 146.94, :minus, :tone_squelch(123.0)),
  ]

  card = card_of(entries, 10)
  expect listing(card) == ["1 East", "2 West", "11 TA East", "12 TA West"]
  settings = card.channels[2..].map(each => each.channel.settings())
  expect settings.map(each => (each.transmit_signal, each.receive_signal))
    == [(:tone(100.0), :tone(100.0)), (:tone(123.0), :tone(123.0))]
}

test "a missing talk-around's reason says what to mend" {
  expect "{TalkAroundReason.number_taken(11, 2)}" == "the entry at index 2 holds number 11"
  expect "{TalkAroundReason.number_too_large}" == "its number would be above 9223372036854775807"
}
