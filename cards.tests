import ./channels { Band }
import ./club { card_of, club_entries, entry, five_entries }

const off_two_meters =
  Reason.bad_row(:transmit_outside_band(Band { low: 144, high: 148, standard_offset: 0.6 }))

fn Card.listing(self) -> List<Text> { @channels.map(each => "{each.number} {each.channel.name}") }

test "a bad row's entry holds its number, and mending the row moves no other" {
  var entries = club_entries()
  card = card_of(entries)
  expect card.listing()
    == ["0 Dam", "1 Hilltop 2m", "2 Calling", "4 Six", "5 Zürich Nord", "50 Hilltop 70cm"]
  expect card.refusals
    == [Refusal { index: 1, row: entries[1].row, number: 3, reason: off_two_meters }]

  entries[1].row.shift = :minus
  mended = card_of(entries)
  expect mended.refusals.is_empty()
  expect mended.listing() == card.listing()[..3] + ["3 Quarry"] + card.listing()[3..]
}

test "the first entry to state a number holds it, and a later one's own fault comes first" {
  entries = [
    entry("A", 147.99, :plus, number: 7),
    entry("B", 146.52, number: 7),
    entry("C", 162.55, number: 7),
    entry("D", 146.55),
  ]

  card = card_of(entries)
  expect card.listing() == ["1 D"]
  expect card.refusals == [
    Refusal { index: 0, row: entries[0].row, number: 7, reason: off_two_meters },
    Refusal { index: 1, row: entries[1].row, number: 7, reason: :number_taken(7, 0) },
    Refusal { index: 2, row: entries[2].row, number: 7, reason: :bad_row(:output_outside_bands) },
  ]
}

test "every later entry with a number names the first, and not the one before it" {
  card = card_of([entry("A"), entry("B", number: 4), entry("C", number: 4), entry("D", number: 4)])
  expect card.listing() == ["1 A", "4 B"]
  expect card.refusals.map(refusal => refusal.reason) == [:number_taken(4, 1), :number_taken(4, 1)]
}

test "a number that's stated further down isn't given away, even if that entry is refused" {
  entries = [entry("A"), entry("B", number: 2), entry("C", 162.55, number: 1), entry("D")]
  expect card_of(entries).listing() == ["2 B", "3 A", "4 D"]
}

test "a number may be as large as any Int" {
  card = card_of([entry("Last", number: Int.max_value()), entry("First")])
  expect card.listing() == ["1 First", "9223372036854775807 Last"]
}

test "no entries make an empty card" {
  card = card_of([])
  expect card.channels.is_empty() and card.refusals.is_empty()
}

test "each accepted repeater gets a talk-around, the distance above its own number" {
  var entries = five_entries()
  card = card_of(entries, 100)
  expect card.listing() == [
    "0 Dam",
    "1 Hilltop 2m",
    "2 Calling",
    "50 Hilltop 70cm",
    "100 TA Dam",
    "101 TA Hilltop 2m",
    "150 TA Hilltop 70cm",
  ]

  expect card.refusals
    == [Refusal { index: 1, row: entries[1].row, number: 3, reason: off_two_meters }]
  expect card.missing_talk_arounds.is_empty()

  entries[1].row.shift = :minus
  expect card_of(entries, 100).listing() == [
    "0 Dam",
    "1 Hilltop 2m",
    "2 Calling",
    "3 Quarry",
    "50 Hilltop 70cm",
    "100 TA Dam",
    "101 TA Hilltop 2m",
    "103 TA Quarry",
    "150 TA Hilltop 70cm",
  ]
}

test "a card that's made without a distance has no talk-arounds" {
  card = validate(five_entries(), BandPlan.united_states())
  expect card.listing() == ["0 Dam", "1 Hilltop 2m", "2 Calling", "50 Hilltop 70cm"]
  expect card.missing_talk_arounds.is_empty()
}

test "a channel that transmits on its output gets no talk-around, however its row puts it" {
  entries = [
    entry("A", 146.76, :split(146.76)),
    entry("B", 146.76, :offset(0)),
    entry("C", 146.76, :split(146.161)),
  ]

  card = card_of(entries, 10)
  expect card.listing() == ["1 A", "2 B", "3 C", "13 TA C"]
  expect card.missing_talk_arounds.is_empty()

  settings = card.channels[3].channel.settings()
  expect settings.receive_hz == 146_760_000 and settings.transmit_hz == 146_760_000
}

test "a talk-around never takes an entry's number, whether it's stated or given" {
  entries = [entry("C", 146.94, :minus, number: 3), entry("A", 146.76, :minus), entry("B")]
  expect card_of(entries, 1).listing() == ["1 A", "2 B", "3 C", "4 TA C"]
  expect card_of(entries, 1).missing_talk_arounds
    == [MissingTalkAround { number: 1, name: "A", reason: :number_taken(2, 2) }]

  expect card_of(entries, 2).listing() == ["1 A", "2 B", "3 C", "5 TA C"]
  expect card_of(entries, 2).missing_talk_arounds
    == [MissingTalkAround { number: 1, name: "A", reason: :number_taken(3, 0) }]
  expect card_of(entries, 2).refusals.is_empty()
}

test "a bad row's entry holds its number, so mending the row displaces no talk-around" {
  var entries = [entry("Hilltop", 146.94, :minus), entry("Quarry", 147.99, :plus, number: 11)]
  card = card_of(entries, 10)
  expect card.listing() == ["1 Hilltop"]
  expect card.missing_talk_arounds
    == [MissingTalkAround { number: 1, name: "Hilltop", reason: :number_taken(11, 1) }]

  entries[1].row.shift = :minus
  mended = card_of(entries, 10)
  expect mended.listing() == ["1 Hilltop", "11 Quarry", "21 TA Quarry"]
  expect mended.missing_talk_arounds == card.missing_talk_arounds
}

test "a new entry can take a talk-around's number, unless it states a free one" {
  printed = [entry("Hilltop", 146.94, :minus, number: 1), entry("Dam", 145.23, :minus, number: 2)]
  expect card_of(printed, 2).listing() == ["1 Hilltop", "2 Dam", "3 TA Hilltop", "4 TA Dam"]

  var entries = copy printed[..]
  entries.push(entry("Mill", 147.00, :minus))
  card = card_of(entries, 2)
  expect card.listing() == ["1 Hilltop", "2 Dam", "3 Mill", "4 TA Dam", "5 TA Mill"]
  expect card.missing_talk_arounds
    == [MissingTalkAround { number: 1, name: "Hilltop", reason: :number_taken(3, 2) }]

  entries[2].number = 5
  stated = card_of(entries, 2)
  expect stated.listing()
    == ["1 Hilltop", "2 Dam", "3 TA Hilltop", "4 TA Dam", "5 Mill", "7 TA Mill"]
  expect stated.missing_talk_arounds.is_empty()
}

test "an entry that's refused for its number gets no talk-around" {
  card = card_of([entry("A", number: 4), entry("B", 146.94, :minus, number: 4)], 10)
  expect card.listing() == ["4 A"]
  expect card.missing_talk_arounds.is_empty()
}

test "a talk-around's number may be the largest Int, and one beyond that is missing" {
  entries = [entry("A", 146.94, :minus, number: 0), entry("B", 146.76, :minus)]
  card = card_of(entries, Int.max_value())
  expect card.listing() == ["0 A", "1 B", "9223372036854775807 TA A"]
  expect card.missing_talk_arounds
    == [MissingTalkAround { number: 1, name: "B", reason: :number_too_large }]
}

test "a club's own plan decides which repeaters are accepted, and each of those gets a talk-around" {
  lower = Band { low: 144, high: 146, standard_offset: 0.6 }
  upper = Band { low: 146, high: 148 }
  plan = BandPlan.new([Band { low: 430, high: 440, standard_offset: 7.6 }, lower, upper])
  entries = [
    entry("Alp", 438.8, :minus),
    entry("Edge", 145.6, :plus),
    entry("Upper", 146.94, :minus),
    entry("Lower", 145.6, :minus),
  ]

  card = validate(entries, plan, 10)
  expect card.listing() == ["1 Alp", "4 Lower", "11 TA Alp", "14 TA Lower"]
  settings = card.channels.map(each => each.channel.settings())
  expect settings.map(each => (each.receive_hz, each.transmit_hz)) == [
    (438_800_000, 431_200_000),
    (145_600_000, 145_000_000),
    (438_800_000, 438_800_000),
    (145_600_000, 145_600_000),
  ]

  expect card.refusals.map(refusal => "{refusal.number} {refusal.row.name}: {refusal.reason}") == [
    "2 Edge: it wouldn't transmit inside the band from 144 to 146 MHz",
    "3 Upper: the band from 146 to 148 MHz has no standard offset, so state one",
  ]

  expect card.missing_talk_arounds.is_empty()
}

test "repeaters that share an output each get a talk-around, with their own tone" {
  entries = [
    entry("East", 146.94, :minus, :tone_squelch(100.0)),
    entry("West", 146.94, :minus, :tone_squelch(123.0)),
  ]

  card = card_of(entries, 10)
  expect card.listing() == ["1 East", "2 West", "11 TA East", "12 TA West"]
  settings = card.channels[2..].map(each => each.channel.settings())
  expect settings.map(each => (each.transmit_signal, each.receive_signal))
    == [(:tone(100.0), :tone(100.0)), (:tone(123.0), :tone(123.0))]
}

test "a number or a distance that's too low is none, which means that there isn't one" {
  (number, distance) = (Number.of(-7), Distance.of(0))
  expect number is none and distance is none

  card = card_of([entry("Hilltop", 146.94, :minus, number: number)], distance)
  expect card.listing() == ["1 Hilltop"]
  expect card.refusals.is_empty() and card.missing_talk_arounds.is_empty()
}

test "a reason says what to mend" {
  expect "{Reason.number_taken(7, 0)}" == "the entry at index 0 holds number 7"
  expect "{TalkAroundReason.number_taken(11, 2)}" == "the entry at index 2 holds number 11"
  expect "{TalkAroundReason.number_too_large}" == "its number would be above 9223372036854775807"
  expect "{off_two_meters}" == "it wouldn't transmit inside the band from 144 to 148 MHz"
}
