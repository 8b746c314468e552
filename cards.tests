import ./channels { Band }
import ./club { card_of, club_entries, entry }

const off_two_meters =
  Reason.bad_row(:transmit_outside_band(Band { low: 144, high: 148, standard_offset: 0.6 }))

fn Card.listing(self) -> List<Text> { @channels.map(each => "{each.number} {each.channel.name}") }

test "a refused entry's number stays empty, and mending its row moves no other" {
  var entries = club_entries()
  card = card_of(entries)
  expect card.listing()
    == ["0 Dam", "1 Hilltop 2m", "2 Calling", "4 Six", "5 Zürich Nord", "50 Hilltop 70cm"]
  expect card.refusals
    == [Refusal { index: 1, row: entries[1].row, number: 3, reason: off_two_meters }]

  entries[1].row.shift = :minus
  mended = card_of(entries)
  expect mended.refusals.is_empty()
  expect mended.listing() == card.listing()[..3] + ["3 Quarry"] + card.listing()[3..]
}

test "the first entry to state a number holds it, and a later one's own fault comes first" {
  entries = [
    entry("A", 147.99, :plus, number: 7),
    entry("B", 146.52, number: 7),
    entry("C", 162.55, number: 7),
    entry("D", 146.55),
  ]

  card = card_of(entries)
  expect card.listing() == ["1 D"]
  expect card.refusals == [
    Refusal { index: 0, row: entries[0].row, number: 7, reason: off_two_meters },
    Refusal { index: 1, row: entries[1].row, number: 7, reason: :number_taken(7, 0) },
    Refusal { index: 2, row: entries[2].row, number: 7, reason: :bad_row(:output_outside_bands) },
  ]
}

test "every later entry with a number names the first, and not the one before it" {
  card = card_of([entry("A"), entry("B", number: 4), entry("C", number: 4), entry("D", number: 4)])
  expect card.listing() == ["1 A", "4 B"]
  expect card.refusals.map(refusal => refusal.reason) == [:number_taken(4, 1), :number_taken(4, 1)]
}

test "a number that's stated further down isn't given away, even if that entry is refused" {
  entries = [entry("A"), entry("B", number: 2), entry("C", 162.55, number: 1), entry("D")]
  expect card_of(entries).listing() == ["2 B", "3 A", "4 D"]
}

test "a number may be as large as any Int" {
  card = card_of([entry("Last", number: Int.max_value()), entry("First")])
  expect card.listing() == ["1 First", "9223372036854775807 Last"]
}

test "no entries make an empty card" {
  card = card_of([])
  expect card.channels.is_empty() and card.refusals.is_empty()
}

test "a reason says what to mend" {
  expect "{Reason.number_taken(7, 0)}" == "the entry at index 0 holds number 7"
  expect "{off_two_meters}" == "it wouldn't transmit inside the band from 144 to 148 MHz"
}
