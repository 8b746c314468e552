import ./club { card_of, club_entries, entry, listing, off_two_meters }

test "a bad row's entry holds its number, and mending the row moves no other" {
  var entries = club_entries()
  card = card_of(entries)
  expect listing(card)
    == ["0 Dam", "1 Hilltop 2m", "2 Calling", "4 Six", "5 Zürich Nord", "50 Hilltop 70cm"]
  expect card.refusals
    == [Refusal { index: 1, row: entries[1].row, number: 3, reason: off_two_meters }]

  entries[1].row.shift = :minus
  mended = card_of(entries)
  expect mended.refusals.is_empty()
  expect listing(mended) == listing(card)[..3] + ["3 Quarry"] + listing(card)[3..]
}

test "the first entry to state a number holds it, and a later one's own fault comes first" {
  entries = [
    entry("A", 147.99, :plus, number: 7),
    entry("B", 146.52, number: 7),
    entry("C", 162.55, number: 7),
    entry("D", 146.55),
  ]

  card = card_of(entries)
  expect listing(card) == ["1 D"]
  expect card.refusals == [
    Refusal { index: 0, row: entries[0].row, number: 7, reason: off_two_meters },
    Refusal { index: 1, row: entries[1].row, number: 7, reason: :number_taken(7, 0) },
    Refusal { index: 2, row: entries[2].row, number: 7, reason: :bad_row(:output_outside_bands) },
  ]
}

test "every later entry with a number names the first, and not the one before it" {
  card = card_of([entry("A"), entry("B", number: 4), entry("C", number: 4), entry("D", number: 4)])
  expect listing(card) == ["1 A", "4 B"]
  expect card.refusals.map(refusal => refusal.reason) == [:number_taken(4, 1), :number_taken(4, 1)]
}

test "a number that's stated further down isn't given away, even if that entry is refused" {
  entries = [entry("A"), entry("B", number: 2), entry("C", 162.55, number: 1), entry("D")]
  expect listing(card_of(entries)) == ["2 B", "3 A", "4 D"]
}

test "a number may be as large as any Int" {
  card = card_of([entry("Last", number: Int.max_value()), entry("First")])
  expect listing(card) == ["1 First", "9223372036854775807 Last"]
}

test "no entries make an empty card" {
  card = card_of([])
  expect card.channels.is_empty() and card.refusals.is_empty()
}

test "a number or a distance that's too low is none, which means that there isn't one" {
  (number, distance) = (Number.of(-7), Distance.of(0))
  expect number is none and distance is none

  card = card_of([entry("Hilltop", 146.94, :minus, number: number)], distance)
  expect listing(card) == ["1 Hilltop"]
  expect card.refusals.is_empty() and card.missing_talk_arounds.is_empty()
}

test "a reason says what to mend" {
  expect "{Reason.number_taken(7, 0)}" == "the entry at index 0 holds number 7"
  expect "{off_two_meters}" == "it wouldn't transmit inside the band from 144 to 148 MHz"
}
