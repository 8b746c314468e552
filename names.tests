import ./cells { column }
import ./chirp
import ./club { card_of, entry, handheld }
import ./radios { Description }

test "names that are equal before or after the cut are reported, but not one that's left out" {
  card = card_of([
    entry("Lakeside East"),
    entry("Net"),
    entry("Net"),
    entry("Lakeside West"),
    entry("Lakeside Six", 52.525),
  ])

  exported = chirp.for_radio(card, Radio.new(handheld))
  expect column(exported.file, "Location") == ["1", "2", "3", "4"]
  expect exported.name_clashes
    == [NameClash { name: "Lakesid", numbers: [1, 4] }, NameClash { name: "Net", numbers: [2, 3] }]
}

test "a clash has every channel that shows the name, and clashes go by their lowest numbers" {
  card = card_of([
    entry("Airport 1", number: 3),
    entry("Airport 2", number: 4),
    entry("Weather", number: 9),
    entry("Weather net", number: 5),
    entry("Weather net", number: 2),
    entry("Repeater", number: 6),
    entry("Repeater", number: 7),
    entry("REPEATER", number: 8),
    entry("Repeater 2", 52.525),
  ])

  expect chirp.for_radio(card, Radio.new(handheld)).name_clashes == [
    NameClash { name: "Weather", numbers: [2, 5, 9] },
    NameClash { name: "Airport", numbers: [3, 4] },
    NameClash { name: "Repeate", numbers: [6, 7, 8] },
  ]
}

test "names that differ only in capitals or in spaces at the end look alike" {
  card = card_of(["Summit", "Summit 2", "Net", "NET", "Net 2"].map(name => entry(name)))
  exported = chirp.for_radio(card, Radio.new(handheld))
  expect column(exported.file, "Name") == ["Summit", "Summit ", "Net", "NET", "Net 2"]
  expect exported.name_clashes
    == [NameClash { name: "Summit", numbers: [1, 2] }, NameClash { name: "Net", numbers: [3, 4] }]

  short = Radio.new(Description { ..handheld, longest_name: 4 })
  expect chirp.for_radio(card, short).name_clashes
    == [NameClash { name: "Summ", numbers: [1, 2] }, NameClash { name: "Net", numbers: [3, 4, 5] }]

  nameless = Radio.new(Description { ..handheld, longest_name: 0 })
  expect chirp.for_radio(card, nameless).name_clashes.is_empty()
}

test "channels with the very same name look alike, even if one is the card's own talk-around" {
  entries = [
    entry("Dam", 145.23, :minus, :tone(88.5)),
    entry("TA Dam", 145.23, :simplex, :tone(88.5)),
    entry("Hilltop", 146.94, :minus),
    entry("Hilltop", 444.1, :plus),
  ]

  card = card_of(entries, 100)
  expect chirp.for_radio(card, Radio.new(handheld)).name_clashes == [
    NameClash { name: "TA Dam", numbers: [2, 101] },
    NameClash { name: "Hilltop", numbers: [3, 4] },
    NameClash { name: "TA Hill", numbers: [103, 104] },
  ]

  two_meter_radio = Radio.new(Description { ..handheld, ranges: [handheld.ranges[0]] })
  exported = chirp.for_radio(card, two_meter_radio)
  expect exported.left_out.map(left => left.number) == [4, 104]
  expect exported.name_clashes == [NameClash { name: "TA Dam", numbers: [2, 101] }]
}

test "a clash has its lowest number's name as the file has it, and no other likeness counts" {
  card = card_of([
    entry("Summit", number: 9),
    entry("summit 2", number: 4),
    entry("Zürich", number: 5),
    entry("ZÜRICH", number: 6),
    entry(" Net", number: 7),
    entry("Net", number: 8),
    entry("", number: 10),
    entry("", number: 11),
  ])

  exported = chirp.for_radio(card, Radio.new(handheld))
  expect column(exported.file, "Name")
    == ["summit ", "Zürich", "ZÜRICH", " Net", "Net", "Summit", "", ""]
  expect exported.name_clashes == [NameClash { name: "summit ", numbers: [4, 9] }]
}

test "a name of spaces isn't an empty one, and other blanks aren't spaces" {
  given = ["", "  ", " ", "       far", "Net", "Net\t", "Net\n", "Net\u{a0}"]
  exported = chirp.for_radio(card_of(given.map(name => entry(name))), Radio.new(handheld))
  expect exported.name_clashes == [NameClash { name: "  ", numbers: [2, 3, 4] }]
}

test "a cut can fall between a letter and its combining accent, and so make a clash" {
  card = card_of([entry("Zu\u{308}rich"), entry("Zug")])
  two = chirp.for_radio(card, Radio.new(Description { ..handheld, longest_name: 2 }))
  expect column(two.file, "Name") == ["Zu", "Zu"]
  expect two.name_clashes == [NameClash { name: "Zu", numbers: [1, 2] }]

  three = chirp.for_radio(card, Radio.new(Description { ..handheld, longest_name: 3 }))
  expect column(three.file, "Name") == ["Zu\u{308}", "Zug"]
  expect three.name_clashes.is_empty()
}
