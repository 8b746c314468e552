// Follows a club's card to the files for its members' radios.
import channels { BandPlan }
import channels/radios { Description, Radio, Range }
import ../cells { column }
import ../chirp { Export, LeftOut, NameClash }
import ../club { card_of, club_entries, entry, entries_for_handheld, handheld, old_mobile }

fn lines(exported: Export) -> List<Text> { exported.file.lines()[1..].map(line => Text(line)) }

fn reasons(exported: Export) -> List<Text> {
  exported.left_out.map(left => "{left.number}: {left.reason}")
}

test "the handheld gets the channels that it can hold, under their card numbers" {
  exported = chirp.for_radio(card_of(club_entries()), Radio.new(handheld))
  expect exported.file
    == chirp.to_csv([])
      + "0,Dam,145.230000,-,0.600000,Cross,100.0,88.5,023,NN,023,Tone->DTCS,FM\r\n"
      + "1,Hilltop,146.940000,-,0.600000,Tone,100.0,88.5,023,NN,023,Tone->Tone,FM\r\n"
      + "2,Calling,146.520000,,0.000000,,88.5,88.5,023,NN,023,Tone->Tone,FM\r\n"
      + "50,Hilltop,444.106250,+,5.000000,TSQL,100.0,100.0,023,NN,023,Tone->Tone,FM\r\n"
  expect exported.left_out == [
    LeftOut { number: 4, name: "Six", reason: :out_of_range(53.09) },
    LeftOut { number: 5, name: "Zürich Nord", reason: :off_step(146.161) },
  ]

  expect exported.name_clashes == [NameClash { name: "Hilltop", numbers: [1, 50] }]
}

test "the old mobile gets fewer of them, with no names" {
  exported = chirp.for_radio(card_of(club_entries()), Radio.new(old_mobile))
  expect lines(exported) == [
    "1,,146.940000,-,0.600000,Tone,100.0,88.5,023,NN,023,Tone->Tone,FM",
    "2,,146.520000,,0.000000,,88.5,88.5,023,NN,023,Tone->Tone,FM",
  ]

  expect exported.left_out == [
    LeftOut { number: 0, name: "Dam", reason: :no_such_memory(0) },
    LeftOut { number: 4, name: "Six", reason: :out_of_range(53.09) },
    LeftOut { number: 5, name: "Zürich Nord", reason: :off_step(146.161) },
    LeftOut { number: 50, name: "Hilltop 70cm", reason: :no_such_memory(50) },
  ]

  expect exported.name_clashes.is_empty()
}

test "a mended split has the same number in both radios, and its name is cut by code points" {
  var entries = club_entries()
  entries[6].row.shift = :split(146.16)
  card = card_of(entries)
  rest = "146.760000,-,0.600000,,88.5,88.5,023,NN,023,Tone->Tone,FM"
  expect lines(chirp.for_radio(card, Radio.new(handheld))).has("5,Zürich ,{rest}")
  expect lines(chirp.for_radio(card, Radio.new(old_mobile))).has("5,,{rest}")
}

test "a cross mode that a simpler one can say is loaded, and no tone is dropped to fit" {
  card = card_of([
    entry("", 147.06, :minus),
    entry("", 146.94, :minus, :cross(:tone(100.0), :tone(100.0))),
    entry("", 146.94, :minus, :cross(:tone(100.0), :off)),
    entry("", 147.06, :plus),
    entry("", 146.94, :minus, :cross(:tone(69.3), :code(23))),
    entry("", 146.94, :minus, :cross(:code(23), :code(23))),
    entry("", 146.94, :minus, :cross(:tone(100.0), :tone(123.0))),
  ])

  exported = chirp.for_radio(card, Radio.new(old_mobile))
  expect lines(exported) == [
    "1,,147.060000,-,0.600000,,88.5,88.5,023,NN,023,Tone->Tone,FM",
    "2,,146.940000,-,0.600000,TSQL,100.0,100.0,023,NN,023,Tone->Tone,FM",
    "3,,146.940000,-,0.600000,Tone,100.0,88.5,023,NN,023,Tone->Tone,FM",
  ]

  expect reasons(exported) == [
    "4: 147.66 MHz is in none of the radio's ranges",
    "5: the radio lacks 69.3 Hz",
    "6: the radio lacks DCS 023",
    "7: sending 100.0 Hz and waiting for 123.0 Hz needs a cross mode, and the radio has none",
  ]
}

test "a radio with none of the card's memories gets the header alone" {
  radio = Radio.new(Description { ..handheld, first_memory: 200, last_memory: 200 })
  exported = chirp.for_radio(card_of(club_entries()), radio)
  expect exported.file == chirp.to_csv([])
  expect exported.left_out.map(left => left.number) == [0, 1, 2, 4, 5, 50]
  expect exported.left_out.all(left => left.reason == :no_such_memory(left.number))
}

test "a column that the mode ignores has 88.5, even for a radio that lacks that tone" {
  radio = Radio.new(Description { ..handheld, lacking_tones: [88.5] })
  card = card_of([entry("Plain"), entry("Toned", tone_mode: :tone(88.5))])
  exported = chirp.for_radio(card, radio)
  expect lines(exported) == ["1,Plain,146.520000,,0.000000,,88.5,88.5,023,NN,023,Tone->Tone,FM"]
  expect reasons(exported) == ["2: the radio lacks 88.5 Hz"]
}

test "a radio's lists may be in any order, and may repeat or overlap" {
  upper = Range { low: 146.5, high: 148 }
  radio = Radio.new(Description {
    ..handheld,
    ranges: [upper, Range { low: 144, high: 146.6 }, upper],
    steps_hz: [6_250, 5_000, 5_000],
    lacking_tones: [69.3, 69.3],
  })

  card = card_of([
    entry("Hilltop", 146.94, :minus),
    entry("Toned", tone_mode: :tone(69.3)),
    entry("UHF", 444.1, :plus),
  ])

  exported = chirp.for_radio(card, radio)
  expect lines(exported) == ["1,Hilltop,146.940000,-,0.600000,,88.5,88.5,023,NN,023,Tone->Tone,FM"]
  expect reasons(exported)
    == ["2: the radio lacks 69.3 Hz", "3: 444.1 MHz is in none of the radio's ranges"]
}

test "both exporters write a name that looks like a formula just as it is" {
  formula = entry("=1+1")
  file = chirp.to_csv([]) + "1,=1+1,146.520000,,0.000000,,88.5,88.5,023,NN,023,Tone->Tone,FM\r\n"
  expect chirp.to_csv([channels.validate(formula.row, BandPlan.united_states())]) == file
  expect chirp.for_radio(card_of([formula]), Radio.new(handheld)).file == file
}

test "a name is cut before it's quoted, and never inside a code point" {
  card = card_of([entry("Tom, \"east\""), entry("📻📻📻📻📻📻📻📻"), entry("Zu\u{308}rich")])
  rest = "146.520000,,0.000000,,88.5,88.5,023,NN,023,Tone->Tone,FM"
  expect lines(chirp.for_radio(card, Radio.new(handheld)))
    == [`1,"Tom, ""e",` + rest, "2,📻📻📻📻📻📻📻,{rest}", "3,Zu\u{308}rich,{rest}"]
}

test "talk-arounds are exported among the other channels, and their cut names can clash" {
  exported = chirp.for_radio(card_of(entries_for_handheld(), 10), Radio.new(handheld))
  expect exported.file
    == chirp.to_csv([])
      + "0,Dam,145.230000,-,0.600000,Cross,100.0,88.5,023,NN,023,Tone->DTCS,FM\r\n"
      + "1,Hilltop,146.940000,-,0.600000,Tone,100.0,88.5,023,NN,023,Tone->Tone,FM\r\n"
      + "2,Calling,146.520000,,0.000000,,88.5,88.5,023,NN,023,Tone->Tone,FM\r\n"
      + "10,TA Dam,145.230000,,0.000000,DTCS,88.5,88.5,023,NN,023,Tone->Tone,FM\r\n"
      + "11,TA Hill,146.940000,,0.000000,,88.5,88.5,023,NN,023,Tone->Tone,FM\r\n"
      + "50,Hilltop,444.106250,+,5.000000,TSQL,100.0,100.0,023,NN,023,Tone->Tone,FM\r\n"
      + "60,TA Hill,444.106250,,0.000000,TSQL,100.0,100.0,023,NN,023,Tone->Tone,FM\r\n"
  expect exported.left_out.is_empty()
  expect exported.name_clashes == [
    NameClash { name: "Hilltop", numbers: [1, 50] },
    NameClash { name: "TA Hill", numbers: [11, 60] },
  ]
}

test "a talk-around beyond the radio's memories is left out, and its name clashes with none" {
  exported = chirp.for_radio(card_of(entries_for_handheld(), 100), Radio.new(handheld))
  expect column(exported.file, "Location") == ["0", "1", "2", "50", "100", "101"]
  expect exported.left_out
    == [LeftOut { number: 150, name: "TA Hilltop 70cm", reason: :no_such_memory(150) }]
  expect exported.name_clashes == [NameClash { name: "Hilltop", numbers: [1, 50] }]
}

test "a radio gets a talk-around that it can hold, even if it can't hold the repeater" {
  entries = [
    entry("", 147.06, :plus),
    entry("", 146.94, :minus, :cross(:tone(100.0), :tone(123.0))),
    entry("", 146.94, :minus, :cross(:off, :code(23))),
  ]

  exported = chirp.for_radio(card_of(entries, 10), Radio.new(old_mobile))
  expect lines(exported) == [
    "11,,147.060000,,0.000000,,88.5,88.5,023,NN,023,Tone->Tone,FM",
    "12,,146.940000,,0.000000,TSQL,123.0,123.0,023,NN,023,Tone->Tone,FM",
  ]

  expect reasons(exported) == [
    "1: 147.66 MHz is in none of the radio's ranges",
    "2: sending 100.0 Hz and waiting for 123.0 Hz needs a cross mode, and the radio has none",
    "3: the radio lacks DCS 023",
    "13: the radio lacks DCS 023",
  ]
}
