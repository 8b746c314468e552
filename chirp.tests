import ./cells { column }
import ./channels { BandPlan, Row, Shift, ToneMode, validate }

const plan = BandPlan.united_states()

fn channel(shift: Shift, tone_mode: ToneMode = :off, name: Str = "W1XYZ") -> Channel {
  validate(Row { name, output: 146.94, shift, tone_mode }, plan)
}

fn line_for(shift: Shift, tone_mode: ToneMode = :off) -> Text {
  to_csv([channel(shift, tone_mode)]).lines()[1]
}

test "an empty export is just CHIRP's header" {
  expect to_csv([])
    == "Location,Name,Frequency,Duplex,Offset,Tone,rToneFreq,cToneFreq,"
      + "DtcsCode,DtcsPolarity,RxDtcsCode,CrossMode,Mode\r\n"
}

test "frequencies are written to the hertz" {
  expect line_for(:simplex) == "1,W1XYZ,146.940000,,0.000000,,88.5,88.5,023,NN,023,Tone->Tone,FM"
  expect line_for(:plus).starts_with("1,W1XYZ,146.940000,+,0.600000,")
  expect line_for(:minus).starts_with("1,W1XYZ,146.940000,-,0.600000,")
  expect line_for(:split(144.500001)).starts_with("1,W1XYZ,146.940000,-,2.439999,")
}

test "frequencies above 900 MHz are written in full" {
  rows = [
    Row { name: "33 cm", output: 927.5125, shift: :offset(-25), tone_mode: :off },
    Row { name: "23 cm", output: 1282.000001, shift: :split(1294), tone_mode: :off },
  ]

  lines = to_csv(rows.map(row => validate(row, plan))).lines()
  expect lines[1].starts_with("1,33 cm,927.512500,-,25.000000,")
  expect lines[2].starts_with("2,23 cm,1282.000001,+,11.999999,")
}

test "each tone mode fills the columns that CHIRP reads for it" {
  cases: List<(ToneMode, Text)> = [
    (:tone(100), "Tone,100.0,88.5,023,NN,023,Tone->Tone"),
    (:tone_squelch(100), "TSQL,100.0,100.0,023,NN,023,Tone->Tone"),
    (:cross(:code(47), :code(47)), "DTCS,88.5,88.5,047,NN,047,Tone->Tone"),
    (:cross(:tone(100), :tone(67)), "Cross,100.0,67.0,023,NN,023,Tone->Tone"),
    (:cross(:tone(100), :code(754)), "Cross,100.0,88.5,023,NN,754,Tone->DTCS"),
    (:cross(:code(47), :off), "Cross,88.5,88.5,047,NN,023,DTCS->"),
    (:cross(:code(47), :tone(67)), "Cross,88.5,67.0,047,NN,023,DTCS->Tone"),
    (:cross(:code(47), :code(754)), "Cross,88.5,88.5,047,NN,754,DTCS->DTCS"),
    (:cross(:off, :tone(67)), "Cross,88.5,67.0,023,NN,023,->Tone"),
    (:cross(:off, :code(754)), "Cross,88.5,88.5,023,NN,754,->DTCS"),
  ]

  for (tone_mode, cells) in cases {
    expect line_for(:minus, tone_mode) == "1,W1XYZ,146.940000,-,0.600000,{cells},FM"
  }
}

test "each channel gets its own number, even one that's exported twice" {
  twice = List.filled(2, channel(:minus))
  expect column(to_csv(twice), "Location") == ["1", "2"]
  expect column(to_csv(twice, first_number: 0), "Location") == ["0", "1"]
  expect column(to_csv(twice, first_number: 0xffff_ffff), "Location")
    == ["4294967295", "4294967296"]
}

test "a name can't add a line or shift a column" {
  name = each("", "Mt. Tom, \"east\"", "Zürich", "x\r\n1,Forged,121.500000")
  file = to_csv([channel(:minus, name: name)])
  expect column(file, "Name") == [name] and column(file, "Frequency") == ["146.940000"]
}
