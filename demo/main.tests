import system { FakeLog, FakeStdout }

test "the demo exports five channels, and says why it left out two rows" {
  var stdout = FakeStdout.new(), log = FakeLog.new()
  with Stdout = edit stdout, Log = edit log { main() }
  expect stdout.out.utf8_lossy().lines()[1..] == [
    "1,Calling,146.520000,,0.000000,,88.5,88.5,023,NN,023,Tone->Tone,FM",
    "2,Hilltop,146.940000,-,0.600000,Tone,100.0,88.5,023,NN,023,Tone->Tone,FM",
    "3,Harbor,442.125000,+,5.000000,TSQL,131.8,131.8,023,NN,023,Tone->Tone,FM",
    "4,Ridge,147.435000,-,1.035000,Tone,103.5,88.5,023,NN,023,Tone->Tone,FM",
    "5,Tower,53.030000,-,1.000000,Cross,88.5,88.5,023,NN,047,Tone->DTCS,FM",
  ]

  expect log.lines == [
    `left out Quarry: "it wouldn't transmit inside the band from 144 to 148 MHz"`,
    `left out Mill: "88.4 Hz isn't on the standard list"`,
  ]
}
