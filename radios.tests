import ./channels { BandPlan, Row, ToneMode }
import ./club { handheld, old_mobile }

fn settings(receive: Megahertz, transmit: Megahertz, tone_mode: ToneMode = :off) -> Settings {
  row = Row { name: "W1XYZ", output: receive, shift: :split(transmit), tone_mode }
  channels.validate(row, BandPlan.united_states()).settings()
}

fn error_text(description: Description) -> Text {
  _ = Radio.new(description) catch error { return "{error}" }
  "accepted"
}

test "a description that makes no sense is refused, with the reason" {
  expect error_text(Description { ..handheld, first_memory: 10, last_memory: 9 })
    == "its memories run backwards, from 10 to 9"
  expect error_text(Description { ..handheld, ranges: [] }) == "it has no frequency range"
  ranges: List<Range> = [Range { low: 400, high: 470 }, Range { low: 174, high: 136 }]
  expect error_text(Description { ..handheld, ranges })
    == "a range runs backwards, from 174 to 136 MHz"
  expect error_text(Description { ..handheld, steps_hz: [] }) == "it has no tuning step"
  step = each(0, -5_000)
  expect error_text(Description { ..handheld, steps_hz: [5_000, step] })
    == "the step of {step} Hz isn't above zero"
  expect error_text(Description { ..handheld, lacking_tones: [69.3, 100.1] })
    == "the lacking tone 100.1 Hz isn't on the standard list"
}

test "a description with several faults gets the first, and then the next as each is mended" {
  var description = Description {
    ..handheld,
    last_memory: -1,
    ranges: [],
    steps_hz: [],
    lacking_tones: [100.1],
  }

  expect Radio.new(description) fails :backward_memories(0, -1)
  description.last_memory = 0
  expect Radio.new(description) fails :no_ranges
  description.ranges = handheld.ranges
  expect Radio.new(description) fails :no_steps
  description.steps_hz = [1]
  expect Radio.new(description) fails :nonstandard_tone(100.1)
}

test "a radio may have just one memory and one frequency" {
  ranges: List<Range> = [Range { low: 146.52, high: 146.52 }]
  radio = Radio.new(Description { ..handheld, first_memory: 200, last_memory: 200, ranges })
  expect radio.obstacle(200, settings(146.52, 146.52)) is none
  expect radio.obstacle(each(199, 201), settings(146.52, 146.52)) is some(:no_such_memory(_))
  expect radio.obstacle(200, settings(146.519999, 146.52)) == :out_of_range(146.519999)
  expect radio.obstacle(200, settings(146.52, 146.520001)) == :out_of_range(146.520001)
}

test "a channel with several obstacles gets the first, and then the next as each is mended" {
  radio = Radio.new(old_mobile)
  lacking = ToneMode.cross(:tone(69.3), :code(23))
  expect radio.obstacle(21, settings(147.061, 147.661, lacking)) == :no_such_memory(21)

  cases: List<(Settings, Reason?)> = [
    (settings(147.061, 147.661, lacking), :out_of_range(147.061)),
    (settings(146.941, 147.661, lacking), :out_of_range(147.661)),
    (settings(146.941, 146.341, lacking), :off_step(146.941)),
    (settings(146.94, 146.341, lacking), :off_step(146.341)),
    (settings(146.94, 146.34, lacking), :lacks_signal(:tone(69.3))),
    (settings(146.94, 146.34, :cross(:tone(67), :code(23))), :lacks_signal(:code(23))),
    (settings(146.94, 146.34, :cross(:off, :tone(67))), :needs_cross_mode(:off, :tone(67))),
    (settings(146.94, 146.34, :tone_squelch(67)), none),
  ]

  for (wanted, reason) in cases { expect radio.obstacle(20, wanted) == reason }
}

test "each frequency may be in a range and on a step of its own" {
  ranges: List<Range> = [Range { low: 146.5, high: 147 }, Range { low: 146, high: 146.2 }]
  radio = Radio.new(Description { ..handheld, ranges })
  expect radio.obstacle(1, settings(146.94, 146.10625)) is none
  expect radio.obstacle(1, settings(146.94, 146.34)) == :out_of_range(146.34)
}

test "only no tone, a tone that's only sent, and the same signal both ways need no cross mode" {
  signals: List<Signal> = [:off, :tone(67), :tone(100), :code(23), :code(754)]
  (sent, awaited) = (each(signals), each(signals))
  wanted = settings(146.94, 146.34, :cross(sent, awaited))
  expect Radio.new(handheld).obstacle(1, wanted) is none

  obstacle = Radio.new(Description { ..handheld, has_cross_modes: false }).obstacle(1, wanted)
  if sent == awaited or (sent is :tone(_) and awaited is :off) {
    expect obstacle is none
  } else {
    expect obstacle == :needs_cross_mode(sent, awaited)
  }
}

test "a reason names the memory, frequency or signal at fault" {
  expect "{Reason.no_such_memory(50)}" == "the radio has no memory 50"
  expect "{Reason.out_of_range(53.09)}" == "53.09 MHz is in none of the radio's ranges"
  expect "{Reason.out_of_range(440)}" == "440 MHz is in none of the radio's ranges"
  expect "{Reason.off_step(146.161)}" == "146.161 MHz is on none of the radio's tuning steps"
  expect "{Reason.lacks_signal(:tone(69.3))}" == "the radio lacks 69.3 Hz"
  expect "{Reason.lacks_signal(:code(23))}" == "the radio lacks DCS 023"
  expect "{Reason.needs_cross_mode(:code(23), :off)}"
    == "sending DCS 023 and waiting for no tone needs a cross mode, and the radio has none"
}
