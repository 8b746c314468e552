// The tones and codes that open a repeater or a radio's squelch, and the modes that combine them.

// A CTCSS tone in hertz, such as 88.5.
pub type Tone = Decimal(1)

// What accompanies the voice in one direction. A DCS code is the number that a directory prints, so
// D023 is 23.
pub type Signal = off | tone(Tone) | code(Int)

Signal is Shown {
  fn text(self) -> Text {
    match self {
      :off => "no tone"
      :tone(tone) => "{tone} Hz"
      :code(code) => "DCS {code.zero_pad(3)}"
    }
  }
}

// Transmit and receive are the member's radio's, and not the repeater's.
pub type ToneMode = off | tone(Tone) | tone_squelch(Tone) | cross(transmit: Signal, receive: Signal)

pub const standard_tones: List<Tone> = [
  67.0, 69.3, 71.9, 74.4, 77.0, 79.7, 82.5, 85.4, 88.5, 91.5,
  94.8, 97.4, 100.0, 103.5, 107.2, 110.9, 114.8, 118.8, 123.0, 127.3,
  131.8, 136.5, 141.3, 146.2, 151.4, 156.7, 159.8, 162.2, 165.5, 167.9,
  171.3, 173.8, 177.3, 179.9, 183.5, 186.2, 189.9, 192.8, 196.6, 199.5,
  203.5, 206.5, 210.7, 218.1, 225.7, 229.1, 233.6, 241.8, 250.3, 254.1,
]

pub const standard_codes: List<Int> = [
  23, 25, 26, 31, 32, 36, 43, 47, 51, 53, 54, 65, 71, 72, 73, 74,
  114, 115, 116, 122, 125, 131, 132, 134, 143, 145, 152, 155, 156, 162, 165, 172, 174,
  205, 212, 223, 225, 226, 243, 244, 245, 246, 251, 252, 255, 261, 263, 265, 266, 271, 274,
  306, 311, 315, 325, 331, 332, 343, 346, 351, 356, 364, 365, 371,
  411, 412, 413, 423, 431, 432, 445, 446, 452, 454, 455, 462, 464, 465, 466,
  503, 506, 516, 523, 526, 532, 546, 565,
  606, 612, 624, 627, 631, 632, 654, 662, 664,
  703, 712, 723, 731, 732, 734, 743, 754,
]

pub fn Signal.is_standard(self) -> Bool {
  claim result == is_listed(self)

  match self {
    :off => true
    :tone(tone) => standard_tones.has(tone)
    :code(code) => standard_codes.has(code)
  }
}

// Returns what the radio transmits, and then what it waits to receive.
pub fn ToneMode.signals(self) -> (Signal, Signal) {
  claim follows_mode(self, result.0, result.1)

  match self {
    :off => (:off, :off)
    :tone(tone) => (:tone(tone), :off)
    :tone_squelch(tone) => (:tone(tone), :tone(tone))
    :cross(transmit, receive) => (transmit, receive)
  }
}

pub spec fn is_listed(signal: Signal) -> Bool {
  (if signal is :tone(tone) { standard_tones.has(tone) })
    and if signal is :code(code) { standard_codes.has(code) }
}

pub spec fn follows_mode(mode: ToneMode, transmit: Signal, receive: Signal) -> Bool {
  match mode {
    :off => transmit is :off and receive is :off
    :tone(tone) => transmit == :tone(tone) and receive is :off
    :tone_squelch(tone) => transmit == :tone(tone) and receive == transmit
    :cross(sent, awaited) => transmit == sent and receive == awaited
  }
}
