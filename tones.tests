expect ToneMode.off.signals() == (:off, :off)
expect ToneMode.tone(88.5).signals() == (:tone(88.5), :off)
expect ToneMode.tone_squelch(88.5).signals() == (:tone(88.5), :tone(88.5))
expect ToneMode.cross(:tone(88.5), :code(23)).signals() == (:tone(88.5), :code(23))

expect "{Signal.off}, {Signal.tone(100)}, {Signal.code(23)}" == "no tone, 100.0 Hz, DCS 023"

test "near misses aren't standard" {
  signal = each(Signal.tone(88.4), :tone(150), :tone(0), :tone(-88.5), :code(24), :code(-23))
  expect not signal.is_standard()
}

test "the standard tones are the 38 that every radio has, and 12 later ones" {
  original = "67.0 71.9 74.4 77.0 79.7 82.5 85.4 88.5 91.5 94.8 97.4 100.0 103.5 107.2 110.9 114.8 "
    + "118.8 123.0 127.3 131.8 136.5 141.3 146.2 151.4 156.7 162.2 167.9 173.8 179.9 186.2 192.8 "
    + "203.5 210.7 218.1 225.7 233.6 241.8 250.3"
  later = "69.3 159.8 165.5 171.3 177.3 183.5 189.9 196.6 199.5 206.5 229.1 254.1"
  expect standard_tones.size == 50
  expect Set.of(standard_tones.map(tone => tone.text()))
    == Set.of("{original} {later}".words().map(word => Text(word)))
}

const word_mask = (1 << 23) - 1

// The Golay word that's sent for a code: its three octal digits, the bits 100, and 11 check bits.
fn word_on_air(code: Int) -> Int {
  digits = "{code}".parse_digits(8) else panic("a code is octal")
  message = 0x800 | Int(digits)
  var remainder = message
  for _ in 0..12 {
    remainder = if remainder % 2 == 1 { (remainder ^ 0xc75) >> 1 } else { remainder >> 1 }
  }

  message | (remainder << 12)
}

// A word repeats with no gap, so a radio can't tell it from its rotations. This is the least one.
fn as_heard(word: Int) -> Int {
  var least = word
  for turn in 1..23 {
    least = min(least, ((word << turn) | (word >> (23 - turn))) & word_mask)
  }

  least
}

// A mistyped code would almost surely break one of these.
test "the 104 standard codes all sound different, and each one's inverse is among them" {
  heard = Set.of(standard_codes.map(code => as_heard(word_on_air(code))))
  expect standard_codes.size == 104 and heard.size == 104
  for code in standard_codes { expect heard.has(as_heard(word_on_air(code) ^ word_mask)) }
  expect as_heard(word_on_air(23) ^ word_mask) == as_heard(word_on_air(47))
}
