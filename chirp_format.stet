// What an exported file means to CHIRP. This is only for the exporter's claims, and is never
// compiled. It has its own copy of the column names and words, so that one slip can't change both
// it and the exporter.

import csv
import system
import ./channels { Channel, Settings, Signal }
import ./numbering { NumberedChannel }
import ./tones { standard_codes, standard_tones }

// A file's lines, as a CSV reader finds their cells. The first is the header.
pub spec fn lines_of(file: [u8]) -> List<List<List<u8>>> { csv.table_of(file, ',') }

// The file is well-formed CSV, with CHIRP's header and then this many lines.
pub spec fn has_lines(file: [u8], count: Int) -> Bool {
  lines = lines_of(file)
  csv.is_table(file, ',', system.no_limit) and lines.size == 1 + count and is_header(lines[0])
}

// The file has one line for each channel, in order.
pub spec fn is_file_of_channels(file: [u8], channels: [Channel], first_number: Int) -> Bool {
  has_lines(file, channels.size) and every i in 0..channels.size {
    is_line_of_channel(lines_of(file)[1 + i], channels[i], first_number + i, channels[i].name)
  }
}

// The file has one line for each channel, in order, under its own number and with its name cut.
pub spec fn is_file_of_numbered_channels(
  file: [u8],
  loaded: [NumberedChannel],
  longest_name: Int,
) -> Bool {
  has_lines(file, loaded.size) and every i, each in loaded {
    is_line_of_channel(
      lines_of(file)[1 + i],
      each.channel,
      each.number,
      each.channel.name.first_chars(longest_name),
    )
  }
}

pub spec fn has_no_cross_mode(file: [u8]) -> Bool {
  lines = lines_of(file)
  every i in 1..lines.size { lines[i].get(5) is some(tone) and tone != "Cross" }
}

// No line overwrites another in the radio.
pub spec fn has_unique_locations(file: [u8]) -> Bool {
  lines = lines_of(file)
  every i in 1..lines.size {
    every j in 1..i { location_of(lines[i]) != location_of(lines[j]) }
  }
}

// The number of the radio's memory that a line is loaded into.
spec fn location_of(line: [List<u8>]) -> Int? { parsed_int(try line.first()) }

pub spec fn is_header(line: [List<u8>]) -> Bool {
  line == [
    "Location", "Name", "Frequency", "Duplex", "Offset", "Tone", "rToneFreq", "cToneFreq",
    "DtcsCode", "DtcsPolarity", "RxDtcsCode", "CrossMode", "Mode",
  ]
}

pub spec fn is_line_of_channel(
  line: [List<u8>],
  channel: Channel,
  number: Int,
  shown: [u8],
) -> Bool {
  [_, name, frequency, duplex, offset, tone, r_tone, c_tone, dtcs, polarity, rx_dtcs, cross, mode] =
    line else return false
  settings = channel.settings()
  sent = settings.transmit_signal
  awaited = settings.receive_signal

  // A cross mode isn't allowed where a simpler one means the same.
  has_signals = match tone {
    "" => sent is :off and awaited is :off
    "Tone" => is_tone(r_tone, sent) and awaited is :off
    "TSQL" => is_tone(c_tone, sent) and awaited == sent
    "DTCS" => is_code(dtcs, sent) and awaited == sent
    "Cross" => awaited != sent and match cross {
      "Tone->Tone" => is_tone(r_tone, sent) and is_tone(c_tone, awaited)
      "Tone->DTCS" => is_tone(r_tone, sent) and is_code(rx_dtcs, awaited)
      "DTCS->" => is_code(dtcs, sent) and awaited is :off
      "DTCS->Tone" => is_code(dtcs, sent) and is_tone(c_tone, awaited)
      "DTCS->DTCS" => is_code(dtcs, sent) and is_code(rx_dtcs, awaited)
      "->Tone" => sent is :off and is_tone(c_tone, awaited)
      "->DTCS" => sent is :off and is_code(rx_dtcs, awaited)
      else => false
    }
    else => false
  }

  // CHIRP wants a valid value even in a column that the mode ignores.
  has_valid_columns = is_standard_tone(r_tone)
    and is_standard_tone(c_tone)
    and is_standard_code(dtcs)
    and is_standard_code(rx_dtcs)
    and (tone == "Cross" or cross == "Tone->Tone")

  location_of(line) == number
    and name == shown
    and has_frequencies(frequency, duplex, offset, settings)
    and has_signals
    and has_valid_columns
    and polarity == "NN"
    and mode == "FM"
}

spec fn has_frequencies(frequency: [u8], duplex: [u8], offset: [u8], settings: Settings) -> Bool {
  shift_hz = settings.transmit_hz - settings.receive_hz
  is_megahertz(frequency, settings.receive_hz) and match duplex {
    "" => shift_hz == 0 and is_megahertz(offset, 0)
    "+" => shift_hz > 0 and is_megahertz(offset, shift_hz)
    "-" => shift_hz < 0 and is_megahertz(offset, -shift_hz)
    else => false
  }
}

spec fn is_megahertz(cell: [u8], hertz: Int) -> Bool { cell == fixed_point_text(hertz, 6) }

spec fn is_tone(cell: [u8], signal: Signal) -> Bool {
  signal is :tone(tone) and cell == fixed_point_text(tone.units, 1)
}

spec fn is_code(cell: [u8], signal: Signal) -> Bool {
  signal is :code(code) and cell == zero_padded(code, 3)
}

spec fn is_standard_tone(cell: [u8]) -> Bool {
  any tone in standard_tones { is_tone(cell, :tone(tone)) }
}

spec fn is_standard_code(cell: [u8]) -> Bool {
  any code in standard_codes { is_code(cell, :code(code)) }
}
