// Lays out one line of CHIRP's file: which of a channel's values goes in which column.

import ./channels { Channel, Megahertz, Settings, Signal, Tone }
import ./chirp_format { is_line_of_channel }
import ./tones { is_listed }

// One line of the file. Only this module can make one, and only from a Channel.
internal type Memory {
  number: Int,
  name: Text,
  frequency: Megahertz,
  duplex: Duplex,
  offset: Megahertz,
  tones: ToneColumns,
}

table Duplex | cell: Str {
  simplex    | ""
  plus       | "+"
  minus      | "-"
}

// CHIRP wants a standard value even in a column that the mode ignores. These defaults are its own.
data ToneColumns {
  mode: Mode,
  r_tone: Tone = 88.5,
  c_tone: Tone = 88.5,
  dtcs: Int = 23,
  rx_dtcs: Int = 23,
}

table Mode     | tone_cell: Str | cross_cell: Str {
  off          | ""             | "Tone->Tone"
  tone         | "Tone"         | "Tone->Tone"
  tone_squelch | "TSQL"         | "Tone->Tone"
  code_squelch | "DTCS"         | "Tone->Tone"
  tone_to_tone | "Cross"        | "Tone->Tone"
  tone_to_code | "Cross"        | "Tone->DTCS"
  code_to_off  | "Cross"        | "DTCS->"
  code_to_tone | "Cross"        | "DTCS->Tone"
  code_to_code | "Cross"        | "DTCS->DTCS"
  off_to_tone  | "Cross"        | "->Tone"
  off_to_code  | "Cross"        | "->DTCS"
}

internal fn memories_for(channels: [Channel], first_number: u32) -> List<Memory> {
  claim result.size == channels.size
  claim every i, memory in result {
    memory.number == first_number + i
      and memory.name == channels[i].name
      and loads_as(memory, channels[i])
  }

  List.filled_by(
    channels.size,
    i => memory_for(channels[i], Int(first_number) + i, channels[i].name),
  )
}

// An odd split is written as its exact distance from the output, which more radios can store than
// a second frequency.
internal fn memory_for(channel: Channel, number: Int, name: Str) -> Memory {
  claim result.number == number and result.name == name and loads_as(result, channel)

  settings = channel.settings()
  shift_hz = settings.transmit_hz - settings.receive_hz
  Memory {
    number,
    name,
    frequency: Megahertz.units(settings.receive_hz),
    duplex: if shift_hz > 0 { :plus } else if shift_hz < 0 { :minus } else { :simplex },
    offset: Megahertz.units(shift_hz.abs()),
    tones: tone_columns(settings),
  }
}

// A cross mode is used only where no simpler one will do, since some radios have none.
fn tone_columns(settings: Settings) -> ToneColumns {
  match (settings.transmit_signal, settings.receive_signal) {
    (:off, :off) => ToneColumns { mode: :off }
    (:off, :tone(c_tone)) => ToneColumns { mode: :off_to_tone, c_tone }
    (:off, :code(rx_dtcs)) => ToneColumns { mode: :off_to_code, rx_dtcs }
    (:tone(r_tone), :off) => ToneColumns { mode: :tone, r_tone }
    (:tone(r_tone), :tone(c_tone)) => ToneColumns {
      mode: if r_tone == c_tone { :tone_squelch } else { :tone_to_tone },
      r_tone,
      c_tone,
    }
    (:tone(r_tone), :code(rx_dtcs)) => ToneColumns { mode: :tone_to_code, r_tone, rx_dtcs }
    (:code(dtcs), :off) => ToneColumns { mode: :code_to_off, dtcs }
    (:code(dtcs), :tone(c_tone)) => ToneColumns { mode: :code_to_tone, dtcs, c_tone }
    (:code(dtcs), :code(rx_dtcs)) => ToneColumns {
      mode: if dtcs == rx_dtcs { :code_squelch } else { :code_to_code },
      dtcs,
      rx_dtcs,
    }
  }
}

internal const header: List<Text> = [
  "Location", "Name", "Frequency", "Duplex", "Offset", "Tone", "rToneFreq", "cToneFreq",
  "DtcsCode", "DtcsPolarity", "RxDtcsCode", "CrossMode", "Mode",
]

internal fn Memory.cells(self) -> List<Text> {
  claim result.size == header.size
  claim is_line_of_memory(bytes_of(result), self)

  [
    "{@number}",
    @name,
    @frequency.text(),
    @duplex.cell,
    @offset.text(),
    @tones.mode.tone_cell,
    @tones.r_tone.text(),
    @tones.c_tone.text(),
    @tones.dtcs.zero_pad(3),
    "NN",
    @tones.rx_dtcs.zero_pad(3),
    @tones.mode.cross_cell,
    "FM",
  ]
}

// These say what a Memory stands for, as chirp_format.stet does for the text. They're only for
// claims, and are never compiled.

internal spec fn is_line_of_memory(line: [List<u8>], memory: Memory) -> Bool {
  every channel: Channel {
    if loads_as(memory, channel) {
      is_line_of_channel(line, channel, memory.number, memory.name)
    }
  }
}

spec fn loads_as(memory: Memory, channel: Channel) -> Bool {
  settings = channel.settings()
  memory.frequency.units == settings.receive_hz
    and memory.offset >= 0
    and (memory.duplex is :simplex) == (memory.offset == 0)
    and loaded_transmit_hz(memory) == settings.transmit_hz
    and loaded_transmit_signal(memory.tones) == settings.transmit_signal
    and loaded_receive_signal(memory.tones) == settings.receive_signal
    and has_standard_columns(memory.tones)
    and if memory.tones.mode is :tone_to_tone | :code_to_code {
      settings.transmit_signal != settings.receive_signal
    }
}

spec fn has_standard_columns(tones: ToneColumns) -> Bool {
  is_listed(:tone(tones.r_tone))
    and is_listed(:tone(tones.c_tone))
    and is_listed(:code(tones.dtcs))
    and is_listed(:code(tones.rx_dtcs))
}

spec fn loaded_transmit_hz(memory: Memory) -> Int {
  match memory.duplex {
    :simplex => memory.frequency.units
    :plus => memory.frequency.units + memory.offset.units
    :minus => memory.frequency.units - memory.offset.units
  }
}

spec fn loaded_transmit_signal(tones: ToneColumns) -> Signal {
  match tones.mode {
    :off | :off_to_tone | :off_to_code => :off
    :tone | :tone_to_tone | :tone_to_code => :tone(tones.r_tone)
    :tone_squelch => :tone(tones.c_tone)
    :code_squelch | :code_to_off | :code_to_tone | :code_to_code => :code(tones.dtcs)
  }
}

spec fn loaded_receive_signal(tones: ToneColumns) -> Signal {
  match tones.mode {
    :off | :tone | :code_to_off => :off
    :tone_squelch | :tone_to_tone | :code_to_tone | :off_to_tone => :tone(tones.c_tone)
    :code_squelch => :code(tones.dtcs)
    :tone_to_code | :code_to_code | :off_to_code => :code(tones.rx_dtcs)
  }
}

internal spec fn bytes_of(cells: [Text]) -> List<List<u8>> { cells.map(cell => cell.bytes) }
