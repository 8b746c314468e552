// Exports channels as CSV for CHIRP, a program that loads them into most makes of radio.

pub module

must be proved
must not panic
must terminate

import csv
import ./cards { Card }
import ./channels { Channel }
import ./chirp_format {
  has_lines, has_no_cross_mode, has_unique_locations, is_export_of, is_header,
  is_numbered_export_of, lines_of,
}
import ./chirp_lines { Memory, bytes_of, header, is_line_of, memories_for, memory_for }
import ./names
import ./radios { Radio }
import ./selection { held_by, lists_left_out }

part proofs/chirp

// Returns a file with the channels in order, numbered up from `first_number`.
pub fn to_csv(channels: [Channel], first_number: u32 = 1) -> Text {
  claim is_export_of(result, channels, first_number)
  claim has_unique_locations(result)

  file_of(memories_for(channels, first_number))
}

pub type LeftOut = selection.LeftOut
pub type NameClash = names.NameClash

// A radio's file, and what its owner should be told. Both lists are in number order, where a clash
// goes by its lowest.
pub data Export { file: Text, left_out: List<LeftOut>, name_clashes: List<NameClash> }

// Returns a file with the card's channels that the radio can hold, each under its card number and
// with its name cut to fit.
pub fn for_radio(card: Card, radio: Radio) -> Export {
  spec description = radio.description
  spec held = held_by(description, card.channels)

  claim is_numbered_export_of(result.file, held, description.longest_name)
  claim lists_left_out(result.left_out, card.channels, description)
  claim names.are_clashes_of(result.name_clashes, held, description.longest_name)

  // No channel overwrites another or goes missing, and no line asks for a mode that the radio
  // lacks.
  claim has_unique_locations(result.file)
  claim has_lines(result.file, card.channels.size - result.left_out.size)
  claim description.has_cross_modes or has_no_cross_mode(result.file)

  (loaded, left_out) = selection.select_for(radio, card.channels)
  memories =
    loaded.map(each => memory_for(each.channel, each.number, radio.shown_name(each.channel.name)))
  Export { file: file_of(memories), left_out, name_clashes: names.clashes_among(loaded, radio) }
}

fn file_of(memories: [Memory]) -> Text {
  claim is_file_of(result, memories)

  // The writer for spreadsheets would mark the + and - under Duplex, which CHIRP couldn't read.
  var writer = csv.Writer.for_programs(',')
  spec empty = writer
  writer.write_row(header)
  proof row_is_added(empty, writer, [], header)

  spec var rows: List<List<Text>> = [header]
  for at, memory in memories {
    // The text so far reads back as the header and a line for each memory that's done.
    invariant has_written(writer, rows) and are_rows_for(rows, memories[..at])

    cells = memory.cells()
    spec before = writer
    writer.write_row(cells)

    // Whatever is in these cells, the text now reads back as the earlier rows and then this one.
    proof row_is_added(before, writer, rows, cells)
    spec rows += [cells]
  }

  proof file_reads_back(writer, rows, memories)
  writer.take_text()
}

spec fn is_file_of(file: [u8], memories: [Memory]) -> Bool {
  has_lines(file, memories.size)
    and every i in 0..memories.size { is_line_of(lines_of(file)[1 + i], memories[i]) }
}
