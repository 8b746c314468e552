// Writes CHIRP's header and a line for each memory as CSV.

import csv
import ./chirp_format { has_lines, is_header, lines_of }
import ./chirp_lines { Memory, bytes_of, header, is_line_of_memory }

part proofs/chirp_file

internal fn file_of(memories: [Memory]) -> Text {
  claim is_file_of_memories(result, memories)

  // The writer for spreadsheets would mark the + and - under Duplex, which CHIRP couldn't read.
  var writer = csv.Writer.for_programs(',')
  spec empty = writer
  writer.write_row(header)
  proof row_is_added(empty, writer, [], header)

  spec var rows: List<List<Text>> = [header]
  for at, memory in memories {
    // The text so far reads back as the header and a line for each memory that's done.
    invariant has_written(writer, rows) and are_rows_for(rows, memories[..at])

    cells = memory.cells()
    spec before = writer
    writer.write_row(cells)

    // Whatever is in these cells, the text now reads back as the earlier rows and then this one.
    proof row_is_added(before, writer, rows, cells)
    spec rows += [cells]
  }

  proof file_reads_back(writer, rows, memories)
  writer.take_text()
}

// The file has one line for each memory, in order. This is only for claims, and is never compiled.
spec fn is_file_of_memories(file: [u8], memories: [Memory]) -> Bool {
  has_lines(file, memories.size)
    and every i in 0..memories.size { is_line_of_memory(lines_of(file)[1 + i], memories[i]) }
}
