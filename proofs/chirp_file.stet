// Carries what's known of each line's cells through the CSV writer, to the text of the whole file.

part of chirp_file

// The writer's text reads back as these rows.
spec fn has_written(writer: csv.Writer, rows: [List<Text>]) -> Bool {
  not writer.escapes_formulas()
    and writer.separator_byte() == ','
    and csv.has_valid_row_sizes(rows)
    and csv.is_written_table(writer.pending_text(), rows, ',', false)
}

// These are the header and a line for each memory.
spec fn are_rows_for(rows: [List<Text>], memories: [Memory]) -> Bool {
  rows.size == 1 + memories.size
    and is_header(bytes_of(rows[0]))
    and every i in 0..memories.size { is_line_of_memory(bytes_of(rows[1 + i]), memories[i]) }
}

proof fn row_is_added(
  before: csv.Writer,
  after: csv.Writer,
  rows: [List<Text>],
  cells: List<Text>,
) {
  require has_written(before, rows),
    cells.size == header.size,
    not after.escapes_formulas(),
    after.separator_byte() == ',',
    csv.appends_row(after.pending_text(), before.pending_text(), cells, after)
  claim has_written(after, rows + [cells])

  csv.written_table_grows(
    after.pending_text(),
    before.pending_text(),
    rows + [cells],
    rows.size,
    after,
  )
}

proof fn file_reads_back(writer: csv.Writer, rows: [List<Text>], memories: [Memory]) {
  require has_written(writer, rows), are_rows_for(rows, memories)
  claim is_file_of_memories(writer.pending_text(), memories)

  csv.written_table_reads_back(writer.pending_text(), rows, ',', false)
  prove every k in 0..rows.size { lines_of(writer.pending_text())[k] == bytes_of(rows[k]) }
}
