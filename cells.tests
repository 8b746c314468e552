// Reads the cells of an exported file, for the tests of several modules.
import csv

// Returns the cells of each line after the header.
pub fn rows_of(file: Str) -> List<List<Text>> {
  var reader = csv.named_reader(file, ','), rows = List<List<Text>>()
  while reader.next() { rows.push(copy reader.row) }
  rows
}

// Returns each line's cell under this heading.
pub fn column(file: Str, heading: Str) -> List<Text> {
  at = file.lines()[0].split(',').list().find(heading) else panic("the file has that column")
  rows_of(file).map(row => row[at])
}
