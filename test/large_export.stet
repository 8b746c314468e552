// Takes a directory that's far larger than any real one through the built package, and reads the
// file back. Every tenth row is a bad one.
import channels { BandPlan, Megahertz, Row }
import csv
import channels/chirp

const row_count = 1_000_000

data Mismatch { what: Text }

fn is_bad(index: Int) -> Bool { index % 10 == 9 }

// Each row has an output of its own in the 23 cm band, so a line that's out of place shows.
fn output_of(index: Int) -> Megahertz { Megahertz.units(1_282_000_000 + index) }

fn main() {
  rows = List.filled_by(row_count, index => Row {
    name: "R{index}",
    output: output_of(index),
    shift: :offset(if is_bad(index) { 20 } else { -12 }),
    tone_mode: :tone(88.5),
  })

  outcome = channels.validate_all(rows, BandPlan.united_states())
  if outcome.refusals.size != row_count / 10 { fail Mismatch { what: "the count of refusals" } }

  file = chirp.to_csv(outcome.channels)
  var line = csv.named_reader(file, ','), number = 0
  for index in 0..row_count {
    if is_bad(index) { continue }
    number += 1
    expected = "{number},R{index},{output_of(index)},-,12.000000,Tone,88.5"
    if not line.next() or line.row.first_items(7).join(",") != expected {
      fail Mismatch { what: "channel {number}" }
    }
  }

  if line.next() { fail Mismatch { what: "a line after the last channel" } }
}
