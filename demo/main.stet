// A club's tool. It prints a file for CHIRP, and logs the rows that need mending.
import channels { BandPlan, Row }
import channels/chirp

const directory: List<Row> = [
  Row { name: "Calling", output: 146.52, shift: :simplex, tone_mode: :off },
  Row { name: "Hilltop", output: 146.94, shift: :minus, tone_mode: :tone(100.0) },
  Row { name: "Harbor", output: 442.125, shift: :plus, tone_mode: :tone_squelch(131.8) },
  Row { name: "Ridge", output: 147.435, shift: :split(146.4), tone_mode: :tone(103.5) },
  Row {
    name: "Tower",
    output: 53.03,
    shift: :offset(-1),
    tone_mode: :cross(:tone(88.5), :code(47)),
  },

  // These two have mistakes.
  Row { name: "Quarry", output: 147.99, shift: :plus, tone_mode: :off },
  Row { name: "Mill", output: 145.23, shift: :minus, tone_mode: :tone(88.4) },
]

fn main() {
  outcome = channels.validate_all(directory, BandPlan.united_states())
  for refusal in outcome.refusals { Log.line("left out {refusal.row.name}: {refusal.reason}") }
  Stdout.write(chirp.to_csv(outcome.channels))
}
