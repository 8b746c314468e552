// The club whose card several modules' tests use.
import ./cards { Card, Entry, Number }
import ./channels { BandPlan, Megahertz, Row, Shift, ToneMode }

pub fn entry(
  name: Str,
  output: Megahertz = 146.52,
  shift: Shift = :simplex,
  tone_mode: ToneMode = :off,
  number: Number? = none,
) -> Entry {
  Entry { row: Row { name, output, shift, tone_mode }, number }
}

pub fn card_of(entries: [Entry]) -> Card { cards.validate(entries, BandPlan.united_states()) }

// Quarry would transmit outside its band, and Zürich Nord's split is on no usual tuning step.
pub fn club_entries() -> List<Entry> {
  [
    entry("Hilltop 2m", 146.94, :minus, :tone(100.0)),
    entry("Quarry", 147.99, :plus),
    entry("Calling", 146.52, :simplex, number: 2),
    entry("Hilltop 70cm", 444.10625, :plus, :tone_squelch(100.0), number: 50),
    entry("Six", 53.09, :offset(-1.0), :tone(88.5)),
    entry("Dam", 145.23, :minus, :cross(:tone(100.0), :code(23)), number: 0),
    entry("Zürich Nord", 146.76, :split(146.161)),
  ]
}
