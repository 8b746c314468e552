// The club and its members' radios, which several modules' tests use.
import ./cards { Card, Distance, Entry, Number }
import ./channels { Band, BandPlan, Megahertz, Row, Shift, ToneMode }
import ./radios { Description, Range }

pub fn entry(
  name: Str,
  output: Megahertz = 146.52,
  shift: Shift = :simplex,
  tone_mode: ToneMode = :off,
  number: Number? = none,
) -> Entry {
  Entry { row: Row { name, output, shift, tone_mode }, number }
}

pub fn card_of(entries: [Entry], distance: Distance? = none) -> Card {
  cards.validate(entries, BandPlan.united_states(), distance)
}

// Returns each channel's number and name, as a printed card would have them.
pub fn listing(card: Card) -> List<Text> {
  card.channels.map(each => "{each.number} {each.channel.name}")
}

// Quarry would transmit outside its band, and Zürich Nord's split is on no usual tuning step.
pub fn club_entries() -> List<Entry> {
  [
    entry("Hilltop 2m", 146.94, :minus, :tone(100.0)),
    entry("Quarry", 147.99, :plus),
    entry("Calling", 146.52, :simplex, number: 2),
    entry("Hilltop 70cm", 444.10625, :plus, :tone_squelch(100.0), number: 50),
    entry("Six", 53.09, :offset(-1.0), :tone(88.5)),
    entry("Dam", 145.23, :minus, :cross(:tone(100.0), :code(23)), number: 0),
    entry("Zürich Nord", 146.76, :split(146.161)),
  ]
}

// Why Quarry is refused.
pub const off_two_meters =
  cards.Reason.bad_row(:transmit_outside_band(Band { low: 144, high: 148, standard_offset: 0.6 }))

// The club's entries without the two that the handheld can't hold.
pub fn entries_for_handheld() -> List<Entry> {
  club_entries().filter(each => each.row.name != "Six" and each.row.name != "Zürich Nord")
}

pub const handheld = Description {
  first_memory: 0,
  last_memory: 127,
  ranges: [Range { low: 136, high: 174 }, Range { low: 400, high: 470 }],
  steps_hz: [5_000, 6_250],
  has_dcs: true,
  has_cross_modes: true,
  longest_name: 7,
}

pub const old_mobile = Description {
  first_memory: 1,
  last_memory: 20,
  ranges: [Range { low: 144, high: 147.06 }],
  steps_hz: [5_000],
  lacking_tones: [69.3],
  has_dcs: false,
  has_cross_modes: false,
  longest_name: 0,
}
