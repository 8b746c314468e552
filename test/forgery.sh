#!/bin/sh
# Only the validator may issue a channel or a card. This tries other ways to get or change one, from
# a program that imports the package, and expects the compiler to refuse each for the right reason.
set -eu
. test/common.sh

mkdir -p tmp
work=$(mktemp -d tmp/forgery_XXXXXX)
trap 'rm -rf "$work"' EXIT

# Checks a club's tool that has the given statement just before its export.
check_with() {
  cat > "$work/tool.stet" <<END
import channels { BandPlan, Channel, Row }
import channels/cards { Card, Entry }
import channels/chirp
import channels/radios { Radio }
import json

fn main() {
  row = Row { name: "Hilltop", output: 146.94, shift: :minus, tone_mode: :off }
  var plan = BandPlan.united_states()
  var channel = channels.validate(row, plan)
  var card = cards.validate([Entry { row }], plan)
  $1  // the attempt
  Stdout.write(chirp.to_csv([channel]))
}
END
  stet check "$work/tool.stet" > "$work/report" 2>&1
}

fail() {
  echo "$1"
  cat "$work/report"
  exit 1
}

# The error has to have the given code, and be on the statement's own line.
expect_refused() {
  if check_with "$2"; then fail "this compiled: $2"; fi
  line=$(sed -n '/the attempt$/=' "$work/tool.stet")
  grep -q "tool.stet:$line:[0-9]*: error: $1:" "$work/report" || fail "expected $1 for: $2"
}

check_with 'channel = channels.validate(row, plan)' || fail "an honest tool didn't compile"

expect_refused private-field 'channel = Channel { name: "Forged" }'
expect_refused private-field 'channel = Channel { ..channel, name: "Forged" }'
expect_refused private-field 'channel.name = "Forged"'
expect_refused private-field 'channel.seal = channels.validate(row, plan).seal'
expect_refused not-public '_ = channels.Validated(channel.settings())'
expect_refused not-a-place 'channel.settings().transmit_hz = 121_500_000'
expect_refused unmet-trait 'channel = json.decode<Channel>("null")'
expect_refused type-mismatch '_ = chirp.to_csv([channel.settings()])'
expect_refused type-mismatch '_ = chirp.to_csv([row])'

expect_refused private-field 'card = Card { channels: [], refusals: [], missing_talk_arounds: [] }'
expect_refused private-field 'card = Card { ..card, refusals: [] }'
expect_refused private-field 'card.channels[0].number = 7'
expect_refused private-field 'card.channels.push(cards.NumberedChannel { number: 1, channel })'
expect_refused private-field 'card.refusals.clear()'
expect_refused private-field 'card.missing_talk_arounds.clear()'
expect_refused unmet-trait 'card = json.decode<Card>("null")'
expect_refused type-mismatch '_ = chirp.for_radio(card.channels, panic("any radio"))'

# A distance of 0 would put a talk-around on its repeater's own number.
expect_refused literal-range 'card = cards.validate([], plan, talk_around_distance: 0)'

# A plan that skipped its own checks would let a bad row through.
expect_refused private-field 'plan = BandPlan { bands: [] }'
expect_refused private-field 'plan.bands.clear()'

# And a radio that skipped its own could have a step of 0.
expect_refused private-field '_ = Radio { description: panic("any description") }'
expect_refused private-field 'var radio = Radio.new(panic("any")); radio.description.steps_hz.push(0)'

# A way around the validator could have any name, and needn't mention a Channel: it might return one
# under an alias, or export bare Settings. So this lists every call that the package offers, and the
# types that hold a Channel or a Card. Add a line below only for something that can't make or change
# either without validating it, and can't export anything else.
public_declarations > "$work/declarations"
cut -d ' ' -f 2- "$work/declarations" | awk '!/^pub (type|data) / || /Card|Channel|Outcome/' \
  | LC_ALL=C sort -u > "$work/found"

diff - "$work/found" > "$work/report" <<'END' || fail "the package's calls have changed"
Band is Shown
DescriptionError is Shown
PlanError is Shown
Reason is Shown
Signal is Shown
pub const standard_codes: List<Int>
pub const standard_tones: List<Tone>
pub data NumberedChannel { number: Number, channel: Channel }
pub data Outcome { channels: List<Channel>, refusals: List<Refusal> }
pub fn Band.contains(self, hertz: Int) -> Bool
pub fn BandPlan.band_containing(self, hertz: Int) -> Band?
pub fn BandPlan.new(bands: [Band]) -> BandPlan fails PlanError
pub fn BandPlan.united_states() -> BandPlan
pub fn Channel.settings(self) -> Settings
pub fn Radio.new(take description: Description) -> Radio fails DescriptionError
pub fn Radio.obstacle(self, number: Int, settings: Settings) -> Reason?
pub fn Radio.shown_name(self, name: Str) -> Text
pub fn Signal.is_standard(self) -> Bool
pub fn ToneMode.signals(self) -> (Signal, Signal)
pub fn clashes_among(loaded: [NumberedChannel], radio: Radio) -> List<NameClash>
pub fn for_radio(card: Card, radio: Radio) -> Export
pub fn to_csv(channels: [Channel], first_number: u32 = 1) -> Text
pub fn validate(entries: [Entry], plan: BandPlan, talk_around_distance: Distance? = none) -> Card
pub fn validate(row: Row, plan: BandPlan) -> Channel fails Reason
pub fn validate_all(rows: [Row], plan: BandPlan) -> Outcome
pub type Card { pub readonly channels: List<NumberedChannel>, pub readonly refusals: List<Refusal>, pub readonly missing_talk_arounds: List<MissingTalkAround>, … }
pub type Channel { pub readonly name: Text, … }
pub type NumberedChannel = numbering.NumberedChannel
END
