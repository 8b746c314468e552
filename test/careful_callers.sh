#!/bin/sh
# A program that says `must not panic` can use the whole package and be released. The package's own
# proofs don't show that, since a caller's release proves it again, so this adds the package to a
# separate project.
set -eu
. test/common.sh

work=$(mktemp -d)
trap 'rm -rf "$work"' EXIT
cd "$work"

fail() {
  echo "$1"
  cat report
  exit 1
}

# Saves standard input as a program that promises never to panic.
careful() {
  mkdir -p "src/$1"
  { echo 'must not panic'; echo; cat; } > "src/$1/main.stet"
}

# Prints a program that counts a card's channels, with any more arguments for the card.
counter() {
  cat <<END
import club/channels { BandPlan, Row }
import club/channels/cards { Entry }

fn main() {
  row = Row { name: "Hilltop", output: 146.94, shift: :minus, tone_mode: :off }
  card = cards.validate([Entry { row }], BandPlan.united_states()$1)
  Console.print("{card.channels.size}")
}
END
}

expect_line() {
  "out/$1" > report 2>&1 || fail "$1 failed"
  grep -q "$2" report || fail "$1 didn't print $2"
}

counter '' | careful no_distance
counter ', talk_around_distance: 100' | careful distance

readme_example rows > rows
readme_example card > card
careful readme_rows < rows
careful readme_card < card
sed 's/united_states()/&, talk_around_distance: 100/' card | careful readme_distance

# Its inputs come from its arguments, so the proof can't rest on their values.
careful every_call <<'END'
import club/channels { Band, BandPlan, Megahertz, Row, Tone }
import club/channels/cards { Distance, Entry, Number }
import club/channels/chirp
import club/channels/radios { Description, NameLength, Radio, Range }

fn main() {
  [word] = Env.args() else return
  text = "{word}"
  n = text.to_int() else return
  output = Megahertz.read(text) else return
  tone = Tone.read(text) else return
  row = Row { name: text, output, shift: :offset(output), tone_mode: :cross(:tone(tone), :code(n)) }
  (sent, _) = row.tone_mode.signals()
  Console.print("{sent} {sent.is_standard()}")

  plan = BandPlan.new([Band { low: 1, high: output, standard_offset: output }]) catch error {
    Console.print("{error}")
    BandPlan.united_states()
  }

  if plan.band_containing(n) is some(band) { Console.print("{band} {band.contains(n)}") }
  outcome = channels.validate_all([row], plan)
  for refusal in outcome.refusals { Console.print("{refusal.reason}") }
  Stdout.write(chirp.to_csv(outcome.channels, first_number: u32.wrap(n)))

  radio = Radio.new(Description {
    first_memory: 0,
    last_memory: n,
    ranges: [Range { low: 1, high: output }],
    steps_hz: [n],
    lacking_tones: [tone],
    has_dcs: n > 1,
    has_cross_modes: n > 2,
    longest_name: NameLength.of(n) else return,
  }) catch error {
    Console.print("{error}")
    return
  }

  card = cards.validate([Entry { row, number: Number.of(n) }], plan, Distance.of(n))
  for refusal in card.refusals { Console.print("{refusal.reason}") }
  for missing in card.missing_talk_arounds { Console.print("{missing.reason}") }
  exported = chirp.for_radio(card, radio)
  for left in exported.left_out { Console.print("{left.reason}") }
  for clash in exported.name_clashes { Console.print("{clash.name} {clash.numbers}") }
  Stdout.write(exported.file)

  channel = channels.validate(row, plan) catch _ { return }
  Console.print(radio.shown_name(channel.name))
  if radio.obstacle(n, channel.settings()) is some(reason) { Console.print("{reason}") }
}
END

# A caller's own claims may use the terms that cards.stet makes public, and rest on its claims.
careful own_claims <<'END'
import club/channels { BandPlan, Row }
import club/channels/cards { Card, Entry, Number, NumberedChannel }

fn listed(card: Card) -> List<NumberedChannel> {
  claim cards.has_rising_numbers(result)

  card.channels
}

fn holders_of_one(number: Number) -> Map<Number, Size> {
  claim cards.is_holder(0, number, [number]) and cards.are_holders_of(result, [number])

  var holders = Map<Number, Size>()
  holders[number] = 0
  holders
}

fn main() {
  row = Row { name: "Hilltop", output: 146.94, shift: :minus, tone_mode: :off }
  card = cards.validate([Entry { row }], BandPlan.united_states())
  Console.print("{listed(card).size} {holders_of_one(7).size}")
}
END

# A call that's added to the package has to be added to that program. Callers can reach a pub
# module's functions, and the methods of a type from any module.
: > report
public_declarations > declarations
sed -n 's/^\([^ ]*\) pub fn \([A-Za-z0-9_.]*\).*/\1 \2/p' declarations > functions
[ -s functions ] || fail "the package's calls weren't found"
while read -r module name; do
  case $name in
    *.new) call=$name ;;
    *.*) call=.${name#*.} ;;
    *) if grep -q '^pub module' "$package/$module.stet"; then call=$module.$name; else continue; fi ;;
  esac

  grep -qF "$call(" src/every_call/main.stet || fail "every_call doesn't use $call"
done < functions

head -n 1 "$package/package.stet" > package.stet
stet add "$package" club/channels > report 2>&1 || fail "the package wasn't added"
stet release > report 2>&1 || fail "a program that must not panic wasn't released"

expect_line no_distance '^1$'
expect_line distance '^2$'
expect_line own_claims '^1 1$'
expect_line readme_rows '^1,Hilltop,146.940000,'
expect_line readme_card '^50,Hilltop,444.106250,'
expect_line readme_distance '^101,TA Hill,146.940000,'
