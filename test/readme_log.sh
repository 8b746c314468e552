#!/bin/sh
# Clubs copy README.md's card example, so it has to print what's shown there, and its log has to be
# true for other entries than its own.
set -eu
. test/common.sh

mkdir -p tmp
work=$(mktemp -d tmp/readme_XXXXXX)
trap 'rm -rf "$work"' EXIT

fail() {
  echo "$1"
  cat "$work/log"
  exit 1
}

readme_example card > "$work/shown"
sed 's|club/channels|channels|' "$work/shown" > "$work/example.stet"

# As it stands, the example prints just what README.md shows, apart from the file's line ends.
stet run "$work/example.stet" > "$work/file" 2> "$work/log" || fail "the example failed"
readme_example card-file > "$work/shown_file"
readme_example card-log > "$work/shown_log"
tr -d '\r' < "$work/file" | diff "$work/shown_file" - || fail "README.md shows another file"
diff "$work/shown_log" "$work/log" || fail "README.md shows another log"

# Runs the example with the given number stated for each of the given rows.
run_with() {
  sed -E "s/Entry \{ row: ($2) \}/Entry { row: \1, number: $1 }/" "$work/example.stet" \
    > "$work/tool.stet"
  stet run "$work/tool.stet" > "$work/file" 2> "$work/log" || fail "the example failed"
  grep -q "^$1,Hilltop,146.940000," "$work/file" || fail "Hilltop 2m isn't on $1"
  if grep -q empty "$work/log"; then fail "the log calls a number empty"; fi
}

expect_refused() {
  grep -q "$1.* refused.*$2" "$work/log" || fail "the log doesn't say that $1 was refused, and why"
}

run_with 50 hilltop
expect_refused 'Hilltop 70cm' 'the entry at index 0 holds number 50'

run_with 1 'hilltop|quarry'
expect_refused Quarry "it wouldn't transmit inside the band from 144 to 148 MHz"

# Whatever the entries are, each line names a refused one and gives its reason. Those are all that a
# refusal vouches for, since another entry may be on its number.
cat > "$work/refusals.stet" <<END
import channels/cards { Card }

pub fn log_refusals(card: Card) {
$(grep 'in card.refusals' "$work/example.stet")
}
END

cat > "$work/refusals.tests" <<'END'
import channels { BandPlan, Row }
import channels/cards { Entry }
import system { FakeLog }

type Small = Int where 0 <= it <= 3

test "a line says which entry was refused and why, and has no other number" (
  drawn: List<(Small?, Bool)>,
) {
  entries = List.filled_by(drawn.size, index => {
    (number, is_good) = drawn[index]
    output: channels.Megahertz = if is_good { 146.94 } else { 147.99 }
    Entry { row: Row { name: "Site{index}", output, shift: :plus, tone_mode: :off }, number }
  })

  card = cards.validate(entries, BandPlan.united_states())
  var log = FakeLog.new()
  with Log = edit log { log_refusals(card) }
  expect log.lines.size == card.refusals.size
  for at, refusal in card.refusals {
    var rest = copy log.lines[at]
    for part in ["Site{refusal.index}", "{refusal.reason}"] {
      expect rest.contains(part)
      rest = rest.replace(part, "")
    }

    expect not rest.bytes.any(byte => byte.is_digit())
  }
}
END

stet test "$work/refusals.stet" > "$work/log" 2>&1 || fail "the example's log misleads for some card"
