#!/bin/sh
# A program that says `must not panic` can use the package and be released. The package's own proofs
# don't show that, since a caller's release proves it again, so this adds it to a separate project.
set -eu

package=$PWD
work=$(mktemp -d)
trap 'rm -rf "$work"' EXIT
cd "$work"

fail() {
  echo "$1"
  cat report
  exit 1
}

# Saves standard input as a program that promises never to panic.
careful() {
  mkdir -p "src/$1"
  { echo 'must not panic'; echo; cat; } > "src/$1/main.stet"
}

# Prints the block of Stet in README.md that has the given position.
example() {
  awk -v wanted="$1" '/^```/ { inside = $0 == "```stet" && ++seen == wanted; next } inside' \
    "$package/README.md"
}

# Prints a program that counts a card's channels, with any more arguments for the card.
counter() {
  cat <<END
import club/channels { BandPlan, Row }
import club/channels/cards { Entry }

fn main() {
  row = Row { name: "Hilltop", output: 146.94, shift: :minus, tone_mode: :off }
  card = cards.validate([Entry { row }], BandPlan.united_states()$1)
  Console.print("{card.channels.size}")
}
END
}

expect_line() {
  "out/$1" > report 2>&1 || fail "$1 failed"
  grep -q "$2" report || fail "$1 didn't print $2"
}

counter '' | careful no_distance
counter ', talk_around_distance: 100' | careful distance
example 1 | careful readme_rows
example 2 | careful readme_card
example 2 | sed 's/united_states()/&, talk_around_distance: 100/' | careful readme_distance

head -n 1 "$package/package.stet" > package.stet
stet add "$package" club/channels > report 2>&1 || fail "the package wasn't added"
stet release > report 2>&1 || fail "a program that must not panic wasn't released"

expect_line no_distance '^1$'
expect_line distance '^2$'
expect_line readme_rows '^1,Hilltop,146.940000,'
expect_line readme_card '^50,Hilltop,444.106250,'
expect_line readme_distance '^101,TA Hill,146.940000,'
