#!/bin/sh
# Clubs copy README.md's card example, so its log has to be true for other entries than its own.
set -eu

mkdir -p tmp
work=$(mktemp -d tmp/readme_XXXXXX)
trap 'rm -rf "$work"' EXIT

fail() {
  echo "$1"
  cat "$work/log"
  exit 1
}

awk '/^```/ { inside = $0 == "```stet" && ++seen == 2; next } inside' README.md \
  | sed 's|club/channels|channels|' > "$work/example"

# Runs the example with the given number stated for each of the given rows.
run_with() {
  sed -E "s/Entry \{ row: ($2) \}/Entry { row: \1, number: $1 }/" "$work/example" > "$work/tool.stet"
  stet run "$work/tool.stet" > "$work/file" 2> "$work/log" || fail "the example failed"
  grep -q "^$1,Hilltop,146.940000," "$work/file" || fail "Hilltop 2m isn't on $1"
  if grep -q empty "$work/log"; then fail "the log calls a number empty"; fi
}

expect_refused() {
  grep -q "$1.* refused.*$2" "$work/log" || fail "the log doesn't say that $1 was refused, and why"
}

run_with 50 hilltop
expect_refused 'Hilltop 70cm' 'the entry at index 0 holds number 50'

run_with 1 'hilltop|quarry'
expect_refused Quarry "it wouldn't transmit inside the band from 144 to 148 MHz"
