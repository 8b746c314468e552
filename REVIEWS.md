# Reviews

## 2027-01-07, of bf712e6
One bug, which stops a caller's release. No wrong channel, number, reason or file was found.

### Bug: a program that says `must not panic` can no longer be released if it makes a card
**Input.** Add the package with `stet add`, and run `stet release` on this program, which asks for no talk-arounds:

```stet
must not panic

import club/channels { BandPlan, Row }
import club/channels/cards { Entry }

fn main() {
  row = Row { name: "Hilltop", output: 146.94, shift: :minus, tone_mode: :off }
  card = cards.validate([Entry { row }], BandPlan.united_states())
  Console.print("{card.channels.size}")
}
```

**Right answer.** It's released, as it is with the package at 86163dd, just before talk-arounds. Their ticket says "A card made without a distance is unchanged, and programs that make one work as they are", and README.md says that no call panics.

**What happened.** The release fails, and builds nothing:

```
src/main.stet:8:16: error: unproved: `validate` may panic, and `must not panic` covers everything that this code calls. It reaches a call of `panic` at deps/club.channels/talk_arounds.stet:98, and 1 other place that may panic.
release: FAILED at src/main.stet:8:16 (unproved).
```

- It fails with a distance too.
- README.md's card example, with `must not panic` above it, is also released at 86163dd and refused now, both at `cards.validate` and at `chirp.for_radio`. Running `stet prove deps` first doesn't help. The first example, which makes no card, is still released.
- Nothing panicked when it ran. The package's own `stet release` passes, and so does the program above with `must only panic explicitly` in place of its first line.

### For the owner to decide
Each of these is as README.md or NOTES.md describes it, but could hurt a user.
1. **"Go to 11" can lead to another repeater.** Give entry 1 on 146.94 minus, entry 11 on 147.00 minus and a distance of 10. The file has 147.00 on 11, and `for_radio` reports nothing. Only `card.missing_talk_arounds` tells. This is NOTES.md's open question.
2. **An empty number keeps what the radio had.** If that entry 11 is refused, the file has no line for 11, so a member who loads it over an older card may still have an old channel there.
3. **Names that look the same aren't always reported.** With names of 7, "Summit" and "Summit 2" become "Summit" and "Summit ", with no clash. Nor is there one for "Net" and "NET", which a radio with only capitals would show alike.
4. **A bad distance or number can be dropped in silence.** `cards.Distance.of(0)` is none, and passing that on compiles, and makes a card with no talk-arounds. `cards.Number.of(-7)` likewise makes an entry that states no number, and it got 1. Passing an Int that turns out to be 0 as the distance panics in the caller. README.md warns only about the distance.

The gaps that the owner has already settled behave as README.md warns: a name `=1+1` is written as it is, 144.05 and 147.999999 MHz are accepted for FM, an ignored column has 88.5 for a radio that lacks it, and 146.945 with a split of 146.34375 is loaded on two different steps. CHIRP wasn't at hand, so it's still untried.

### What was tried
All of it went through a separate program that added the package with `stet add`.
- 40,000 random directories, cards and radios, against a model written in Python, with each file read back by Python's CSV reader. They had band edges, touching bands, overflowing offsets, shared numbers, numbers and distances up to the largest Int, and names with quotes, line breaks, NUL, emoji and combining accents. Every line, reason and clash agreed.
- All 24,025 pairs of sent and awaited signals, with talk-arounds, on radios with and without cross modes. Every tone from 0 to 299.9 Hz and every code from 0 to 999. Each standard code's inverse is another standard one, as NOTES.md says.
- Cards of 200,000 entries in nine numberings, with distances that do and don't collide, each made and exported in under half a second. A million entries, 200,000 names of 200 characters, names of 8 MB and a radio with 1,000 ranges each took under 2 s.
- Six more ways to reach into a channel or a card from outside, all refused by the compiler.
- README.md's three examples, which do as it says, and a caller's release under each of `must be proved`, `must terminate`, `must only panic explicitly` and `must not panic`, before and after talk-arounds.
