# Reviews

## 2027-01-07, of bf712e6
One bug, which stops a caller's release. No wrong channel, number, reason or file was found.

### Bug: a program that says `must not panic` can no longer be released if it makes a card
**Input.** Add the package with `stet add`, and run `stet release` on this program, which asks for no talk-arounds:

```stet
must not panic

import club/channels { BandPlan, Row }
import club/channels/cards { Entry }

fn main() {
  row = Row { name: "Hilltop", output: 146.94, shift: :minus, tone_mode: :off }
  card = cards.validate([Entry { row }], BandPlan.united_states())
  Console.print("{card.channels.size}")
}
```

**Right answer.** It's released, as it is with the package at 86163dd, just before talk-arounds. Their ticket says "A card made without a distance is unchanged, and programs that make one work as they are", and README.md says that no call panics.

**What happened.** The release fails, and builds nothing:

```
src/main.stet:8:16: error: unproved: `validate` may panic, and `must not panic` covers everything that this code calls. It reaches a call of `panic` at deps/club.channels/talk_arounds.stet:98, and 1 other place that may panic.
release: FAILED at src/main.stet:8:16 (unproved).
```

- It fails with a distance too.
- README.md's card example, with `must not panic` above it, is also released at 86163dd and refused now, both at `cards.validate` and at `chirp.for_radio`. Running `stet prove deps` first doesn't help. The first example, which makes no card, is still released.
- Nothing panicked when it ran. The package's own `stet release` passes, and so does the program above with `must only panic explicitly` in place of its first line.

### For the owner to decide
Each of these is as README.md or NOTES.md describes it, but could hurt a user.
1. **"Go to 11" can lead to another repeater.** Give entry 1 on 146.94 minus, entry 11 on 147.00 minus and a distance of 10. The file has 147.00 on 11, and `for_radio` reports nothing. Only `card.missing_talk_arounds` tells. This is NOTES.md's open question.
2. **An empty number keeps what the radio had.** If that entry 11 is refused, the file has no line for 11, so a member who loads it over an older card may still have an old channel there.
3. **Names that look the same aren't always reported.** With names of 7, "Summit" and "Summit 2" become "Summit" and "Summit ", with no clash. Nor is there one for "Net" and "NET", which a radio with only capitals would show alike.
4. **A bad distance or number can be dropped in silence.** `cards.Distance.of(0)` is none, and passing that on compiles, and makes a card with no talk-arounds. `cards.Number.of(-7)` likewise makes an entry that states no number, and it got 1. Passing an Int that turns out to be 0 as the distance panics in the caller. README.md warns only about the distance.

The gaps that the owner has already settled behave as README.md warns: a name `=1+1` is written as it is, 144.05 and 147.999999 MHz are accepted for FM, an ignored column has 88.5 for a radio that lacks it, and 146.945 with a split of 146.34375 is loaded on two different steps. CHIRP wasn't at hand, so it's still untried.

### What was tried
All of it went through a separate program that added the package with `stet add`.
- 40,000 random directories, cards and radios, against a model written in Python, with each file read back by Python's CSV reader. They had band edges, touching bands, overflowing offsets, shared numbers, numbers and distances up to the largest Int, and names with quotes, line breaks, NUL, emoji and combining accents. Every line, reason and clash agreed.
- All 24,025 pairs of sent and awaited signals, with talk-arounds, on radios with and without cross modes. Every tone from 0 to 299.9 Hz and every code from 0 to 999. Each standard code's inverse is another standard one, as NOTES.md says.
- Cards of 200,000 entries in nine numberings, with distances that do and don't collide, each made and exported in under half a second. A million entries, 200,000 names of 200 characters, names of 8 MB and a radio with 1,000 ranges each took under 2 s.
- Six more ways to reach into a channel or a card from outside, all refused by the compiler.
- README.md's three examples, which do as it says, and a caller's release under each of `must be proved`, `must terminate`, `must only panic explicitly` and `must not panic`, before and after talk-arounds.

## 2027-01-07, of 1147ac5
A second look at the same code, where the review above didn't look. It found one small bug, in an example in README.md, and no wrong channel, number, reason or file. The bug above is still open: its program is still refused.

### Bug: README.md's card example says that a number "stays empty" when another entry is on it
**Input.** Copy the example under "A card for each member's radio", and make one of the mistakes that a card is meant to catch, by stating a number twice. Change its first entry to `Entry { row: hilltop, number: 50 }`.

**Right answer.** The club is told that Hilltop 70cm was refused, and not that 50 is empty. The first entry to state a number holds it, so 50 is Hilltop 2m.

**What happened.** The example logs this, without the refused entry's name, and then writes a file with 146.94 on 50:

```
50 stays empty: "the entry at index 0 holds number 50"
```

It's more misleading if the later entry's row has a fault too. Give both `hilltop` and `quarry` the number 1, and the file has Hilltop on 1, while nothing in the log hints that the number is shared:

```
1 stays empty: "it wouldn't transmit inside the band from 144 to 148 MHz"
```

The card and its refusals are right in both cases, and so is the log for the example's own entries. But a club's tool will copy that line. The comment on `cards.validate` also says that a refused entry's number "stays empty".

### For the owner to decide
Each of these follows the rules as they're written, but could hurt a user.
1. **A new entry can take a talk-around's number that's already printed.** README.md says to "state the numbers that you've printed", but a talk-around's can't be stated. State 1 Hilltop and 2 Dam, with a distance of 2, and the card has 3 TA Hilltop and nothing missing. Add Mill at the end with no number, and 3 is now Mill's repeater, on 147.00. Members with last year's file and this year's then differ on 3, and only `card.missing_talk_arounds` tells. This bears on NOTES.md's open question, since a card that was sound when it was printed can break later.
2. **Different channels with the same whole name are never reported.** A club that keeps its hand-typed "TA Dam", with a tone of 88.5, and gives a distance of 100, gets that on 2 and another "TA Dam" with no tone on 101. There's no clash, nor is there for two repeaters on 146.94 and 444.1 that are both named "Hilltop".

### What was tried
All of it went through a separate program that added the package with `stet add`.
- 3,000 cards built from known answers: the wanted channels came first, and each was spelled as a row in a random one of the ways that mean it, and read from text. Frequencies and numbers lay around 2^31, 2^32, 2^53 and the largest Int. Names included a byte-order mark, the header itself, a forged line and "TA Dam". Both exporters gave the expected bytes in each of five builds: development, plain, release, JavaScript and WASI.
- `Megahertz.read` and `Tone.read` on 41 odd spellings, such as `146,940`, `146.94-`, `88.55` and values that overflow. None was rounded or misread. Reasons and errors print for the smallest and largest values, and `to_csv` counts on past the largest `first_number`.
- Cards of 200,000 repeaters, changing one thing at a time: numbers with strides that might collide in a hash table, one name for all, one cut name for all, and names of length 0 or unlimited. Each took under 0.6 s, or under 5 s in JavaScript. A plan of 10,000 bands took 3 s, and a radio with 1,000 steps 2 s.
- About 20 more ways to make or change a channel, card, plan or radio from outside, such as edit loops, partial moves, decoders, a port, private modules and generated test values. All were refused.
- 32 tasks exporting one card, which all got the same file, and `stet prove deps`, which proves the added copy's claims although `stet add` leaves out proofs/found/.

CHIRP wasn't at hand, so it's still untried.
