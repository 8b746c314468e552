# Notes

## Open questions about the spec
- **May a channel receive on one tuning step and transmit on another?** Each frequency is checked by itself, so a radio with steps of 5 and 6.25 kHz gets a channel that receives on 146.94 and transmits on 146.10625. The file gives that as an offset of 0.83375, which is on neither step, and a radio that keeps one step for each memory might round it. The alternative is to leave a channel out unless one step fits both frequencies.
- **What goes in a column that the tone mode ignores, if the radio lacks that value?** Those columns have CHIRP's own defaults, 88.5 and 023, in every radio's file. The radio never uses them, but CHIRP might object to them for a radio that lacks 88.5 Hz or DCS. The alternative for the tone is to write one that the radio has.

## Rules that must always hold
1. Nothing reaches my radio unless the validator issued it. Only the validator makes a card.
2. My radio listens on the repeater's output, and transmits exactly one offset above or below it, or exactly on the odd split that the directory states.
3. My radio never transmits outside the band that it's listening in.
4. Tone mode only sends a tone, tone squelch uses the same tone both ways, and a cross mode never swaps its two sides.
5. Every tone and code is a standard one.
6. No channel on a card or in an export overwrites another: each has its own number.
7. No row goes missing. It becomes a channel, or comes back with a true reason. So does a card's channel that's left out of my radio's file.
8. A channel on the club's card has the same number in every radio's file, and mending a row never moves another.
9. The file for my radio has only channels that it can hold, with no frequency rounded and no tone dropped to fit.

## Other rules that a user would notice
- A row with several faults gets the first of these: its output, its transmit frequency, the tone it sends, the tone it waits for.
- The standard lists are the 50 CTCSS tones and 104 DCS codes that most radios offer.
- A tone that's close to a standard one is refused, and never rounded.
- DCS codes have normal polarity. Each inverted code sounds the same as another standard one, as inverted 023 does 047, so a row gives that one.
- Rows that are the same each get a channel, unless they state the same number on a card.
- The export writes an odd split as its exact distance above or below the output, and uses a cross mode only where no simpler mode means the same. Every channel is FM.
- A name may be empty or of any length. `to_csv` leaves it for CHIRP to shorten, and doesn't know a radio's memories or tuning steps.
- A radio's description with several faults gets the first of these: its memories, its ranges, its steps, its lacking tones. Its lists may be in any order, and may repeat or overlap.
- A channel that's left out of a radio's file is listed under its whole name.
- Cut names are compared exactly, so "Net" differs from "NET" and from "Net ". A cut can fall between a letter and a combining accent.
- A number that's refused or left out has no line in the file, so the file doesn't erase what a radio already has in that memory.
