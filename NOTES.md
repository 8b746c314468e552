# Notes

## Open questions about the spec
None.

## Rules that must always hold
1. Nothing reaches my radio unless the validator issued it. Only the validator makes a card.
2. My radio listens on the repeater's output, and transmits exactly one offset above or below it, or exactly on the odd split that the directory states. On a talk-around, it receives and transmits on exactly the repeater's output.
3. My radio never transmits outside the band that it's listening in.
4. Tone mode only sends a tone, tone squelch uses the same tone both ways, and a cross mode never swaps its two sides.
5. Every tone and code is a standard one.
6. No channel on a card or in an export overwrites another: each has its own number.
7. No row goes missing. It becomes a channel, or comes back with a true reason. So does a card's channel that's left out of my radio's file, and a talk-around that can't have its number.
8. A channel on the club's card has the same number in every radio's file, and mending a row never moves another.
9. The file for my radio has only channels that it can hold, with no frequency rounded and no tone dropped to fit.
10. Two members on a talk-around hear each other, since it sends the signal that it waits for.
11. A program that promises never to panic can use the whole package and be released.
12. I'm told of every group of channels that look alike in my radio's file, and of no other.

## Other rules that a user would notice
- A row with several faults gets the first of these: its output, its transmit frequency, the tone it sends, the tone it waits for.
- The standard lists are the 50 CTCSS tones and 104 DCS codes that most radios offer.
- A tone that's close to a standard one is refused, and never rounded.
- DCS codes have normal polarity. Each inverted code sounds the same as another standard one, as inverted 023 does 047, so a row gives that one.
- Rows that are the same each get a channel, unless they state the same number on a card.
- The export writes an odd split as its exact distance above or below the output, and uses a cross mode only where no simpler mode means the same. Every channel is FM.
- A name may be empty or of any length. `to_csv` leaves it for CHIRP to shorten, and doesn't know a radio's memories or tuning steps.
- A radio's description with several faults gets the first of these: its memories, its ranges, its steps, its lacking tones. Its lists may be in any order, and may repeat or overlap.
- Each of a channel's frequencies is checked against a radio's steps by itself, so it may receive on one step and transmit on another.
- A column that the tone mode ignores has CHIRP's default, 88.5 or 023, even for a radio that lacks that value.
- A channel that's left out of a radio's file is listed under its whole name.
- A cut can fall between a letter and a combining accent.
- Only plain spaces are dropped when names are compared, and not tabs or no-break spaces. A name of only spaces isn't empty, so two of those look alike.
- A file has lines only for the channels that it loads. Where no channel is loaded on a number, it doesn't erase what a radio already has in that memory.
- A talk-around whose number would be beyond the largest Int is listed as missing too.
- Repeaters that share an output each get their own talk-around. One with an empty name gets "TA ", with the space.
