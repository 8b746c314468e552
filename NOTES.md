# Notes

## Open questions about the spec
None.

## Rules that must always hold
1. Nothing reaches my radio unless the validator issued it. Only the validator makes a card.
2. My radio listens on the repeater's output, and transmits exactly one offset above or below it, or exactly on the odd split that the directory states.
3. My radio never transmits outside the band that it's listening in.
4. Every tone and code is a standard one. Tone mode only sends a tone, tone squelch uses the same tone both ways, and a cross mode never swaps its two sides.
5. Two members on a talk-around hear each other: it receives and transmits on exactly the repeater's output, and sends the signal that it waits for.
6. Each channel on a card or in an export has its own number, so none overwrites another. A card's channel has that number in every radio's file, and mending a row never moves another.
7. No row goes missing. It becomes a channel, or comes back with a true reason. So does a card's channel that's left out of my radio's file, and a talk-around that can't have its number.
8. The file for my radio has only channels that it can hold, with no frequency rounded and no tone dropped to fit.
9. I'm told of every group of channels that look alike in my radio's file, and of no other.
10. A program that promises never to panic can use the whole package and be released.

## Other rules that a user would notice
- The standard lists are the 50 CTCSS tones and 104 DCS codes that most radios offer. A tone that's only close to one of them is refused.
- A row gives an inverted DCS code as the standard one that sounds the same, such as 047 for inverted 023.
- Rows that are the same each get a channel, unless they state the same number on a card. Repeaters that share an output each get their own talk-around.
- The export writes an odd split as its exact distance above or below the output.
- A column that the tone mode ignores has CHIRP's default, 88.5 or 023.
- A radio's description with several faults gets the first of these: its memories, its ranges, its steps, its lacking tones. Its lists may be in any order, and may repeat or overlap.
- A name may be empty or of any length. The talk-around for an empty one is "TA ", with the space.
- A cut can fall between a letter and a combining accent.
- Only plain spaces are dropped when names are compared, and not tabs or no-break spaces. A name of only spaces isn't empty, so two of those look alike.
