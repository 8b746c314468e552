# Notes

## Open questions about the spec
- **Where does a standard offset come from?** A row gives only a direction, so the offset is its band's. Bands and offsets differ by country, so the caller always names a band plan. A row may also state an offset of its own.
- **Should a channel be refused where FM isn't allowed?** Only the band is checked, and only its very edge is left out. So with the plan for the United States, 144.65 minus transmits on 144.05, which is reserved for Morse code, and 147.399999 plus transmits one hertz below the edge, with half of its signal outside. A club can pass narrower bands, though a split from one of them to another is then refused. The alternative is to narrow the built-in plan.
- **Should a name that looks like a formula be refused?** Names are exported as they are, so a spreadsheet that opens the file would run one such as `=HYPERLINK("…")`. That matters if strangers can add rows. The alternatives are to refuse a row whose name begins with =, +, - or @, or to put a ' before the name, which the radio would then show.
- **Which is "the standard list"?** Here it's the 50 CTCSS tones and 104 DCS codes that most radios offer. Some older radios have fewer.
- **Who chooses channel numbers?** Rows have none, so the exporter counts up from a first number. A refused row leaves no gap, so mending it later moves the channels after it.
- **What does the exporter write?** CSV for CHIRP, the free program that loads most radios. The format was written from memory, and no export has been tried in CHIRP itself.

## Rules that must always hold
1. Nothing reaches my radio unless the validator issued it.
2. My radio listens on the repeater's output, and transmits exactly one offset above or below it, or exactly on the odd split that the directory states.
3. My radio never transmits outside the band that it's listening in.
4. Tone mode only sends a tone, tone squelch uses the same tone both ways, and a cross mode never swaps its two sides.
5. Every tone and code is a standard one.
6. No channel in an export overwrites another: each has its own number.
7. No row goes missing. It becomes a channel, or comes back with a true reason.

## Other rules that a user would notice
- A row with several faults gets the first of these: its output, its transmit frequency, the tone it sends, the tone it waits for.
- A tone that's close to a standard one is refused, and never rounded.
- DCS codes have normal polarity. Each inverted code sounds the same as another standard one, as inverted 023 does 047, so a row gives that one.
- Rows that are the same each get a channel.
- The export writes an odd split as its exact distance above or below the output, and uses a cross mode only where no simpler mode means the same. Every channel is FM.
- A name may be empty or of any length. It's left for CHIRP to shorten.
- The exporter doesn't know how many memories a radio has, or which tuning steps.
