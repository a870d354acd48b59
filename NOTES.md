# Notes

## Open questions
None.

## Rules that must always hold
My *range* is the thickness that I asked for, with its tolerance on each side. It includes both ends, and stops at 0. With no tolerance, it's that thickness alone. Millimeters and inches are converted exactly, so a thickness or an end may be a fraction of a micron.

1. A stack uses only my sizes, adds up exactly to what its line says, and is never outside my range.
2. No stack in my range has fewer pieces, and none with as few is nearer to my thickness.
3. I'm told "impossible" only when nothing in my range can be made.
4. The thicknesses that I'm offered instead can be made, and nothing between them can.
5. Every thickness gets an answer, however large it or its tolerance is.
6. The table stops at the point where the best stacks start to repeat, and takes a few bits for each choice.
7. A saved table gives the answers that it was compiled with. If the file has been damaged, I'm told so.
8. Valid sizes are refused as too large exactly when they break one of README.md's two limits, and the number that I'm told is true.
9. A refusal of my sizes never touches the table that I already have.
10. The same thickness and tolerance get the same stack, whichever units I write them in.
11. A query that's all in microns gets the answers that it got before there were units, and as fast.
12. Every whole micron from a line's "from" to its "to" is in my range, and can't be made. So neither thickness that it offers is among them.

## Other rules
- A table has no quantities, so a stack may use any number of each size.
- Of two stacks of one thickness with equally few pieces, the answer is the one with more of the thickest size in which they differ.
- 0 is a possible thickness, made of no shims. So it's the lower neighbor of anything thinner than the thinnest shim.
- The order of the sizes doesn't matter, and nor does naming one twice.
- Sizes that break both limits get only the message about the thickest size.
- A refusal of sizes writes nothing to standard output. Refusing a pair takes under 200 MB of memory.
- A thickness has no sign or comma, unless it carries a whole tolerance. So `800+5`, `800-810` and `800-10+5` are bad words.
- How far off a stack is gets worked out exactly and then rounded. A stack that's off by less than half a micron says "0 under" or "0 over", so that it isn't taken for exact.
- A query stops at the first bad word, after answering those before it. But an unknown option, such as `-x`, is refused before any answer.
- An option's value that isn't one number, with or without a unit, is quoted and refused before any answer, even if another option overrides it.
- If an option is given twice, its last value counts.
- With the inch sizes, one query takes well under a second, however wide its tolerance.
- A query reports lost output when it ends, and doesn't stop early for it.
- A table comes from someone I trust, so it has to show damage, but not forgery.
- `compile` replaces the file at `--out`, whether or not it's a table. If it's interrupted, the file is the old one or the new one.
- If `--out` is the name of the file that standard output goes to, as in `--out t > t`, there's no summary. That file is still replaced by a save, so a failure exits with 2.
