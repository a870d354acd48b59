# Notes

## Rules that must always hold
My *range* is the thickness that I asked for, with its tolerance on each side. It includes both ends, and stops at 0. With no tolerance, it's that thickness alone. Millimeters and inches are converted exactly, so a thickness or an end may be a fraction of a micron.

1. A stack uses only my sizes, adds up exactly to what its line says, and is never outside my range.
2. No stack in my range has fewer pieces, and none with as few is nearer to my thickness.
3. I'm told "impossible" only when nothing in my range can be made, and every whole micron from the line's "from" to its "to" is in that range. The two thicknesses that I'm offered instead can be made, and nothing between them can.
4. Every thickness gets an answer, however large it or its tolerance is.
5. The table stops at the point where the best stacks start to repeat, and takes a few bits for each choice.
6. A saved table gives the answers that it was compiled with. If the file has been damaged, I'm told so.
7. Valid sizes are refused as too large exactly when they break one of README.md's two limits, and the number that I'm told is true.
8. A refusal of my sizes never touches the table that I already have.
9. The same thickness and tolerance get the same stack, whichever units I write them in.

## Other rules
- 0 is a possible thickness, made of no shims. So it's the lower neighbor of anything thinner than the thinnest shim.
- Refusing a pair of sizes takes under 200 MB of memory.
- A number has no sign or comma.
- A query stops at the first bad word, after answering those before it. But an unknown option, such as `-x`, is refused before any answer.
- An option's value that isn't one number, with or without a unit, is quoted and refused before any answer, even if another option overrides it.
- If an option is given twice, its last value counts.
- A query reports lost output when it ends, and doesn't stop early for it.
- If `--out` is the name of the file that standard output goes to, as in `--out t > t`, there's no summary. That file is still replaced by a save, so a failure exits with 2.
