# Notes

## Open questions
- SPEC.md calls the table small, but two thick sizes that are a micron apart only repeat after about their product: 25,399 and 25,400 take 161 MB. Such sizes are compiled all the same, for as long as memory lasts: 139,999 and 140,000 take 4.9 GB, and twice that in memory. Should there be a limit, with a plain refusal?

## Rules that must always hold
1. A stack adds up exactly to the thickness that I asked for, and uses only my sizes.
2. No stack of my sizes makes that thickness with fewer pieces.
3. I'm told that a thickness is impossible only when no combination of my sizes makes it.
4. The thicknesses that I'm offered instead can be made, and nothing between them can.
5. Every thickness gets an answer, however large it is.
6. The table stops at the point where the best stacks start to repeat, and takes a few bits for each choice.
7. A saved table gives the answers that it was compiled with. If the file has been damaged, I'm told so.

## Other rules
- A table has no quantities, so a stack may use any number of each size.
- Of two stacks with equally few pieces, the answer is the one with more of the thickest size in which they differ.
- 0 is a possible thickness, made of no shims. So it's the lower neighbor of anything thinner than the thinnest shim.
- The order of the sizes doesn't matter, and nor does naming one twice.
- A thickness is plain digits, with no sign, comma or unit. A query stops at the first word that isn't one, after answering those before it. But an unknown option, such as `-x`, is refused before any answer.
- A query reports lost output when it ends, and doesn't stop early for it.
- A table comes from someone I trust, so it has to show damage, but not forgery.
- `compile` replaces the file at `--out`, whether or not it's a table. If it's interrupted, the file is the old one or the new one.
- If `--out` leads to standard output, as `/dev/stdout` does, the table is all that's written there, with no summary.
