# shims
Compiles a toolroom's shim sizes into a small table, which gives the stack with the fewest pieces for any thickness, however large. All numbers are whole microns.

Build it with `stet build -o tmp/shims`. Then:

    $ tmp/shims compile 50 75 400 500 --out tmp/room.shims
    sizes: 500 400 75 50
    step: 25
    repeats from: 1700
    choices: 68, of 3 bits each
    $ tmp/shims query tmp/room.shims 800 810 100000000000000000001675
    800: 2 pieces, 2 x 400
    810: impossible, nearest are 800 and 825
    100000000000000000001675: 200000000000000000005 pieces, 200000000000000000000 x 500 + 4 x 400 + 1 x 75
    $ echo 1725 | tmp/shims query tmp/room.shims
    1725: 6 pieces, 3 x 500 + 3 x 75

`show FILE` prints a table's summary again. A size may be from 1 to 1,000,000,000, and a thickness may have any number of digits.

| Exit code | Meaning |
|-|-|
| 0 | Done, and every thickness was possible |
| 1 | At least one thickness was impossible |
| 2 | A number or a file couldn't be used |
| 101 | The output couldn't be written |
| 102 | The table didn't fit in this machine's memory |

## How it works
- Every stack is a multiple of the *step*, the sizes' greatest common divisor, so the table counts in steps (src/sizes.stet).
- Shortest paths over the remainders of the thickest plate find the *repeat point*. From there on, each best stack is an earlier one with one more thickest plate (src/remainders.stet).
- A vectorized sweep finds a *choice* for each step below that point, which is the top shim of its best stack (src/sweep.stet). The choices are packed as bit planes (src/choices.stet), and saved with a checksum (src/table_file.stet).
- A query takes off thickest plates by one division, and follows the choices down to 0 (src/stacks.stet).

Sixteen inch sizes from 25 to 25,400 make a table of 17 KB, which answers two million queries a second. Thick sizes that nearly match are the worst case: 25,399 and 25,400 take about a second to compile, and 161 MB. Compiling or reading a table needs twice its size in memory, and compiling also needs 8 bytes for each step of the thickest plate.

## What's proved
For any table that `compile` makes, and any thickness (see `is_right` in src/stacks.stet):
- There's an answer.
- A stack uses only the given sizes and adds up exactly, and no combination of them does so with fewer pieces.
- A thickness is called impossible only if no combination makes it. Both of its neighbors can be made, and nothing between them can.
- The table's bytes read back as the same table.

For any file at all, even one that was forged with a good checksum, reading it and looking up a thickness can't panic, the lookup ends, and a stack adds up exactly from the file's sizes. But a forged file may give a longer stack, or wrongly say "impossible". The proofs assume that there's enough memory and stack.

## What's checked or tested
The shortest-path search isn't proved. Each compile checks that the stacks do repeat for one thickest plate past the point that it found, and panics if they don't. It's proved that they then repeat forever.

These are only tested:
- That compiling succeeds, that the repeat point is the earliest one, and how ties are broken, all against a slow model on generated sizes.
- That a damaged file is noticed, and that a crash or a second command during a save leaves a whole table.
- Reading the command line and standard input, and printing the answers.
