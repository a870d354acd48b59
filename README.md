# shims
A shim is a thin plate that comes in a few standard thicknesses. Toolmakers stack shims under a stamping die to raise it to the right height. This command tells them which stack makes a thickness with the fewest pieces, however large it is. If no stack makes it, they get the nearest thicknesses that can be made.

## Finding a stack
Build the program, and compile your shim sizes into a small table. Sizes are whole microns (thousandths of a millimeter), and their order and repeats don't matter. The table replaces any file at `--out`.

    $ stet build -o tmp/shims
    $ tmp/shims compile 50 75 400 500 --out tmp/room.shims
    sizes: 500 400 75 50
    step: 25
    repeats from: 1700
    choices: 68, of 3 bits each

Every stack is a multiple of the *step*, which is the sizes' greatest common divisor. From 1,700 microns on, these sizes' best stacks just repeat with more of the thickest plate, so the table only stores a *choice* of shim for each step below that. `show FILE` prints this summary again.

Then ask for thicknesses, on the command line or on standard input. A stack may use any number of each size.

    $ tmp/shims query tmp/room.shims 800 810
    800: 2 pieces, 2 x 400
    810: impossible, nearest are 800 and 825
    $ echo 1725 | tmp/shims query tmp/room.shims
    1725: 6 pieces, 3 x 500 + 3 x 75

If a stack may be a little off, give a tolerance.

    $ tmp/shims query tmp/room.shims --within 25 810
    810: 2 pieces, 2 x 400, makes 800, 10 under

### Tolerances
- `--under N` and `--over N` say how much thinner or thicker every stack may be. `--within N` sets both sides, but the other two win for their own. A side that nothing sets is 0.
- A thickness may carry its own tolerance, which replaces the options for it alone. `800+5-10` is 800, at most 5 over and 10 under. Both parts are needed, plus first.

Your *range* includes both ends, and stops at 0. Of its stacks, you get the one with the fewest pieces, even if a longer one would be exact. Ties go to the nearest, then to the thinner, and then to the one with more of the thickest size in which they differ.

### Millimeters and inches
A thickness or an option's value may end in `mm` or `in`, in lower case and with no space. It may then have one point, with a digit after it. So `0.8mm`, `2mm` and `.125in` are thicknesses, and `0.8`, `5.mm` and `0.8MM` aren't. Each option has its own unit, but a thickness that carries a tolerance has one at the end, for all three numbers.

    $ tmp/shims query tmp/room.shims --within .001in 0.032in 0.81+0.014-0.009mm
    0.032in: 2 pieces, 2 x 400, makes 800, 13 under
    0.81mm: impossible from 801 to 824, nearest are 800 and 825

Lengths are converted exactly, at 25,400 microns to the inch. `0.032in` is 812.8 microns, which no shims make, so it needs a tolerance.

A line begins with such a thickness as you wrote it, without its tolerance, and the rest is in whole microns. How far off a stack is gets rounded to the nearest, with a half going up, so a miss of less than half a micron says "0 under" or "0 over". "From" and "to" are the first and last whole microns in your range, and are left out if it holds none or there's no tolerance.

## Exit codes
| Code | Meaning |
|-|-|
| 0 | The command finished, and every thickness got a stack. |
| 1 | At least one line says "impossible". |
| 2 | A number or a file couldn't be used, or the sizes break a limit. |
| 101 | The output couldn't be written, whatever else went wrong. |
| 102 | The system refused the memory for the table. |
| 141 | The output's reader closed the pipe, as `head` does. |

## Limits
A size may be from 1 to 1,000,000,000 microns. A thickness or a tolerance may have any number of digits. `compile` has two more limits, which it checks in this order:
- The thickest size may be at most 10,000,000 steps.
- A table may have at most 1,000,000,000 choices.

A refusal leaves any file at `--out` as it was. Thick sizes that nearly match are the usual cause, so try leaving one of them out. A table that's already saved opens and answers, however large it is.

    $ tmp/shims compile 101599 101600 --out tmp/room.shims
    shims: these sizes need 10322356802 choices, and the limit is 1000000000

## What's proved
Stet's prover checks these for every input. The proofs assume that there's enough memory and stack, and rely on the claims of Stet's own libraries.

These hold for any sizes (see `compile` in src/compiling.stet and src/main.stet):
- Compiling ends.
- Sizes are refused as too large exactly when they break a limit, which can't happen unless the thickest is over 31,622 steps. Each limit is checked before the work that it guards, and a refusal has the true count for the first that's broken.
- If the sizes are refused, as invalid or as too large, no file is made or changed.
- The best stacks repeat from the table's repeat point, and from no earlier one. The table ends there, rounded up to a block of 64 choices, and a choice takes only the bits that it takes to count the sizes.
- The bytes that are saved or printed read back as the same table, for just the sizes that were given.

These hold for any table that `compile` made, and for your exact range, with its fractions of a micron (see `is_right_within` in src/answers.stet):
- Every thickness gets an answer.
- A stack uses only your sizes, is in your range, and lists each of its sizes once, thickest first, with no count of 0.
- No stack in your range has fewer pieces, and ties are broken as described above.
- A thickness is called impossible only if nothing in your range can be made. The two thicknesses that you're offered can be made, and nothing between them can. Every whole micron from "from" to "to" is in your range.
- The same thickness and tolerance get the same stack, whichever units they're in.

These hold for the command (see src/main.stet, `parse` in src/requests.stet and `spelled` in src/spelling.stet):
- A word is taken as a thickness just when it has one of the forms above. It's converted exactly, and gets the options' tolerance only if it has none of its own.
- Each thickness gets one line before the next is taken. Those on the command line are answered in order, and a query that finishes has left none out. Once the command line has been read, they're refused only for a bad word or a file that can't be used.
- A line has all of its stack's shims and the true count of pieces, or else the two nearest thicknesses. Its heading and its other numbers are as described above.
- The command can't panic.
- It never exits with 0 if a thickness was impossible, and exits with 1 only if one was.
- If anything that it printed as an answer, a summary or a table couldn't be written, it exits with 101, unless a closed pipe has already ended it.
- A file is refused unless its checksum matches.

Only use tables from someone you trust. Even in a file that was forged with a good checksum, a lookup ends, and a stack is made of the file's sizes, is in your range and adds up. But it may not be the best, and an "impossible" line may be wrong.

## What's only tested
A claim can itself be wrong, so the tests compare the repeat point, the answers and the whole output with a slow model (src/model.tests), on generated sizes and tolerances, in each unit. They also try every set of very small sizes. Run them with `stet test --scripts`, and the proofs with `stet prove`.

These have tests, but no proof:
- Damage changes the checksum. It's a CRC-32, so about one in four billion random changes would pass.
- The command line is read correctly, including the options' tolerance, and every word of standard input is taken in order.
- The files that are read and written are the ones that you named, and `--out` gets nothing but the table.
- `compile` prints the table for the names in the next section, and saves it for others.
- A crash or a second command during a save leaves the old table or the new one.
- The same sizes in another order, or with repeats, give the very same file.
- A saved table that breaks the limits still answers.
- The summary, the help and the messages are right, and a refusal of sizes prints nothing but its message.
- A refusal or a failed save exits with 2, and a closed pipe with 141.
- A wide tolerance is quick with the inch sizes below.

## Sending a table to standard output
`compile --out /dev/stdout` prints the table, with no summary. So does `/dev/fd/1`, or another stream's name, such as `/dev/fd/3`, if it leads to the same place. If the table is lost there, the exit code is 101 or 141, as for any other output. Every other save that fails exits with 2. That includes a named pipe, the shell's `>(…)`, `/proc/self/fd/1` and a link to `/dev/stdout`, which are all refused.

## Speed and memory
These figures were measured by hand, and are rough. A table for sixteen sizes from an inch set, from 25 to 25,400 microns, answers about one to two million exact queries a second. A number of a million digits adds a second or two. Compiling or reading a table needs twice its size in memory, and compiling also needs 8 bytes for each step of the thickest plate.

**The limits don't bound the time to compile,** which can be minutes or more. The slow sets have many sizes, along with either of these:
- Thick sizes that nearly match make many choices, and each size is tried for every one. A size of under 64 steps takes about ten times as long there as a thicker one.
- One very thick size has many steps, and each other size is tried for every one, even if the table is small.

| Sizes | Choices | Table | Memory | Time to compile |
|-|-|-|-|-|
| The sixteen inch sizes | 26,804 | 17 KB | under 20 MB | under 0.1 s |
| 25,399 and 25,400 | 645 million | 161 MB | 320 MB | 0.7 s |
| 64 to 126, with 31,000 and 31,001 | 957 million | 837 MB | 1.6 GB | 7 s |
| 1 to 63, with 31,000 and 31,001 | 959 million | 839 MB | 1.6 GB | 40 to 85 s |
| 1 to 100, with 10,000,000 | 10 million | 9 MB | 90 MB | 12 to 40 s |
| 1 to 1,000, with 10,000,000 | 10 million | 13 MB | 90 MB | 2 minutes or more |

**A wide tolerance is slow with a large table.** One thickness can take about 15 seconds for each billion choices. A tolerance of a few microns is quick with any table.

| Sizes | Choices | One wide tolerance |
|-|-|-|
| The sixteen inch sizes | 26,804 | under 1 ms |
| 1, 2 and 10,000,000 | 10 million | 0.2 s |
| 25,399 and 25,400 | 645 million | 4 s |
| 5,994 and 667,336 | 1 billion | 10 to 15 s |

## How it works
- Shortest paths over the remainders of the thickest plate find the repeat point (src/remainders.stet).
- A vectorized sweep finds each step's choice, which is the top shim of its best stack (src/sweep.stet). It also checks that the stacks do repeat, and that check is proved to pass. The choices are packed as bit planes (src/choices.stet), and saved with a checksum (src/table_file.stet).
- A query takes off thickest plates by one division, and follows the choices down to 0 (src/stacks.stet).
- With a tolerance, it first counts the pieces for each step within one thickest plate of the range's low end. Any thicker stack could spare a shim (src/ranges.stet).
- Millimeters and inches are kept exact as a count of *ticks*, which are tenths of a micron, or hundredths, or as fine as the digits need (src/lengths.stet).
