# shims
Compiles a toolroom's shim sizes into a small table, which gives the stack with the fewest pieces for any thickness, however large. A plain number is whole microns, and a query also takes millimeters and inches.

Build it with `stet build -o tmp/shims`. Then:

    $ tmp/shims compile 50 75 400 500 --out tmp/room.shims
    sizes: 500 400 75 50
    step: 25
    repeats from: 1700
    choices: 68, of 3 bits each
    $ tmp/shims query tmp/room.shims 800 810 100000000000000000001675
    800: 2 pieces, 2 x 400
    810: impossible, nearest are 800 and 825
    100000000000000000001675: 200000000000000000005 pieces, 200000000000000000000 x 500 + 4 x 400 + 1 x 75
    $ echo 1725 | tmp/shims query tmp/room.shims
    1725: 6 pieces, 3 x 500 + 3 x 75

`show FILE` prints a table's summary again. A size may be from 1 to 1,000,000,000, and a thickness may have any number of digits.

| Exit code | Meaning |
|-|-|
| 0 | Done, and every thickness got a stack |
| 1 | At least one line says "impossible" |
| 2 | A number or a file couldn't be used, or the sizes break a limit |
| 101 | The output couldn't be written, whatever else went wrong |
| 102 | The system refused the memory for the table |
| 141 | The output's reader closed the pipe, as `head` does |

`compile --out /dev/stdout` writes the table to standard output, with no summary. If it's lost there, the exit code is 101 or 141, as for any other output. That goes for `/dev/fd/1` too, and for another stream's name, such as `/dev/fd/3`, if it leads to the same place. Every other save that fails exits with 2. A named pipe, the shell's `>(…)`, `/proc/self/fd/1` and a link to `/dev/stdout` are refused, with 2.

## Tolerances
A tolerance says how far under the thickness a stack may be, and how far over. Each side may have any number of digits, and a unit. There are two ways to give one:
- `--under N`, `--over N` and `--within N` apply to every thickness. `--within` sets both sides, but `--under` or `--over` wins for its own. A side that nothing sets is 0.
- A thickness may carry its own, which replaces the options for it alone. `800+5-10` is 800, at most 5 over and 10 under. Both parts are needed, plus first.

For example:

    $ tmp/shims query tmp/room.shims --within 25 810 800 25
    810: 2 pieces, 2 x 400, makes 800, 10 under
    800: 2 pieces, 2 x 400
    25: 0 pieces, makes 0, 25 under
    $ tmp/shims query tmp/room.shims 810+14-9 1275+1000000000000-0
    810: impossible from 801 to 824, nearest are 800 and 825
    1275: 3 pieces, 1 x 500 + 2 x 400, makes 1300, 25 over

The range includes both ends, and stops at 0. Of its stacks, you get the one with the fewest pieces, even if a longer one would be exact. Of those, you get the nearest, and of two equally near, the thinner.

### Which sizes make a wide tolerance slow
Those that make a large table, as thick sizes that nearly match do. One thickness with a wide tolerance can take about 15 seconds for each billion choices in the table's summary. A tolerance of a few microns is quick with any table.

| Sizes | Choices | One wide tolerance |
|-|-|-|
| Sixteen inch sizes, from 25 to 25,400 | 26,804 | under 1 ms |
| 1, 2 and 10,000,000 | 10 million | 0.2 s |
| 25,399 and 25,400 | 645 million | 4 s |
| 5,994 and 667,336 | 1 billion | 10 to 15 s |

Large numbers only add the time to read and print them, which is 0.05 s for 100,000 digits, and a second or two for a million.

## Millimeters and inches
A thickness may end in `mm` or `in`, in lower case and with no space. A millimeter is 1,000 microns, and an inch is 25,400.
- With a unit, a number is digits, however many, with at most one point. A point needs a digit after it, but none before it. So `0.8mm`, `2mm` and `.125in` are thicknesses, and `0.8`, `5.mm` and `0.8MM` aren't.
- If a thickness has its own tolerance, the unit comes once, at the end, and is for all three numbers: `0.81+0.02-0.01mm`.
- The values of `--under`, `--over` and `--within` may each have their own unit, whatever the thickness has.

For example:

    $ tmp/shims query tmp/room.shims --within .001in 0.8mm 0.032in 0.81+0.014-0.009mm
    0.8mm: 2 pieces, 2 x 400
    0.032in: 2 pieces, 2 x 400, makes 800, 13 under
    0.81mm: impossible from 801 to 824, nearest are 800 and 825

The line begins with the thickness as you wrote it, without its tolerance. The rest is in whole microns. How far off a stack is goes to the nearest, with a half going up. "From" is the first whole micron in your range, and "to" is the last. If the range holds none, the line leaves them out.

Only the line is rounded. The stack is chosen for the exact thickness and tolerance, so it's never outside your range, even by a fraction of a micron. `0.032in` is 812.8 microns, which no shims make, so it needs a tolerance. A stack that's off by less than half a micron says "0 under" or "0 over".

    $ tmp/shims query tmp/room.shims 0.032in .81+.0146-.0096mm .8004+0-.0001mm .8004+.001-.001mm
    0.032in: impossible, nearest are 800 and 825
    .81mm: impossible from 801 to 824, nearest are 800 and 825
    .8004mm: impossible, nearest are 800 and 825
    .8004mm: 2 pieces, 2 x 400, makes 800, 0 under

## Limits
`compile` refuses sizes whose table wouldn't be small, and leaves any file at `--out` as it was.
- The thickest size may be at most 10,000,000 steps. A step is the sizes' greatest common divisor.
- A table may have at most 1,000,000,000 choices, as the summary counts them.

Thick sizes that nearly match are the usual cause of a refusal, so try leaving one of them out.

    $ tmp/shims compile 101599 101600 --out tmp/room.shims
    shims: these sizes need 10322356802 choices, and the limit is 1000000000

A table that's already saved opens and answers, however large it is.

### Which sizes are slow to compile
The limits don't bound the time, which can be minutes or more, since it grows with the number of sizes. The slow sets have many sizes, along with either of these:
- Thick sizes that nearly match. They make many choices, and each size is tried for every one. A size of under 64 steps takes about ten times as long there as a thicker one.
- One very thick size. Each of the others is tried for every one of its steps, which is slow even if the table is small.

| Sizes | Choices | Table | Memory | Time |
|-|-|-|-|-|
| Sixteen inch sizes, from 25 to 25,400 | 26,804 | 17 KB | under 20 MB | under 0.1 s |
| 25,399 and 25,400 | 645 million | 161 MB | 320 MB | 0.7 s |
| 64 to 126, with 31,000 and 31,001 | 957 million | 837 MB | 1.6 GB | 7 s |
| 1 to 63, with 31,000 and 31,001 | 959 million | 839 MB | 1.6 GB | 40 to 85 s |
| 1 to 100, with 10,000,000 | 10 million | 9 MB | 90 MB | 12 to 40 s |
| 1 to 1,000, with 10,000,000 | 10 million | 13 MB | 90 MB | 2 minutes or more |

## How it works
- Every stack is a multiple of the *step*, the sizes' greatest common divisor, so the table counts in steps (src/sizes.stet).
- Shortest paths over the remainders of the thickest plate find the *repeat point*. From there on, each best stack is an earlier one with one more thickest plate (src/remainders.stet).
- A vectorized sweep finds a *choice* for each step below that point, which is the top shim of its best stack (src/sweep.stet). The choices are packed as bit planes (src/choices.stet), and saved with a checksum (src/table_file.stet).
- A query takes off thickest plates by one division, and follows the choices down to 0 (src/stacks.stet).
- With a tolerance, it first counts the pieces for each step within one thickest plate of the range's low end. Any thicker stack could spare a shim (src/ranges.stet).
- Millimeters and inches are kept exact, as a count of *ticks*, which are tenths of a micron, or hundredths, or as fine as the digits need (src/lengths.stet). The search takes the whole microns that are inside the range (src/requests.stet).

Sixteen inch sizes from 25 to 25,400 make a table of 17 KB, which answers two million exact queries a second. Compiling or reading a table needs twice its size in memory, and compiling also needs 8 bytes for each step of the thickest plate.

## What's proved
For any sizes (see `compile` in src/compiling.stet and src/main.stet):
- Compiling ends.
- Sizes are refused as too large exactly when they break a limit, which can't happen unless the thickest is over 31,622 steps. A refusal's count of steps or choices is the true one, for the first limit that's broken.
- Each limit is checked before the work that it guards is begun.
- If the sizes are refused, as invalid or as too large, no file is made or changed.
- The best stacks repeat from the table's repeat point, and from no earlier one. The table ends there, rounded up to a block of 64 choices, and a choice takes only the bits that it takes to count the sizes.
- The bytes that are saved or printed read back as the same table, for just the sizes that were given.

For any table that `compile` made, any thickness and any tolerance (see `is_right_within` in src/answers.stet). These rules are about your exact range, with its fractions of a micron:
- There's an answer.
- A stack uses only your sizes, and is in your range.
- No stack in your range has fewer pieces. Of those with as few, you get the nearest, and of two equally near, the thinner.
- If stacks still tie, you get the one with the most of the thickest size, then the most of the next, and so on.
- A stack lists its sizes thickest first, each once, and none with a count of 0.
- A thickness is called impossible only if nothing in your range can be made. The two nearest thicknesses that you're offered can be made, and nothing between them can.
- The same thickness and tolerance get the same stack, whichever units they're in (see src/proofs/units.stet).

For the query command (see `query` in src/main.stet, `parse` in src/requests.stet and src/lengths.stet, and `spelled` in src/spelling.stet):
- A word is taken as a thickness just when it's one number, or three in the form `800+5-10`, with or without a unit at the end, as described above. It's converted exactly, and gets the options' tolerance only if it has none of its own.
- Each thickness gets one line before the next is taken.
- Thicknesses on the command line are answered in order, and a query that finishes has left none out. Once the command line has been read, they're refused only for a bad word or a file that can't be used.
- A line begins with its thickness, as you wrote it if it had a unit.
- A stack's line has all of its shims, and the true count of pieces. Unless the stack is exact, it also has what the stack makes, and how far off that is.
- An "impossible" line has the two nearest thicknesses, and if there's a tolerance, the first and last whole microns in your range, unless it holds none.
- With a table that `compile` made, every whole micron from "from" to "to" is in your range and can't be made. So neither thickness that you're offered is among them.
- How far off a stack is gets worked out exactly. It's then rounded to the nearest micron, with a half going up.

For every command (see `main` in src/main.stet):
- It can't panic.
- It never exits with 0 if a thickness was impossible, and exits with 1 only if one was. Exit code 0 should also mean that nothing was refused and the table was saved, but that's only tested.
- If an answer, a summary or a table that it printed couldn't be written, it exits with 101, unless a closed pipe has already ended it. Which names at `--out` make it print the table is only tested.

A file is refused unless its checksum matches. Even if it was forged with a good checksum, a lookup ends, and a stack is made of the file's sizes, is in the range and adds up to what its line says. But a forged file may give a stack that isn't the best, wrongly say "impossible", or offer a neighbor that can't be made.

The proofs assume that there's enough memory and stack, and rely on the claims of Stet's own libraries, such as the one for big numbers.

## What's checked or tested
Each compile also checks that the stacks repeat for one thickest plate past the repeat point. It's proved that this check passes.

A claim can itself be wrong, so the tests compare the repeat point, the answers and the whole output with a slow model (src/model.tests), on generated sizes and tolerances, in each unit. They compare exact answers for every set of sizes up to 10 too, and ranges for every set up to 6 steps.

These are only tested:
- That damage changes the checksum. It's a CRC-32, so about one in four billion random changes would pass.
- That the files read and written are the ones that were named, that `--out` gets nothing but the table, and that a crash or a second command during a save leaves a whole table.
- Reading the command line. That includes the tolerance that `--under`, `--over` and `--within` give, which of them wins, and refusing a bad value.
- That every word of standard input is taken, in order.
- That a table that was saved before there were limits, and that breaks them, still opens and answers.
- That the same sizes in another order, or with repeats, give the very same file.
- That a wide tolerance is quick with the inch sizes. The times above were measured by hand, and so was the speed of queries in microns against the program before it had units.
- The summary that `compile` and `show` print, the help, and the messages, such as the one that gives a refusal's count.
- That a refusal or a failed save exits with 2, that a closed pipe exits with 141, and that a refusal of sizes prints nothing but its message.
