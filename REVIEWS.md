# Reviews

## 2027-01-08, after millimeters and inches (e9a41ca)
**No bug found.**

### What I tried
- 1.4 million queries against a separate model in exact fractions, with random sizes, all three units, both kinds of tolerance, and lengths at and just beside a half micron. Every line, summary and exit code matched.
- About 60 odd words, option values and sizes, and standard input with a byte order mark, CRs, tabs, bad UTF-8 or no last newline.
- Every truncation and every flipped bit of a small table, which were all refused. Tables through links and pipes, replaced during a query, saved by four commands at once, and killed during a compile. Full and closed output.
- Inch and metric gauge block sets, 25,400 sizes at once, tables at both limits, and numbers of four million digits. Times were near README.md's.
- The program from before units, on five workloads in microns. The output and the table's file were the same, and times were from 16% less to 10% more.

### For the owner to decide
README.md or NOTES.md gives each of these rules, so they aren't bugs, but they could hurt. The sizes are 50 75 400 500 unless I say otherwise.
1. **Most inch thicknesses are impossible without a tolerance.** Only multiples of .005in are whole microns. With the sixteen inch sizes in test/units.sh, `.002in` gets "impossible, nearest are 50 and 51", though there's a 51 shim, and `.032in` gets "nearest are 812 and 813". Converting by hand and rounding would have given a stack. This is NOTES.md's question 1.
2. **A line can call a range impossible, and show an end that can be made.** `.81+.0146-.0096mm` gets "impossible from 800 to 825, nearest are 800 and 825", and `.8004+0-.0001mm` gets "impossible from 800 to 800, nearest are 800 and 825". The exact ranges are impossible, but the printed ones aren't. This is NOTES.md's question 2.
3. **`compile` replaces any file at `--out`, without warning.** `compile 50 75 --out heights.txt` destroys a list of heights, and exits with 0.
4. **A stray space gets an answer to another question before the refusal.** `500 mm` prints "500: 1 piece, 1 x 500", for 500 microns, and then refuses `mm` with exit code 2. Every bad word is told that it "isn't a whole number of microns", so `0.8MM` and `5.mm` get no hint about units.
5. **A forged table is believed.** Of 4,000 tables with changed bytes and a mended checksum, about 1,200 opened, and some called 800 impossible. None panicked or hung.
6. **Lost output doesn't stop a query.** With endless input and a full disk, it runs on and says nothing.

The limits don't bound the time to compile. The sizes 1 to 63 with 31,000 and 31,001 took 81 s and 1.6 GB, but I found no likely set that's slow.

## 2027-01-08, a second look, where the first didn't (a1eeb85)
**No bug found.**

### What I tried
- 2,900 sets of up to 1,028 sizes, against a separate model. The sizes were at and beside the sweep's block and window, and their counts at and beside each extra bit for a choice. Every repeat point matched, and so did 234,000 lines, which were mostly around the repeat point, 2^32, 2^63, 2^64 and 2^128, with up to 300 decimal places.
- Thicknesses of up to 300,000 digits that aren't round numbers. Their stacks added up.
- A table of 1.1 GB, which saved, opened and answered. Tables from the first version of the program, which are byte for byte the same as today's.
- A query at a terminal, and driven a line at a time by another program. Closed and non-blocking streams, a query fed its own output, and two tables in one file.
- 100,000 operands, 30,000 options, and ten million thicknesses on one line.
- Too little memory (exit code 102), a limit on file size, and four signals in the middle of a save. The old table survived each. A signal leaves a hidden file, which the next save removes.
- Mixed inch and metric sets, with foils, long blocks or a worn plate. The slowest took 16 s to compile. In four tables of 400 million to a billion choices, a wide tolerance took about as long as README.md says.

### For the owner to decide
These are besides the six above. The sizes are 50 75 400 500 unless I say otherwise.
1. **A space inside a number makes two numbers, with no warning.** `12 500` gets answers for 12 and for 500, and `compile 1 250` makes a table for the sizes 1 and 250. Unlike `500 mm`, nothing is refused.
2. **An option without its value takes the thickness.** `query FILE --within 810` has no thickness left, so it waits for standard input. In a script with no input, it prints nothing and exits with 0.
3. **Some names for a stream are refused at `--out`.** `/dev/stdout` and `/dev/fd/1` work, but `/proc/self/fd/1` and a link to `/dev/stdout` get "access is denied", though they lead to standard output too. A named pipe and the shell's `>(…)` are also refused. Each exits with 2, so nothing is lost unnoticed.
4. **A table that can't be written to standard output exits with 2.** With `--out /dev/stdout`, that's so for a full disk and for a closed pipe, where README.md's table could be read as promising 101 and 141.

A small table can be slow to compile too, if many sizes go with a very thick one. The sizes 1 to 100 with 10,000,000 took 38 s, and I stopped 1 to 1,000 with 10,000,000 after 150 s. That plate is ten meters thick, and with one of a meter it took 9 s.

I measured about 0.9 million exact queries a second with the inch sizes, where README.md says two million. The program from before tolerances was no faster here, so it hasn't slowed down.
