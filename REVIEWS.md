# Reviews

## 2027-01-08, after millimeters and inches (e9a41ca)
**No bug found.**

### What I tried
- 1.4 million queries against a separate model in exact fractions, with random sizes, all three units, both kinds of tolerance, and lengths at and just beside a half micron. Every line, summary and exit code matched.
- About 60 odd words, option values and sizes, and standard input with a byte order mark, CRs, tabs, bad UTF-8 or no last newline.
- Every truncation and every flipped bit of a small table, which were all refused. Tables through links and pipes, replaced during a query, saved by four commands at once, and killed during a compile. Full and closed output.
- Inch and metric gauge block sets, 25,400 sizes at once, tables at both limits, and numbers of four million digits. Times were near README.md's.
- The program from before units, on five workloads in microns. The output and the table's file were the same, and times were from 16% less to 10% more.

### For the owner to decide
README.md or NOTES.md gives each of these rules, so they aren't bugs, but they could hurt. The sizes are 50 75 400 500 unless I say otherwise.
1. **Most inch thicknesses are impossible without a tolerance.** Only multiples of .005in are whole microns. With the sixteen inch sizes in test/units.sh, `.002in` gets "impossible, nearest are 50 and 51", though there's a 51 shim, and `.032in` gets "nearest are 812 and 813". Converting by hand and rounding would have given a stack. This is NOTES.md's question 1.
2. **A line can call a range impossible, and show an end that can be made.** `.81+.0146-.0096mm` gets "impossible from 800 to 825, nearest are 800 and 825", and `.8004+0-.0001mm` gets "impossible from 800 to 800, nearest are 800 and 825". The exact ranges are impossible, but the printed ones aren't. This is NOTES.md's question 2.
3. **`compile` replaces any file at `--out`, without warning.** `compile 50 75 --out heights.txt` destroys a list of heights, and exits with 0.
4. **A stray space gets an answer to another question before the refusal.** `500 mm` prints "500: 1 piece, 1 x 500", for 500 microns, and then refuses `mm` with exit code 2. Every bad word is told that it "isn't a whole number of microns", so `0.8MM` and `5.mm` get no hint about units.
5. **A forged table is believed.** Of 4,000 tables with changed bytes and a mended checksum, about 1,200 opened, and some called 800 impossible. None panicked or hung.
6. **Lost output doesn't stop a query.** With endless input and a full disk, it runs on and says nothing.

The limits don't bound the time to compile. The sizes 1 to 63 with 31,000 and 31,001 took 81 s and 1.6 GB, but I found no likely set that's slow.
