#!/bin/sh
# Runs large inputs through the built program, $PROGRAM.
. "$(dirname "$0")/helpers.sh"

# The worst pair of sizes up to an inch, with 645 million choices. The last impossible thickness is
# their product less their sum.
"$PROGRAM" compile 25399 25400 --out close.shims > /dev/null
expect_equal "$("$PROGRAM" query close.shims 645083801 645109201 645134601)" \
"645083801: impossible, nearest are 645083800 and 645083802
645109201: 25399 pieces, 25399 x 25399
645134601: 25400 pieces, 1 x 25400 + 25399 x 25399"
[ "$(wc -c < close.shims)" -lt $((645109202 * 2 / 8 + 100)) ]

# One changed byte is noticed, far from any choice that the query looks at.
printf '\125' | dd of=close.shims bs=1 seek=100000000 conv=notrunc 2> /dev/null
expect_exit 2 "$PROGRAM" query close.shims 25400
expect_equal "$(cat out err)" "shims: close.shims: it's damaged, so compile it again"

# An inch set, at every micron up to 200 mm, against a plain count that knows nothing of repeats.
"$PROGRAM" compile $inch_sizes --out inch.shims > /dev/null
seq 1 200000 | "$PROGRAM" query inch.shims | awk -v sizes="$inch_sizes" '
  BEGIN { split(sizes, size); for (i in size) is_size[size[i]] = 1; fewest[0] = 0 }
  {
    best = 0
    for (i in size) {
      under = NR - size[i]
      if (under in fewest && (best == 0 || fewest[under] + 1 < best)) best = fewest[under] + 1
    }
    if (best == 0) { if ($2 != "impossible,") wrong = $0; next }

    fewest[NR] = best
    pieces = total = 0
    for (i = 4; i < NF; i += 4) { pieces += $i; total += $i * $(i + 2) * is_size[$(i + 2)] }
    if ($2 != best || pieces != best || total != NR) wrong = $0
  }
  END { if (wrong != "" || NR != 200000) { print NR " answers, and this is wrong: " wrong; exit 1 } }'

# A thickness of a million digits.
zeros=$(million_zeros)
echo "25400$zeros" | "$PROGRAM" query inch.shims > out
echo "25400$zeros: 1$zeros pieces, 1$zeros x 25400" | cmp - out
