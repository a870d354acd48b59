#!/bin/sh
# Runs wide tolerances through the built program, $PROGRAM.
. "$(dirname "$0")/helpers.sh"

"$PROGRAM" compile $inch_sizes --out inch.shims > /dev/null
expect_equal "$("$PROGRAM" query inch.shims --within 5 12701)" \
  "12701: 1 piece, 1 x 12700, makes 12700, 1 under"

# Ranges up to two plates wide, against a plain count that tries every thickness in them.
seq 400 | awk '{ print $1 * 347 "+" $1 * $1 % 173 * 4 ^ ($1 % 5) "-" $1 % 101 * 3 ^ ($1 % 6) }' \
  > words
"$PROGRAM" query inch.shims < words > out || [ $? = 1 ]
paste -d ' ' words out | awk -v sizes="$inch_sizes" '
  BEGIN {
    split(sizes, size); fewest[0] = 0
    for (made = 1; made <= 190000; made++) for (i in size) if ((made - size[i]) in fewest) {
      pieces = fewest[made - size[i]] + 1
      if (!(made in fewest) || pieces < fewest[made]) fewest[made] = pieces
    }
  }
  {
    split($1, asked, /[+-]/)
    best = -1
    for (made = asked[1] - asked[3]; made <= asked[1] + asked[2]; made++) if (made in fewest) {
      rank = fewest[made] * 1000000 + (made < asked[1] ? asked[1] - made : made - asked[1])
      if (best < 0 || rank < best_rank) { best = made; best_rank = rank }
    }
    if (best < 0) { if ($3 != "impossible") wrong = $0; next }

    if ($3 != fewest[best] || (/makes/ ? $(NF - 2) : $2) + 0 != best) wrong = $0
  }
  END { if (wrong != "" || NR != 400) { print NR " answers, and this is wrong: " wrong; exit 1 } }'

# Each of these takes about a millisecond. The time limit is far above that, for a busy machine.
seq 1000001 1000200 | sed 's/$/+1000000000000-0/' | timeout 20 "$PROGRAM" query inch.shims > out
expect_equal "$(grep -c ': 40 pieces, ' out)" 200

# A thickness and a tolerance of a million digits each.
zeros=$(million_zeros)
echo "50800$zeros+25400$zeros-25400$zeros" | "$PROGRAM" query inch.shims > out
echo "50800$zeros: 1$zeros pieces, 1$zeros x 25400, makes 25400$zeros, 25400$zeros under" \
  | cmp - out

# The longest row that compile allows, where nearly every stack has millions of pieces.
"$PROGRAM" compile 1 2 10000000 --out long.shims > /dev/null
expect_equal "$(timeout 20 "$PROGRAM" query long.shims 5000000+1000000000000-0 5000000+0-4000000)" \
"5000000: 1 piece, 1 x 10000000, makes 10000000, 5000000 over
5000000: 500000 pieces, 500000 x 2, makes 1000000, 4000000 under"

# The worst pair of sizes up to an inch. 23622 plates make only 599998800.
"$PROGRAM" compile 25399 25400 --out close.shims > /dev/null
expect_equal "$("$PROGRAM" query close.shims 600000000+1000000000000-0)" \
  "600000000: 23623 pieces, 23623 x 25399, makes 600000577, 577 over"
