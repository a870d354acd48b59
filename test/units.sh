#!/bin/sh
# Runs many and long numbers with units through the built program, $PROGRAM.
. "$(dirname "$0")/helpers.sh"

"$PROGRAM" compile $inch_sizes --out inch.shims > /dev/null

# Prints the answers for multiples of 127 microns, without their thicknesses. It takes a format for
# the word, and how many of its unit make 127 microns.
answers() {
  seq 20000 | awk -v format="$1" -v step="$2" \
    '{ printf format "\n", $1 * step, $1 % 2 * step, $1 % 3 * step }' \
    | "$PROGRAM" query inch.shims | cut -d : -f 2
}

answers '%d+%d-%d' 127 > microns
[ "$(wc -l < microns)" = 20000 ]
answers '%.3f+%.4f-%.5fmm' 0.127 | cmp - microns
answers '%.5f+%.3f-%.4fin' 0.005 | cmp - microns

# A million digits before the point.
zeros=$(million_zeros)
echo "1$zeros.0in" | "$PROGRAM" query inch.shims > out
echo "1$zeros.0in: 1$zeros pieces, 1$zeros x 25400" | cmp - out

# A million digits after it, where the last decides whether the range reaches one inch.
echo "1.${zeros}2+0-.${zeros}2in 1.${zeros}2+0-.${zeros}1in" | "$PROGRAM" query inch.shims > out \
  || [ $? = 1 ]
cmp - out <<END
1.${zeros}2in: 1 piece, 1 x 25400, makes 25400, 0 under
1.${zeros}2in: impossible, nearest are 25400 and 25401
END
