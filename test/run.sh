#!/bin/sh
# Tests the output and exit codes of the built program, $PROGRAM.
. "$(dirname "$0")/helpers.sh"

expect_exit 0 "$PROGRAM" compile 50 75 400 500 --out room.shims
expect_exit 0 "$PROGRAM" show room.shims
expect_text out 'repeats from: 1700'

# A table can be piped straight into a query.
"$PROGRAM" compile 50 75 --out /dev/stdout | expect_exit 0 "$PROGRAM" query /dev/stdin 125
expect_text out '125: 2 pieces, 1 x 75 + 1 x 50'

expect_exit 0 "$PROGRAM" query room.shims 800
expect_text out '800: 2 pieces, 2 x 400'

echo 810 | expect_exit 1 "$PROGRAM" query room.shims
expect_text out '810: impossible, nearest are 800 and 825'

# A slow reader doesn't lose any answers.
{ "$PROGRAM" query room.shims $(seq 2000) || echo "exit code $?"; } | { sleep 1; tail -n 2; } > out
expect_text out '2000: 4 pieces, 4 x 500'
[ "$(tail -n 1 out)" = 'exit code 1' ]

# Input that can't be read isn't taken for an empty list.
expect_exit 2 "$PROGRAM" query room.shims < .
expect_text err 'standard input'

expect_exit 2 "$PROGRAM" show missing
expect_text err 'no such file or folder'

expect_exit 0 "$PROGRAM" --help
expect_text out usage

# The help shows both ways to give a tolerance, and both units.
for command in "" query; do
  expect_exit 0 "$PROGRAM" $command --help
  for way in '--under N' '--over N' '--within N' 800+5-10 0.8mm .125in 0.81+0.02-0.01mm; do
    expect_text out "$way"
  done
done
