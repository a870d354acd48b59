#!/bin/sh
# Tries the built program, $PROGRAM, on each side of compile's limits.
. "$(dirname "$0")/helpers.sh"

# The sizes $1 get the message $2 and nothing else, whether or not there's a file at --out.
expect_refused() {
  for name in tables/room tables/new /dev/stdout; do
    expect_exit 2 "$PROGRAM" compile $1 --out "$name"
    expect_equal "$(cat err)" "shims: $2"
    cmp /dev/null out
    expect_equal "$(ls -A tables)" room
    cmp room tables/room
  done
}

"$PROGRAM" compile 50 75 400 500 --out room > /dev/null
mkdir tables
cp room tables

expect_refused "9999999 10000000" \
  "these sizes need 99999980000002 choices, and the limit is 1000000000"
expect_refused "101599 101600" "these sizes need 10322356802 choices, and the limit is 1000000000"
expect_refused "999999999 1000000000" \
  "the thickest size is 1000000000 steps, and the limit is 10000000"
expect_refused "16777216 16777217" "the thickest size is 16777217 steps, and the limit is 10000000"

# One over each limit.
expect_refused "3 30000003" "the thickest size is 10000001 steps, and the limit is 10000000"
expect_refused "25000 40001" "these sizes need 1000000001 choices, and the limit is 1000000000"

# Exactly at each limit. The checksums are of the files that were made before there were limits.
"$PROGRAM" compile 5994 667336 --out t > out
expect_equal "$(cat out)" "sizes: 667336 5994
step: 2
repeats from: 2000000000
choices: 1000000000, of 2 bits each"
expect_equal "$(cksum < t)" "2100784777 250000048"

"$PROGRAM" compile 100 1000000000 --out t > out
expect_equal "$(cat out)" "sizes: 1000000000 100
step: 100
repeats from: 1000000000
choices: 10000000, of 2 bits each"
expect_equal "$(cksum < t)" "2781701402 2500047"
expect_equal "$("$PROGRAM" query t 1000000200 150 || echo "exit code $?")" \
"1000000200: 3 pieces, 1 x 1000000000 + 2 x 100
150: impossible, nearest are 100 and 200
exit code 1"

# A table that breaks both limits still answers. This is the file that 2 and 500000001 made before
# there were limits, byte for byte. Between its ends, it's two runs of a 16-byte pattern.
{
  echo U0hJTYOpH8ihMv6CQ7KY++sbUtbcAQAAAAAAAAAAVFU= | base64 -d
  yes UUUUUU........U | head -c 124999984 | tr '.\n' '\000U'
  yes UUUUUU........U | head -c 125000000 | LC_ALL=C tr '.\n' '\252U'
  echo VVVVVVVV/v////////8BAAAAAAAAAAKCtgFL3eoCAWXNHQIAAAABGwHKmjuBoR4N | base64 -d
} > t
expect_equal "$("$PROGRAM" show t)" "sizes: 500000001 2
step: 1
repeats from: 1000000001
choices: 1000000001, of 2 bits each"
expect_equal "$("$PROGRAM" query t 499999999 1000000000 1000000002)" \
"499999999: impossible, nearest are 499999998 and 500000000
1000000000: 500000000 pieces, 500000000 x 2
1000000002: 2 pieces, 2 x 500000001"
