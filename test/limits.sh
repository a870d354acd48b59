#!/bin/sh
# Tries the built program, $PROGRAM, on each side of compile's limits. It runs in an empty folder.
set -eu

expect_equal() {
  [ "$1" = "$2" ] || { echo "expected '$2', but got '$1'"; exit 1; }
}

# The sizes $1 get the message $2 and nothing else, whether or not there's a file at --out.
expect_refused() {
  for name in tables/room tables/new /dev/stdout; do
    code=0
    "$PROGRAM" compile $1 --out "$name" > out 2> err || code=$?
    expect_equal "$code $(cat err)" "2 shims: $2"
    cmp /dev/null out
    expect_equal "$(ls -A tables)" room
    cmp room tables/room
  done
}

"$PROGRAM" compile 50 75 400 500 --out room > /dev/null
mkdir tables
cp room tables

expect_refused "9999999 10000000" \
  "these sizes need 99999980000002 choices, and the limit is 1000000000"
expect_refused "101599 101600" "these sizes need 10322356802 choices, and the limit is 1000000000"
expect_refused "999999999 1000000000" \
  "the thickest size is 1000000000 steps, and the limit is 10000000"
