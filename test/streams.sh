#!/bin/sh
# Tests what reaches the files and pipes that the built program, $PROGRAM, writes to. It runs in an
# empty folder.
set -eu

failures=0
report() {
  echo "$1"
  failures=$((failures + 1))
}

# Saves a table at $1, and its exit code in the file code. Every stream leads to standard output.
compile_to() {
  code=0
  "$PROGRAM" compile $sizes --out "$1" 2>&1 3>&1 || code=$?
  echo "$code" > code
}

# Whatever --out is called and wherever it leads, it gets the table and nothing else. The second
# table is larger than a pipe holds.
for sizes in "50 75" "2539 2540"; do
  "$PROGRAM" compile $sizes --out expected > /dev/null
  for name in /dev/stdout /dev/./stdout /dev/fd/1 /dev/stderr /dev/fd/3; do
    compile_to "$name" > file
    [ "$(cat code)" = 0 ] && cmp -s expected file || report "$sizes: no table in a file, by $name"
    compile_to "$name" | cat > piped
    [ "$(cat code)" = 0 ] && cmp -s expected piped || report "$sizes: no table in a pipe, by $name"
  done

  compile_to same > same
  [ "$(cat code)" = 0 ] && cmp -s expected same || report "$sizes: no table in the output's file"

  # A stream of its own takes the table, and leaves standard output for the summary.
  "$PROGRAM" compile $sizes --out /dev/fd/3 3> apart > summary
  cmp -s expected apart || report "$sizes: no table in a stream of its own"
  "$PROGRAM" show expected | cmp -s - summary || report "$sizes: no summary beside the table"
done

[ "$failures" = 0 ]
