#!/bin/sh
# Tests what reaches the files and pipes that the built program, $PROGRAM, writes to, and how it
# ends when its output is lost.
. "$(dirname "$0")/helpers.sh"

# Saves a table for the sizes $1 at $2, and its exit code in the file code. Every stream leads to
# standard output.
compile_to() {
  code=0
  "$PROGRAM" compile $1 --out "$2" 2>&1 3>&1 || code=$?
  echo "$code" > code
}

# Whatever --out is called and wherever it leads, it gets the table and nothing else. The second
# table is larger than a pipe holds.
for sizes in "50 75" "2539 2540"; do
  "$PROGRAM" compile $sizes --out expected > /dev/null
  for name in /dev/stdout /dev/./stdout /dev/fd/1 /dev/stderr /dev/fd/3; do
    compile_to "$sizes" "$name" > file
    [ "$(cat code)" = 0 ] && cmp -s expected file || fail "$sizes: no table in a file, by $name"
    compile_to "$sizes" "$name" | cat > piped
    [ "$(cat code)" = 0 ] && cmp -s expected piped || fail "$sizes: no table in a pipe, by $name"
  done

  compile_to "$sizes" same > same
  [ "$(cat code)" = 0 ] && cmp -s expected same || fail "$sizes: no table in the output's file"

  # A file is replaced, even if standard output would add to it.
  compile_to "$sizes" same >> same
  [ "$(cat code)" = 0 ] && cmp -s expected same || fail "$sizes: the output's file was added to"

  # A stream of its own takes the table, and leaves standard output for the summary.
  "$PROGRAM" compile $sizes --out /dev/fd/3 3> apart > summary
  cmp -s expected apart || fail "$sizes: no table in a stream of its own"
  "$PROGRAM" show expected | cmp -s - summary || fail "$sizes: no summary beside the table"
done

# Each of these runs a command whose standard output takes none of what's written, or only a part.
# Descriptors 0 and 3 lead there too.
full_disk() { "$@" > /dev/full 0>&1 3>&1; }
file_limit() { (trap '' XFSZ; ulimit -f 1; "$@" > file 0>&1 3>&1); }
closed_stream() { "$@" >&-; }
closed_pipe() {
  { piped_code=0; "$@" 0>&1 3>&1 || piped_code=$?; echo "$piped_code" > code; } | head -c 1 > first
  return "$(cat code)"
}

# Runs a command whose output is lost, and checks that it says so.
expect_lost() {
  expect_exit 101 "$@"
  expect_text err "the output couldn't be written"
}

# Whatever is lost on standard output, however it's lost and by whichever name, the code says so.
for loss in full_disk closed_stream; do
  for command in --help "show expected" "query expected 5079" "compile 50 75 --out saved"; do
    expect_exit 101 $loss "$PROGRAM" $command
  done

  for name in /dev/stdout /dev/fd/1; do
    expect_lost $loss "$PROGRAM" compile 50 75 --out $name
  done
done

sizes="2539 2540"
for name in /dev/stdout /dev/./stdout //dev//stdout /./dev/fd/1 /dev/fd/3 /dev/fd/0 /dev/stdin; do
  expect_lost full_disk "$PROGRAM" compile $sizes --out $name
  expect_lost file_limit "$PROGRAM" compile $sizes --out $name
  expect_exit 141 closed_pipe "$PROGRAM" compile $sizes --out $name
done

with_errors_in_output() { "$@" 2>&1; }
expect_exit 141 closed_pipe with_errors_in_output "$PROGRAM" compile $sizes --out /dev/stderr

# Lost answers are reported, even if a thickness was impossible.
"$PROGRAM" compile 50 75 400 500 --out room > /dev/null
with_many_thicknesses() { seq 100000 | "$@"; }
expect_lost full_disk "$PROGRAM" query room 800
expect_lost full_disk "$PROGRAM" query room 800 810
expect_lost full_disk with_many_thicknesses "$PROGRAM" query room

# A word that stops the query doesn't hide that the answers before it were lost.
expect_lost full_disk "$PROGRAM" query room 800 thin
expect_text err "\"thin\" isn't a thickness"

# Any other save that fails is a file that couldn't be used, whatever becomes of standard output.
in_own_stream() { "$@" 3> apart; }
expect_exit 2 file_limit in_own_stream "$PROGRAM" compile $sizes --out /dev/fd/3
expect_exit 2 file_limit "$PROGRAM" compile $sizes --out file
ln -s /dev/stdout link
mkfifo named_pipe
for loss in full_disk file_limit closed_stream closed_pipe; do
  for name in link /proc/self/fd/1 named_pipe /dev/full no/such/folder/t; do
    expect_exit 2 $loss "$PROGRAM" compile $sizes --out $name
  done
done
