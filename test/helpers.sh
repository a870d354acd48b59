# What the scripts here share. Each runs in an empty folder, with the built program in $PROGRAM, and
# stops at its first failed check.
set -eu

inch_sizes="25 38 51 76 102 127 254 381 508 762 1016 1575 3175 6350 12700 25400"

million_zeros() { head -c 1000000 /dev/zero | tr '\0' 0; }

fail() {
  printf '%s\n' "$1" >&2
  exit 1
}

expect_equal() { [ "$1" = "$2" ] || fail "expected '$2', but got '$1'"; }

# The file $1 has the text $2 in it.
expect_text() { grep -qF -- "$2" "$1" || fail "expected '$2' in $1, but got: $(cat "$1")"; }

# Runs the command that follows $1, saves what it prints in the files out and err, and checks that
# its exit code is $1. A refusal and lost output come with a message, and nothing else does.
expect_exit() {
  expected_code=$1
  shift
  code=0
  "$@" > out 2> err || code=$?
  [ "$code" = "$expected_code" ] || fail "$*: exit code $code, and not $expected_code: $(cat err)"
  case $code in
    2 | 101) [ -s err ] || fail "$*: there was no message" ;;
    *) [ ! -s err ] || fail "$*: the message was '$(cat err)'" ;;
  esac
}
