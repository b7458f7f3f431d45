#!/bin/sh
# Tests the output and exit codes of the built program, $PROGRAM. It runs in an empty folder.
set -e
set -u

# Runs a command, saves what it prints in the files out and err, and checks its exit code.
expect_exit() {
  expected_code=$1
  shift
  code=0
  "$@" > out 2> err || code=$?
  if [ "$code" != "$expected_code" ]; then
    echo "$*: expected exit code $expected_code, but got $code: $(cat err)"
    exit 1
  fi
}

expect_text() {
  grep -qF -- "$2" "$1" || { echo "expected '$2' in $1, but got: $(cat "$1")"; exit 1; }
}

printf 'routine\n&1: brush ball! x2\n' > good
expect_exit 0 "$PROGRAM" good
expect_text out 'Every strike can be danced.'

printf 'routine\n1 2: R ball! R brush\n' > bad
expect_exit 1 "$PROGRAM" bad
expect_text out "IMPOSSIBLE: the right foot can't brush"

# The routine is kept, whichever of its names is read and whichever is the output.
cp good original
ln -s good symbolic
ln good hard
for option in --wav --svg; do
  for link in symbolic hard; do
    expect_exit 2 "$PROGRAM" good "$option" "$link"
    expect_text err 'an output would overwrite the routine'
    expect_exit 2 "$PROGRAM" "$link" "$option" good
    expect_text err 'an output would overwrite the routine'
    cmp good original
  done
done

expect_exit 2 "$PROGRAM" missing
expect_text err 'no such file or folder'

expect_exit 0 "$PROGRAM" --help
expect_text out usage
