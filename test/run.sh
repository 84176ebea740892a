#!/bin/sh
# Tries the exit codes of the built program, $PROGRAM. It runs in an empty folder.
set -eu

expect_exit() {
  expected=$1
  shift
  code=0
  "$PROGRAM" "$@" > out 2> err || code=$?
  [ "$code" = "$expected" ] || { echo "$*: exited with $code, not $expected: $(cat err)"; exit 1; }
}

for birth in "$(dirname "$0")"/../births/*.birth; do
  expect_exit 0 "$birth"
done

echo 'name Ni = H' > short.birth
expect_exit 1 short.birth
expect_exit 2 missing.birth
expect_exit 0 --help
