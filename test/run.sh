#!/bin/sh
# Takes the sample firmware through the built program, $PROGRAM. It runs in an empty folder.
set -eu

# Shrinks a sample of $1 styles within $2 seconds, expects the exit code $3, and compares how the
# two images cut every piece.
try_sample() {
  "$PROGRAM" sample big.bin --styles "$1" --force
  code=0
  timeout "$2" "$PROGRAM" shrink big.bin small.bin > report || code=$?
  test "$code" = "$3"

  "$PROGRAM" run big.bin 100 $(seq $(($1 * 6))) 0 > before
  "$PROGRAM" run small.bin 100 $(seq $(($1 * 6))) 0 > after
  test "$(grep -c lower before)" = $(($1 * 12))
  cmp before after
}

try_sample 6 1 0
test "$(wc -c < big.bin)" -gt 12000
test "$(wc -c < small.bin)" -le 8192
grep -q "The image fits" report

try_sample 30 10 1
test "$(wc -c < small.bin)" -gt 8192
grep -q "DOES NOT FIT" report
