#!/bin/sh
# If its standard output can't be written, each command says why, and exits with 2.
# `shrink` has saved its files by then.
set -eu

if [ ! -c /dev/full ]; then
  echo "there's no /dev/full" > "$SKIP_FILE"
  exit 0
fi

"$PROGRAM" sample big.bin > /dev/null
for command in "shrink big.bin alone.bin" "shrink big.bin mapped.bin --map map" \
    "sample other.bin" "run big.bin 100 1 0" "run big.bin 100 1"; do
  code=0
  "$PROGRAM" $command > /dev/full 2> errors || code=$?
  if [ "$code" != 2 ] || ! grep -q "the disk is full" errors; then
    echo "$command: exit code $code, and: $(cat errors)" >&2
    exit 1
  fi
done

"$PROGRAM" shrink big.bin expected.bin --map expected.map > /dev/null
cmp expected.bin alone.bin
cmp expected.bin mapped.bin
cmp expected.map map
