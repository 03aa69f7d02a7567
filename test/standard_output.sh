#!/bin/sh
# The report comes last: after an image that goes to standard output, and after the files are saved.
set -eu

printf '!"E' > in.bin
"$PROGRAM" shrink in.bin out.bin --map out.map > report
"$PROGRAM" shrink in.bin /dev/stdout --map piped.map | cat > piped
cat out.bin report | cmp - piped
cmp out.map piped.map

if [ -c /dev/full ]; then
  code=0
  "$PROGRAM" shrink in.bin unreported.bin --map unreported.map > /dev/full 2> errors || code=$?
  test "$code" = 2
  cmp out.bin unreported.bin
  cmp out.map unreported.map
fi
