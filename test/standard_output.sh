#!/bin/sh
# The report follows an image that goes to standard output.
set -eu

printf '!"E' > in.bin
"$PROGRAM" shrink in.bin out.bin --map out.map > report
"$PROGRAM" shrink in.bin /dev/stdout --map piped.map | cat > piped
cat out.bin report | cmp - piped
cmp out.map piped.map
