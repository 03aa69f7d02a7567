#!/bin/sh
# `sample` refuses a link to an existing file. To what isn't a file, --force makes no difference.
set -eu

printf '!"E' > real.bin
cp real.bin copy.bin
ln -s real.bin link.bin
code=0
"$PROGRAM" sample link.bin > printed 2> errors || code=$?
test "$code" = 2
test ! -s printed
grep -q 'link\.bin.*--force replaces it' errors
cmp real.bin copy.bin

"$PROGRAM" sample link.bin --force
"$PROGRAM" sample new.bin
test -L link.bin
cmp real.bin new.bin

ln -s unmade.bin dangling.bin
"$PROGRAM" sample dangling.bin
test -L dangling.bin
cmp unmade.bin new.bin

"$PROGRAM" sample /dev/null

mkdir folder
mkfifo pipe
ln -s loop loop
for output in folder pipe loop missing/fw.bin real.bin/fw.bin; do
  code=0 forced_code=0
  "$PROGRAM" sample "$output" > plain 2>&1 || code=$?
  "$PROGRAM" sample "$output" --force > forced 2>&1 || forced_code=$?
  test "$code $forced_code" = "2 2"
  diff plain forced
done
