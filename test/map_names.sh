#!/bin/sh
# A map that's the input or the output is refused by any name, and a failure changes no file.
set -eu

mkdir work
cd work
printf '!"E' > in.bin
printf old > old.bin
mkdir -p folder/inner
mkfifo pipe
ln in.bin hard-in
ln old.bin hard-old
ln -s in.bin to-in
ln -s old.bin to-old
ln -s new.bin to-new
ln -s to-new to-link
ln -s ../new.bin folder/up
ln -s folder/inner to-inner
ln -s loop loop

list_files() { ls -AR; cat in.bin old.bin; }

# Shrinks to the output $1 with the map $2, and expects a failure whose message has $3.
expect_failure() {
  list_files > ../before
  code=0
  "$PROGRAM" shrink in.bin "$1" --map "$2" > ../printed 2> ../errors || code=$?
  if [ "$code" != 2 ] || [ -s ../printed ] || ! grep -q -e "$3" ../errors; then
    echo "$1 --map $2: exit code $code, and: $(cat ../errors)" >&2
    exit 1
  fi
  list_files | diff ../before -
}

for map in hard-in to-in "$PWD/in.bin" hard-old to-old; do
  expect_failure old.bin "$map" --map
done

for name in "$PWD/new.bin" folder/../new.bin to-inner/../../new.bin to-new to-link folder/up; do
  expect_failure new.bin "$name" --map
  expect_failure "$name" new.bin --map
  expect_failure "$name" to-new --map
done

for unwritable in folder pipe loop missing/ missing/file in.bin/file; do
  expect_failure old.bin "$unwritable" "$unwritable"
  expect_failure new.bin "$unwritable" "$unwritable"
  expect_failure "$unwritable" old.bin "$unwritable"
  expect_failure "$unwritable" new.bin "$unwritable"
done

"$PROGRAM" shrink in.bin /dev/null --map only.map > /dev/null
test -s only.map

# The same name in another folder is another file, and a link to a new map is followed.
"$PROGRAM" shrink in.bin folder/new.bin --map to-new > /dev/null
cmp in.bin folder/new.bin
test -L to-new
printf '0x0000 0x0000\n0x0001 0x0001\n0x0002 0x0002\n' | cmp - new.bin
