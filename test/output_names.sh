#!/bin/sh
# However the output or the map is written, either both are saved, or `shrink` refuses and changes
# nothing. A folder is refused as one, and so is a map that's the input or the output, by any name.
set -eu

top=$PWD

# The files are two folders down, so that a name with .. in it stays among those that are listed.
start_afresh() {
  cd "$top"
  rm -rf used
  mkdir -p used/outer/work/folder/inner
  cd used/outer/work
  printf '!"E' > in.bin
  printf old > file
  printf old > other
  mkfifo pipe
  ln in.bin hard-in
  ln other hard-other
  ln -s in.bin link-in
  ln -s other link-other
  ln -s to-missing link-link
  ln -s folder/inner link-inner
  ln -s ../missing folder/up
  ln -s loop loop
  for target in folder file missing; do
    ln -s "$target" "to-$target"
    ln -s "$target/" "to-$target-slash"
    ln -s "$target/." "to-$target-dot"
  done
  list_files > "$top/before"
}

list_files() { ls -AR "$top/used"; cat in.bin file other; }

# Shrinks to the output $1, with the map $2 unless that's empty.
shrink_to() {
  names="$1 --map $2" code=0
  "$PROGRAM" shrink in.bin "$1" ${2:+--map "$2"} > "$top/printed" 2> "$top/errors" || code=$?
}

complain() {
  echo "$names: $1, with exit code $code, and: $(cat "$top/errors")" >&2
  exit 1
}

expect_saved() {
  shrink_to "$1" "$2"
  [ "$code" = 0 ] && cmp -s in.bin "$1" || complain "the image wasn't saved"
  if [ -n "$2" ]; then
    printf '0x0000 0x0000\n0x0001 0x0001\n0x0002 0x0002\n' | cmp -s - "$2" ||
      complain "the map wasn't saved"
  fi
}

# The message has to have $3 in it.
expect_refusal() {
  shrink_to "$1" "$2"
  [ "$code" = 2 ] && [ ! -s "$top/printed" ] || complain "it wasn't a plain refusal"
  list_files | cmp -s "$top/before" - || complain "a refusal changed a file"
  grep -q -F -e "$3" "$top/errors" || complain "it didn't say $3"
}

# Tries the stem $1 with the ending $2 as the output and as the map, beside a file that exists and
# one that doesn't.
try_name() {
  name=$1$2
  case $name in
    file | missing | to-file | to-missing) expect=expect_saved ;;
    *) expect=expect_refusal ;;
  esac

  # A message may name a link by its target, so `to-file-dot` only has to give `file`.
  message=${1#to-}
  message=${message%-*}
  if [ -d "$name" ]; then message="it's a folder"; fi
  for pair in "$name|other" "$name|new" "$name|" "other|$name" "new|$name"; do
    "$expect" "${pair%|*}" "${pair#*|}" "$message"
    if [ "$code" = 0 ]; then start_afresh; fi
  done
}

start_afresh
for stem in . .. "$PWD" folder file missing loop pipe missing/file in.bin/file to-*; do
  for ending in "" / // /. /./ /.. /../; do try_name "$stem" "$ending"; done
done

# A save wouldn't follow this link.
try_name /proc/self/cwd ""

for map in hard-in link-in "$PWD/in.bin" hard-other link-other; do
  expect_refusal other "$map" --map
done

for name in "$PWD/missing" folder/../missing link-inner/../../missing to-missing link-link folder/up; do
  expect_refusal missing "$name" --map
  expect_refusal "$name" missing --map
  expect_refusal "$name" to-missing --map
done

# The same name in another folder is another file, and a link to a new map is followed.
expect_saved folder/missing to-missing
test -L to-missing && test -f missing || complain "the link was replaced"

shrink_to /dev/null only.map
[ "$code" = 0 ] && [ -s only.map ] || complain "a device's map wasn't saved"
