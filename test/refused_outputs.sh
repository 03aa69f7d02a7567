#!/bin/sh
# However the output or the map is written, either both are saved, or `shrink` refuses and changes
# nothing. A name that leads to a folder is always refused as one.
set -eu

mkdir -p clean/outer/work
(
  cd clean/outer/work
  printf '!"E' > in.bin
  printf old > file
  printf old > other
  mkdir folder
  ln -s loop loop
  for name in folder file missing; do
    ln -s "$name" "to-$name"
    ln -s "$name/" "to-$name-slash"
    ln -s "$name/." "to-$name-dot"
  done
)

top=$PWD
list_files() { ls -AR "$top/used"; cat in.bin file other; }

start_afresh() {
  cd "$top"
  rm -rf used
  cp -RP clean used
  cd used/outer/work
  list_files > "$top/before"
}

complain() {
  echo "$1 --map $2: $3, with exit code $code, and: $(cat "$top/errors")" >&2
  exit 1
}

# Shrinks to the output $1, with the map $2 unless that's empty.
try_names() {
  code=0
  "$PROGRAM" shrink in.bin "$1" ${2:+--map "$2"} > "$top/printed" 2> "$top/errors" || code=$?
  if [ "$code" = 0 ]; then
    cmp -s in.bin "$1" || complain "$1" "$2" "the image wasn't saved"
    [ -z "$2" ] || grep -q 0x0002 "$2" || complain "$1" "$2" "the map wasn't saved"
    start_afresh
    return
  fi

  [ "$code" = 2 ] && [ ! -s "$top/printed" ] || complain "$1" "$2" "it wasn't a plain refusal"
  list_files | cmp -s "$top/before" - || complain "$1" "$2" "a refusal changed a file"
  if [ -d "$1" ] || [ -d "$2" ]; then
    grep -q "it's a folder" "$top/errors" || complain "$1" "$2" "it didn't say that it's a folder"
  fi
}

start_afresh
for stem in . .. "$PWD" folder file missing loop to-*; do
  for ending in "" / // /. /./ /.. /../; do
    name=$stem$ending
    try_names "$name" other
    try_names "$name" new
    try_names "$name" ""
    try_names other "$name"
    try_names new "$name"
  done
done

# A save wouldn't follow this link.
try_names /proc/self/cwd other
try_names other /proc/self/cwd
