#!/bin/sh
# Takes the sample firmware through the built program, $PROGRAM. It runs in an empty folder.
set -eu

"$PROGRAM" sample firmware.bin
"$PROGRAM" run firmware.bin 100 $(seq 36) 0 > before
test "$(grep -c lower before)" = 72
