#!/bin/sh
# Runs the built program, $PROGRAM, in an empty folder.
set -e

"$PROGRAM" 7 pair > said
test "$(wc -l < said)" = 2
test -s pair/sheet.ppm
