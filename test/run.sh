#!/bin/sh
# The files and the lines of a plain run.
. "$(dirname "$0")/helpers.sh"

for seed in 0 -9223372036854775808 9223372036854775807 9; do
  "$PROGRAM" "$seed" pair > said
  expect_picture pair/sheet.ppm 3072 1728
  expect_picture pair/packet.ppm 900 1308
  test "$(grep -c '"row"' pair/sheet.json)" -eq 18
done

# This is the example in README.md.
pair_lines 9 | diff - said

# The same seed gives the same files, and another seed gives others.
"$PROGRAM" 9 again > /dev/null
diff -r pair again
"$PROGRAM" 10 other > /dev/null
if cmp -s pair/sheet.ppm other/sheet.ppm; then exit 1; fi

# A cutout changes only the sheet.
"$PROGRAM" 9 cutout --cutout > /dev/null
expect_picture cutout/sheet.ppm 3072 1728
cmp pair/packet.ppm cutout/packet.ppm
