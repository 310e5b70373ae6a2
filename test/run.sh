#!/bin/sh
# Runs the built program, $PROGRAM, in an empty folder.
set -e

# Checks that a file is a PPM picture of this width and height, with every pixel there.
expect_picture() {
  test "$(head -n 3 "$1" | tr '\n' ' ')" = "P6 $2 $3 255 "
  test "$(wc -c < "$1")" -eq $(($(head -n 3 "$1" | wc -c) + $2 * $3 * 3))
}

for seed in 0 -9223372036854775808 9223372036854775807 9; do
  "$PROGRAM" "$seed" pair > said
  expect_picture pair/sheet.ppm 3072 1728
  expect_picture pair/packet.ppm 900 1308
  test "$(grep -c '"row"' pair/sheet.json)" -eq 18
done

# This is the example in README.md.
diff - said <<'END'
Crimson Alderman (beet, 90 g) pounds along. Sow 19 mm deep.
Sugar Skitter (pea shoot, 11 g) patters along. Sow 12 mm deep.
END

# The same seed gives the same files, and another seed gives others.
"$PROGRAM" 9 again > /dev/null
diff -r pair again
"$PROGRAM" 10 other > /dev/null
if cmp -s pair/sheet.ppm other/sheet.ppm; then exit 1; fi

# A cutout changes only the sheet.
"$PROGRAM" 9 cutout --cutout > /dev/null
expect_picture cutout/sheet.ppm 3072 1728
cmp pair/packet.ppm cutout/packet.ppm
