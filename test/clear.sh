#!/bin/sh
# What --clear changes, and what it leaves alone.
. "$(dirname "$0")/helpers.sh"

# Checks that each of these sheets has this color in its last corner, and that its JSON says so.
expect_clear() {
  color=$1
  shift
  for sheet in "$@"; do
    test "$(tail -c 3 "$sheet.ppm" | od -An -tx1 | tr -d ' ')" = "$color"
    grep -qF "\"clear_color\": \"#$color\"" "$sheet.json"
  done
}

expect_output 9 pair --cutout --clear 00ff00 <<END
$(pair_lines 9)
Clear color: #00ff00.
END
expect_clear 00ff00 pair/sheet

expect_output 22 pair --solo --clear 00FFff <<END
$(pair_lines 22)
$(solo_lines 22)
Clear color: #00ffff.
END
expect_clear 00ffff pair/stout pair/slight

expect_output -7 game/art --clear 000000 --cutout --solo <<END
$(pair_lines -7)
$(solo_lines -7)
Clear color: #000000.
END
expect_clear 000000 game/art/sheet game/art/stout game/art/slight

# Magenta is reported like any other choice, and its pictures are the usual ones.
expect_output 10 pair --cutout --clear FF00FF <<END
$(pair_lines 10)
Clear color: #ff00ff.
END
expect_clear ff00ff pair/sheet
"$PROGRAM" 10 usual --cutout > /dev/null
expect_same pair usual packet.ppm sheet.ppm
if grep -q clear_color usual/sheet.json; then exit 1; fi

# A sheet with scenery, its JSON and the packet don't change, even if the color is one of their inks.
"$PROGRAM" 9 plain > /dev/null
for ink in ffffff 2e1c33; do
  "$PROGRAM" 9 inked --solo --clear $ink > /dev/null
  expect_same plain inked packet.ppm sheet.json sheet.ppm
done
"$PROGRAM" 9 inked --cutout --clear 2e1c33 > /dev/null
cmp plain/packet.ppm inked/packet.ppm
