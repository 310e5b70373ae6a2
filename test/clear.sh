#!/bin/sh
# Runs the built program, $PROGRAM, with --clear in an empty folder.
set -e

# Checks that a run with these arguments succeeds, and prints what's on standard input.
expect_output() {
  "$PROGRAM" "$@" > said < /dev/null
  diff - said
}

# Checks that each of these sheets has this color in its last corner, and that its JSON says so.
expect_clear() {
  color=$1
  shift
  for sheet in "$@"; do
    test "$(tail -c 3 "$sheet.ppm" | od -An -tx1 | tr -d ' ')" = "$color"
    grep -qF "\"clear_color\": \"#$color\"" "$sheet.json"
  done
}

expect_output 9 pair --cutout --clear 00ff00 <<'END'
Crimson Alderman (beet, 90 g) pounds along. Sow 19 mm deep.
Sugar Skitter (pea shoot, 11 g) patters along. Sow 12 mm deep.
Clear color: #00ff00.
END
expect_clear 00ff00 pair/sheet

expect_output 22 pair --solo --clear 00FFff <<'END'
Autumn Alderman (carrot, 77 g) trots along. Sow 18 mm deep.
Fiery Skitter (chilli, 17 g) scampers along. Sow 18 mm deep.
Autumn Alderman alone: 22 moves, 6 footfalls in a run loop.
Fiery Skitter alone: 22 moves, 8 footfalls in a run loop.
Clear color: #00ffff.
END
expect_clear 00ffff pair/stout pair/slight

expect_output -7 game/art --clear 000000 --cutout --solo <<'END'
Violet Admiral (carrot, 88 g) pounds along. Sow 22 mm deep.
Sugar Whippet (pea shoot, 11 g) patters along. Sow 13 mm deep.
Violet Admiral alone: 22 moves, 4 footfalls in a run loop.
Sugar Whippet alone: 22 moves, 12 footfalls in a run loop.
Clear color: #000000.
END
expect_clear 000000 game/art/sheet game/art/stout game/art/slight

# Magenta is reported like any other choice, and its pictures are the usual ones.
expect_output 10 pair --cutout --clear FF00FF <<'END'
Autumn Tuba (carrot, 77 g) pounds along. Sow 21 mm deep.
Early Piccolo (pea shoot, 11 g) patters along. Sow 11 mm deep.
Clear color: #ff00ff.
END
expect_clear ff00ff pair/sheet
"$PROGRAM" 10 usual --cutout > /dev/null
for file in packet.ppm sheet.ppm; do cmp pair/$file usual/$file; done
if grep -q clear_color usual/sheet.json; then exit 1; fi

# A sheet with scenery, its JSON and the packet don't change, even if the color is one of their inks.
"$PROGRAM" 9 plain > /dev/null
for ink in ffffff 2e1c33; do
  "$PROGRAM" 9 inked --solo --clear $ink > /dev/null
  for file in packet.ppm sheet.json sheet.ppm; do cmp plain/$file inked/$file; done
done
"$PROGRAM" 9 inked --cutout --clear 2e1c33 > /dev/null
cmp plain/packet.ppm inked/packet.ppm
