#!/bin/sh
# Runs the built program, $PROGRAM, with --solo in an empty folder.
set -e

# Checks that a run with these arguments succeeds, and prints what's on standard input.
expect_output() {
  "$PROGRAM" "$@" > said < /dev/null
  diff - said
}

# Checks that a run exits with this code, prints nothing, and has this word in its complaint.
expect_failure() {
  expected=$1 word=$2 code=0
  shift 2
  "$PROGRAM" "$@" > said 2> complaint || code=$?
  test "$code" -eq "$expected"
  test ! -s said
  grep -qF "$word" complaint
}

expect_output 9 pair --solo <<'END'
Crimson Alderman (beet, 90 g) pounds along. Sow 19 mm deep.
Sugar Skitter (pea shoot, 11 g) patters along. Sow 12 mm deep.
Crimson Alderman alone: 22 moves, 4 footfalls in a run loop.
Sugar Skitter alone: 22 moves, 12 footfalls in a run loop.
END

# The usual three files are the same without it, and are all that's saved.
"$PROGRAM" 9 plain > /dev/null
test "$(ls plain | tr '\n' ' ')" = "packet.ppm sheet.json sheet.ppm "
for file in packet.ppm sheet.json sheet.ppm; do cmp pair/$file plain/$file; done

# Solo files are the same with --cutout, and a run without --solo leaves them alone.
"$PROGRAM" 9 cutout --solo --cutout > /dev/null
expect_output 10 pair <<'END'
Autumn Tuba (carrot, 77 g) pounds along. Sow 21 mm deep.
Early Piccolo (pea shoot, 11 g) patters along. Sow 11 mm deep.
END
for file in stout.ppm stout.json slight.ppm slight.json; do cmp pair/$file cutout/$file; done

expect_output 22 pair --solo --cutout <<'END'
Autumn Alderman (carrot, 77 g) trots along. Sow 18 mm deep.
Fiery Skitter (chilli, 17 g) scampers along. Sow 18 mm deep.
Autumn Alderman alone: 22 moves, 6 footfalls in a run loop.
Fiery Skitter alone: 22 moves, 8 footfalls in a run loop.
END

expect_output --solo 2206 game/art <<'END'
Pink Matron (potato, 92 g) pounds along. Sow 19 mm deep.
Lemon Flurry (chilli, 17 g) scampers along. Sow 18 mm deep.
Pink Matron alone: 22 moves, 4 footfalls in a run loop.
Lemon Flurry alone: 22 moves, 8 footfalls in a run loop.
END

# Old solo files are replaced.
printf old > pair/stout.json
printf old > pair/slight.ppm
expect_output -7 pair --solo <<'END'
Violet Admiral (carrot, 88 g) pounds along. Sow 22 mm deep.
Sugar Whippet (pea shoot, 11 g) patters along. Sow 13 mm deep.
Violet Admiral alone: 22 moves, 4 footfalls in a run loop.
Sugar Whippet alone: 22 moves, 12 footfalls in a run loop.
END
grep -q "Violet Admiral" pair/stout.json
test "$(head -n 3 pair/slight.ppm | tr '\n' ' ')" = "P6 3072 2880 255 "

mkdir -p blocked/slight.json
printf x > blocked/slight.json/keep
expect_failure 1 slight.json 9 blocked --solo
expect_failure 2 FOLDER 9 --solo
