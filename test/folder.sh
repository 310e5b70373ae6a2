#!/bin/sh
# Runs the built program, $PROGRAM, in an empty folder, with paths that end in /.
set -e

# Checks that a run into the first path does what one into a plain name does, in the folder that's
# given second. The other arguments are the seed and the options. What it printed is left in said.
expect_saved() {
  path=$1 folder=$2 seed=$3
  shift 3
  "$PROGRAM" "$seed" plain "$@" > plain_said
  "$PROGRAM" "$seed" "$path" "$@" > said
  diff plain_said said
  for file in plain/*; do
    cmp "$file" "$folder/${file#plain/}"
    rm "$file" "$folder/${file#plain/}"
  done
  test -z "$(find . -type f \( -name '*.ppm' -o -name '*.json' \))"
}

# Checks that a run exits 1, prints nothing and names the first argument. The others are the run's.
expect_failure() {
  name=$1 code=0
  shift
  "$PROGRAM" "$@" > said 2> complaint || code=$?
  test "$code" -eq 1
  test ! -s said
  grep -qF "$name" complaint
}

expect_saved pair/. pair 9
diff - said <<'END'
Crimson Alderman (beet, 90 g) pounds along. Sow 19 mm deep.
Sugar Skitter (pea shoot, 11 g) patters along. Sow 12 mm deep.
END

expect_saved pair/. pair 22 --solo --cutout
diff - said <<'END'
Autumn Alderman (carrot, 77 g) trots along. Sow 18 mm deep.
Fiery Skitter (chilli, 17 g) scampers along. Sow 18 mm deep.
Autumn Alderman alone: 22 moves, 6 footfalls in a run loop.
Fiery Skitter alone: 22 moves, 8 footfalls in a run loop.
END

expect_saved ./. . 10 --cutout --clear ffffff
diff - said <<'END'
Autumn Tuba (carrot, 77 g) pounds along. Sow 21 mm deep.
Early Piccolo (pea shoot, 11 g) patters along. Sow 11 mm deep.
Clear color: #ffffff.
END

expect_saved game/art/./. game/art -7 --solo --clear 00FF00
diff - said <<'END'
Violet Admiral (carrot, 88 g) pounds along. Sow 22 mm deep.
Sugar Whippet (pea shoot, 11 g) patters along. Sow 13 mm deep.
Violet Admiral alone: 22 moves, 4 footfalls in a run loop.
Sugar Whippet alone: 22 moves, 12 footfalls in a run loop.
Clear color: #00ff00.
END

expect_saved pair/../. . 2206
diff - said <<'END'
Pink Matron (potato, 92 g) pounds along. Sow 19 mm deep.
Lemon Flurry (chilli, 17 g) scampers along. Sow 18 mm deep.
END

expect_saved "$PWD/." . 9
expect_saved pair//. pair 9
ln -s game/art link
expect_saved link/. game/art 9 --solo
expect_saved link/../. game 9

expect_failure no/../pair 9 no/../pair/.
test ! -e no
test ! -e pair/sheet.ppm

mkdir -p pair/slight.json/keep
expect_failure slight.json 9 pair/. --solo

rm -r pair
echo x > pair
expect_failure pair 9 pair/.
