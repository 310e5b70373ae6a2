#!/bin/sh
# Ways to spell the folder's path, and folders that can't be saved in.
. "$(dirname "$0")/helpers.sh"

# Checks that a run into the first path does what one into a plain name does, in the folder that's
# given second. The other arguments are the seed and the options. What it printed is left in said.
expect_saved() {
  path=$1 folder=$2 seed=$3
  shift 3
  "$PROGRAM" "$seed" plain "$@" > plain_said
  "$PROGRAM" "$seed" "$path" "$@" > said
  diff plain_said said
  for file in plain/*; do
    cmp "$file" "$folder/${file#plain/}"
    rm "$file" "$folder/${file#plain/}"
  done
  test -z "$(find . -type f \( -name '*.ppm' -o -name '*.json' \))"
}

expect_saved pair/. pair 9
pair_lines 9 | diff - said

expect_saved pair/. pair 22 --solo --cutout
diff - said <<END
$(pair_lines 22)
$(solo_lines 22)
END

expect_saved ./. . 10 --cutout --clear ffffff
diff - said <<END
$(pair_lines 10)
Clear color: #ffffff.
END

expect_saved game/art/./. game/art -7 --solo --clear 00FF00
diff - said <<END
$(pair_lines -7)
$(solo_lines -7)
Clear color: #00ff00.
END

expect_saved pair/../. . 2206
pair_lines 2206 | diff - said

# An absolute path, a doubled slash, and paths through a link.
expect_saved "$PWD/." . 9
expect_saved pair//. pair 9
ln -s game/art link
expect_saved link/. game/art 9 --solo
expect_saved link/../. game 9

# Each failure names what is in the way.
expect_failure 1 no/../pair 9 no/../pair/.
test ! -e no
test ! -e pair/sheet.ppm

mkdir -p pair/slight.json/keep
expect_failure 1 slight.json 9 pair/. --solo

rm -r pair
echo x > pair
expect_failure 1 pair 9 pair/.
