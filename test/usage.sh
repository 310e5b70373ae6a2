#!/bin/sh
# The help, and runs that are refused before they save a file or make a folder.
. "$(dirname "$0")/helpers.sh"

expect_output --help <<END
usage: seedlings [options] SEED FOLDER
Grows two little vegetables, and runs them over a pool of cornstarch.
  SEED            any whole number
  FOLDER          where to save the pictures
  --cutout        leave the scenery off the sheet, and fill its place with magenta
  --solo          also save a sheet for each companion alone, that a game can steer
  --clear RRGGBB  fill every cutout with this color, not magenta; the last one counts (can be repeated)
  -h, --help
END

expect_failure 2 SEED 9223372036854775808 pair
expect_failure 2 FOLDER 9 ""
expect_failure 2 FOLDER 9 --solo
expect_failure 2 --clear 9 pair --cutout --clear 0f0 --clear 00ff00
expect_failure 1 no/../pair 9 no/../pair

# Nothing is here but what the helpers wrote.
test "$(ls -A | tr '\n' ' ')" = "complaint said "
