#!/bin/sh
# What --solo saves and prints, and what it leaves alone.
. "$(dirname "$0")/helpers.sh"

expect_output 9 pair --solo <<END
$(pair_lines 9)
$(solo_lines 9)
END

# The usual three files are the same without it, and are all that's saved.
"$PROGRAM" 9 plain > /dev/null
test "$(ls plain | tr '\n' ' ')" = "packet.ppm sheet.json sheet.ppm "
expect_same pair plain packet.ppm sheet.json sheet.ppm

# Solo files are the same with --cutout, and a run without --solo leaves them alone.
"$PROGRAM" 9 cutout --solo --cutout > /dev/null
expect_output 10 pair <<END
$(pair_lines 10)
END
expect_same pair cutout stout.ppm stout.json slight.ppm slight.json

expect_output 22 pair --solo --cutout <<END
$(pair_lines 22)
$(solo_lines 22)
END

expect_output --solo 2206 game/art <<END
$(pair_lines 2206)
$(solo_lines 2206)
END

# Old solo files are replaced.
printf old > pair/stout.json
printf old > pair/slight.ppm
expect_output -7 pair --solo <<END
$(pair_lines -7)
$(solo_lines -7)
END
grep -q "Violet Admiral" pair/stout.json
expect_picture pair/slight.ppm 3072 2880

# A solo file that can't be saved is named.
mkdir -p blocked/slight.json
printf x > blocked/slight.json/keep
expect_failure 1 slight.json 9 blocked --solo
