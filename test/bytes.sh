#!/bin/sh
# Pins every byte that three runs save, for seed 0 and the lowest and highest seeds. A change that's
# meant to alter the art or the JSON has to bring these checksums up to date.
. "$(dirname "$0")/helpers.sh"

# Checks that the folder named pair has just the files that standard input lists, as cksum prints
# them, and then removes it.
expect_checksums() {
  (cd pair && cksum *) > sums
  diff - sums
  rm -r pair
}

expect_output 0 pair <<END
Blue Bishop (pumpkin, 98 g) pounds along. Sow 15 mm deep.
Lilac Piccolo (leek, 16 g) scampers along. Sow 16 mm deep.
END
expect_checksums <<END
2219622212 3531616 packet.ppm
290480104 2721 sheet.json
78260638 15925265 sheet.ppm
END

expect_output -9223372036854775808 pair --solo <<END
Russet Tuba (potato, 92 g) pounds along. Sow 17 mm deep.
Fiery Minnow (chilli, 16 g) scampers along. Sow 18 mm deep.
Russet Tuba alone: 22 moves, 4 footfalls in a run loop.
Fiery Minnow alone: 22 moves, 8 footfalls in a run loop.
END
expect_checksums <<END
394191981 3531616 packet.ppm
992398967 2703 sheet.json
3648196196 15925265 sheet.ppm
660452383 308577 slight.json
955983515 26542097 slight.ppm
3863470896 308660 stout.json
359787291 26542097 stout.ppm
END

expect_output 9223372036854775807 pair --cutout --clear 111111 --clear 00FF00 <<END
Crimson Alderman (beet, 89 g) pounds along. Sow 14 mm deep.
Winter Whippet (leek, 16 g) scampers along. Sow 20 mm deep.
Clear color: #00ff00.
END
expect_checksums <<END
40306596 3531616 packet.ppm
920891137 2857 sheet.json
246344425 15925265 sheet.ppm
END
