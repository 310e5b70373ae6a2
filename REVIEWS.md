# Reviews

## 2027-01-07, at 5a0a018
One small bug. This review looked where the one below didn't, and that one's two questions are still open.

### Bugs
1. **A folder whose path ends in `/.` is refused, and nothing is saved.**
   - **Input:** `seedlings 9 pair/.`, whether or not pair exists. So too `./.`, `../.` and `"$PWD/."`,
     which a script gets from `"$PWD/$out"` when `out` is `.`.
   - **Right answer:** the three files in pair, the two usual lines, and exit 0. README.md asks only for
     a folder, and this names one that can be written to. `pair`, `pair/`, `pair/./`, `pair/..` and `.`
     all work.
   - **What it did:** it made pair if that was missing, saved nothing, and exited 1 with a message that
     doesn't name the folder: `seedlings: "(an invalid path, such as one with a name that's empty, . or
     .., or contains a slash)": the path or the operation is invalid`. The build from before `--clear`
     does the same.

### What was tried
- **Against the build from before `--clear` (fa60142):** 200 seeds, each with and without `--cutout` and
  `--solo`. Every file and printed line was the same, byte for byte.
- **The saved files of 500 more seeds:** outside sink, wait and pop_free, every solo move keeps the run
  loop's footfalls, on alternate feet, and each step has a frame with both soles in the air. Left and
  right cover the same distances, a sunk companion's anchor stays put, and no frame repeats the one
  before it. The arrows on each packet are as long as the printed depths.
- **3,000 seeds, through a caller that isn't committed:** a foot that's down slides at most 2 pixels in
  any row of the story. Bodies never overlap in a solo rescue, and a solo rescuer's crouch keeps it out
  of the pool. The packet's oval cuts off none of the hug, and in the 1,500 that were checked for it, a
  sowing panel cuts off none of its figure.
- **Folders:** about 40 spellings of a path, a name that isn't UTF-8, a file or a dangling link in the
  folder's place, and runs at once into a folder and one inside it. If the folder is renamed or removed
  while a run waits its turn, the run exits 1 and says so. So does `no/../pair` if there's no folder
  named no, though it says "access is denied".
- **Replacing files:** permissions are kept, and a hard link or a reader that has the file open keeps
  the old picture whole. After 75 runs were interrupted or killed while saving, and one more was let
  finish in each folder, no stray files were left.
- **By eye:** both acts of one story at every third frame, two solo rescues frame by frame from the
  middle of the pull, and three packets. Again, nothing was watched as an animation.

## 2027-01-07, at 7b7c701
No bug found.

### For the owner to decide
README.md or NOTES.md names each of these gaps, and each was seen in the built program.
1. **A stopped run can leave a cutout beside a JSON file that names the wrong clear color.** Run
   `9 pair --solo --clear 00ff00`, and kill `9 pair --solo --clear 000000` while it saves. stout.ppm was
   then filled with black, while stout.json still said `"#00ff00"`. A game that trusts the JSON would
   draw a black box around the companion. README.md warns only of files of two *seeds*, and this
   takes just one. Running it again mends it. Is that acceptable too?
2. **A clear color that's also drawn is accepted without a word.** With `9 pair --solo --cutout
   --clear ffffff`, the eyes and strings are saved as #fffffe, and with `2e1c33` every outline is saved
   as #2e1c32. That's right for a game that matches the color exactly. One that allows any tolerance
   would lose those pixels. Should the run warn, or refuse? This is the open question in NOTES.md.

### What was tried
- **The command line:** both 64-bit extremes and one past the top, odd folder names, options in other
  places, and malformed, missing and repeated options.
- **`--clear`:** ten colors on two seeds, three of the colors inks, compared pixel by pixel with the
  magenta cutouts. Only the clear pixels and that one ink changed. The JSON gained only `clear_color`,
  and the sheet with scenery, its JSON and the packet didn't change.
- **The saved files of 1,500 seeds, read as a game would:** every solo join, each footfall, hands and
  standing soles against the pixels, depths against the printed lines, the edges of the frames, and both
  rescues from both sides. A foot slid at most 1 pixel, and joined hands were at most 1 apart.
- **Rare seeds, through a caller that isn't committed:** the poses of 100,000 seeds kept the bounds on
  joins, hands, feet, leaves and joints, and 10,000 packets were drawn without a panic. In the flight
  of 50,000 seeds, nothing touched the top or a side of a frame. In the story's flight, hands parted by
  up to 7.5 pixels (seed 19014), and a knee snapped by up to 17.5 (seed 514), as NOTES.md allows.
- **Saving:** 24 runs at once into one folder, a held lock, kills, a limit on file size, a pipe in
  place of a file, and links to the folder, within it and out of it.
- **By eye:** still frames of one story, six rescues put together from the solo JSON, and 13 packets.
  Nothing was watched as an animation.
