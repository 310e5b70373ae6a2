# Reviews

## 2027-01-07, at 7b7c701
No bug found.

### For the owner to decide
README.md or NOTES.md names each of these gaps, and each was seen in the built program.
1. **A stopped run can leave a cutout beside a JSON file that names the wrong clear color.** Run
   `9 pair --solo --clear 00ff00`, and kill `9 pair --solo --clear 000000` while it saves. stout.ppm was
   then filled with black, while stout.json still said `"#00ff00"`. A game that trusts the JSON would
   draw a black box around the companion. README.md warns only of files of two *seeds*, and this
   takes just one. Running it again mends it. Is that acceptable too?
2. **A clear color that's also drawn is accepted without a word.** With `9 pair --solo --cutout
   --clear ffffff`, the eyes and strings are saved as #fffffe, and with `2e1c33` every outline is saved
   as #2e1c32. That's right for a game that matches the color exactly. One that allows any tolerance
   would lose those pixels. Should the run warn, or refuse? This is the open question in NOTES.md.

### What was tried
- **The command line:** both 64-bit extremes and one past the top, odd folder names, options in other
  places, and malformed, missing and repeated options.
- **`--clear`:** ten colors on two seeds, three of the colors inks, compared pixel by pixel with the
  magenta cutouts. Only the clear pixels and that one ink changed. The JSON gained only `clear_color`,
  and the sheet with scenery, its JSON and the packet didn't change.
- **The saved files of 1,500 seeds, read as a game would:** every solo join, each footfall, hands and
  standing soles against the pixels, depths against the printed lines, the edges of the frames, and both
  rescues from both sides. A foot slid at most 1 pixel, and joined hands were at most 1 apart.
- **Rare seeds, through a caller that isn't committed:** the poses of 100,000 seeds kept the bounds on
  joins, hands, feet, leaves and joints, and 10,000 packets were drawn without a panic. In the flight
  of 50,000 seeds, nothing touched the top or a side of a frame. In the story's flight, hands parted by
  up to 7.5 pixels (seed 19014), and a knee snapped by up to 17.5 (seed 514), as NOTES.md allows.
- **Saving:** 24 runs at once into one folder, a held lock, kills, a limit on file size, a pipe in
  place of a file, and links to the folder, within it and out of it.
- **By eye:** still frames of one story, six rescues put together from the solo JSON, and 13 packets.
  Nothing was watched as an animation.
