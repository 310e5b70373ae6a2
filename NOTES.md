# Notes

## Rules that must always hold
1. A foot that lands hard stays on the surface, and a foot that lingers always sinks. That goes for the
   story, and for any chain of moves that a solo JSON file allows, across the joins too.
2. Whoever keeps running stays on top. The rescuer never stops jogging, and nor does a hug.
3. Nothing jumps at a join, whether a loop comes round, a row of the story leads to the next, or a solo
   move leads to one that may follow it. Along any chain of solo moves, a foot on the surface never
   slides over the pool by more than 2 pixels from where it landed.
4. Each character keeps its proportions and markings in every frame.
5. Frames sit on an even grid. The edge of a frame cuts off nobody, and no string, ripple or heart.
6. The packet's sowing depths are how far the two really sank on the sheet.
7. A cutout's clear pixels are saved in exactly its clear color, and nothing that's drawn is, so a game
   shows no holes. That color is magenta unless `--clear` chooses one, and only then does a file or a
   printed line name it. Whichever it is, the companions look the same, and it reaches only cutouts.
8. A solo JSON file says what the pictures of its own run show.
9. Either rescue can be staged from either side. Started together at the given distance, pop_free and
   the friend's pull are equally long, their hands stay within 2 pixels until it's free, and their
   bodies end up apart.
10. However a folder's path is spelled, a run that exits 0 has saved the same files in that folder, and
    nowhere else. Adding `/.` to a path that works never makes it fail, within the system's limit on
    the length of a path.

## Other rules
- The same seed always makes the same files. They replace any of the same names in the folder.
  Runs that share a folder take turns, however they spell it, so all the files that the last one saves
  are left.
- Names such as `v1.`, `.art` and `...` are ordinary names. A path with `..` after a missing folder,
  such as `no/../pair`, exits 1 and saves nothing. So does one that's too long for the system as it's
  typed, which on Linux is 4,096 bytes or more.
- A harder landing keeps the pool firm for longer. That's why a heavy body can take slow steps and a
  tiny one can't.
- One pixel of sinking, measured at the sole, is one millimeter of sowing depth. So a tiny vegetable
  on long legs may be sown deeper than a heavy one.
- Both are in every frame of the story. The slight one is drawn in front. The stout one's hand, while
  it's held out, comes in front of its friend's leaves and limbs, but never its body.
- A body faces the viewer and is never mirrored, so its markings stay on the same side when it turns.
  It leans by sliding whole rows of pixels.
- Hands take four frames to go from one gesture to the next, though in the story the two take hold at
  once. A face changes at once too, and so do the boots and knees when a runner turns.
- Bones keep their lengths, so within a row a knee or an elbow may snap across by up to 18 pixels.
- In the story's flight after the pop, joined hands may part by up to 8 pixels before they meet again.
  In a solo rescue the two let go in mid-flight.
- A solo companion stops, sinks and is pulled free at the story's pace. To sink in fewer rows, it would
  have to stop dead on the join with the jog, which breaks rule 3.
- A sunk companion doesn't turn. Its friend comes to the side that it faces.
- A solo sheet has no hearts, question marks or exclamation marks.
- A cutout of the story keeps the shadows, ripples, strings and hearts.
