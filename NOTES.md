# Notes

## Open questions about the spec
None.

## Rules that must always hold
1. A foot that lands hard stays on the surface.
2. A foot that lingers always sinks.
3. Whoever keeps running stays on top. The rescuer never stops jogging, and nor does a hug.
4. Loops join without a jump, and so does each row with the next.
5. Each character keeps its proportions and markings in every frame.
6. Frames sit on an even grid. The edge of a frame cuts off nobody, and no string, ripple or heart.
7. The packet's sowing depths are how far the two really sank on the sheet.
8. Nothing that's drawn in a cutout is saved in its clear color, whichever that is, so a game shows no
   holes in it.
9. Whatever chain of moves a game plays by a solo JSON file, they join as smoothly as the story's rows
   do, and a foot on the surface never slides over the pool by more than 2 pixels from where it landed.
10. Rules 1 and 2 hold along any such chain, across the joins too.
11. A solo JSON file says what the pictures of its own run show.
12. Either rescue can be staged from either side. Started together at the given distance, pop_free and
    the friend's pull are equally long, their hands stay within 2 pixels until it's free, and their
    bodies end up apart.
13. The usual three files are the same with or without `--solo`. A run without it leaves solo files alone.
14. With `--clear`, each pixel of a cutout that would have been magenta is exactly the chosen color, and
    the companions look as they did. A sheet with scenery, its JSON and the packet don't change.
15. Without `--clear`, cutouts are magenta, and no file or printed line names a clear color.
16. However a folder's path is spelled, a run that exits 0 has saved the same files in that folder, and
    nowhere else. Adding `/.` to a path that works never makes it fail, within the system's limit on
    the length of a path.

## Other rules
- The same seed always makes the same files. They replace any of the same names in the folder.
  Runs that share a folder take turns, however they spell it, so all the files that the last one saves
  are left.
- Names such as `v1.`, `.art` and `...` are ordinary names. A path with `..` after a missing folder,
  such as `no/../pair`, exits 1 and saves nothing. So does one that's too long for the system as it's
  typed, which on Linux is 4,096 bytes or more.
- A vegetable sinks until it floats, with its face clear of the pool.
- A blow is a vegetable's weight times the height that its foot falls from, and a harder one keeps the
  pool firm for longer. That's why a heavy body can take slow steps and a tiny one can't.
- One pixel of sinking, measured at the sole, is one millimeter of sowing depth. So a tiny vegetable
  on long legs may be sown deeper than a heavy one.
- Both are in every frame of the story. The slight one is drawn in front. The stout one's hand, while
  it's held out, comes in front of its friend's leaves and limbs, but never its body.
- A body faces the viewer and is never mirrored, so its markings stay on the same side when it turns.
  It leans by sliding whole rows of pixels.
- Hands take four frames to go from one gesture to the next, though in the story the two take hold at
  once. A face changes at once too, and so do the boots and knees when a runner turns.
- Bones keep their lengths, so within a row a knee or an elbow may snap across by up to 18 pixels.
- In the story's flight after the pop, joined hands may part by up to 8 pixels before they meet again.
  In a solo rescue the two let go in mid-flight, and the rescuer backs away to leave room.
- A solo companion stops, sinks and is pulled free at the story's pace. So sink takes three rows, pull
  and pop_free two, and every other move one. To sink in two, it would have to stop dead on the join
  with the jog, which breaks rule 9.
- Moves cover fixed distances. A game makes up the odd pixels to the rescue distance while both feet
  are in the air.
- A sunk companion doesn't turn. Its friend comes to the side that it faces.
- A solo sheet has no hearts, question marks or exclamation marks.
- A cutout keeps the shadows, ripples, strings and hearts. The packet is the same either way.
- If `--clear` is given twice, the last one counts, but both have to be six hex digits.
- The exit code is 2 for a wrong command line, and 1 if a file can't be saved. The message then names
  that file, or the folder if that's what is wrong.
