# Notes

## Open questions about the spec
- The spec wants a sowing depth from how far *each* one sank, but describes one rescue. So the story
  is told twice, and they take turns to stop.
- A loop can't join if someone is still going down in it. So a vegetable sinks until it floats, with
  its face clear of the pool, and the loop in which it waits for a hand comes after that.
- The spec doesn't say what may cross the edge of a frame. The butterfly does, since it has to come
  from somewhere, so a game that uses a cutout sees it cut off at the top for six frames of each
  telling. It could fade in and out instead.
- Should hands stay joined after the pop? In about one seed in four, the one who's pulled free flies
  out of reach, and they part by up to 8 pixels before they meet again. Holding on would take a lower
  flight, and so shorter strings.
- Should knees and elbows move smoothly within a row? Bones keep their lengths, so a joint snaps across
  by up to 18 pixels when it changes sides: at a turn, at the stop and just before the hug. A quick
  stamp moves a knee nearly as far. Easing them would mean drawing limbs shorter for a few frames.
- What should a run leave if it fails or is killed while saving? Each file is whole, but the sheet may
  be new and the other two old, until it's run again. Removing the old files first would prevent that,
  but then a full disk would lose them.

## Rules that must always hold
1. A foot that lands hard stays on the surface.
2. A foot that lingers always sinks.
3. Whoever keeps running stays on top. The rescuer never stops jogging, and nor does a hug.
4. Loops join without a jump, and so does each row with the next.
5. Each character keeps its proportions and markings in every frame.
6. Frames sit on an even grid. The edge of a frame cuts off nobody, and no string, ripple or heart.
7. The packet's sowing depths are how far the two really sank on the sheet.
8. A cutout's clear color is never an ink, so a game shows no holes in what's drawn.

## Other rules
- The same seed always makes the same files. They replace any of the same names in the folder.
  Runs that share a folder take turns, so the last one's three files are left.
- A blow is a vegetable's weight times the height that its foot falls from, and a harder one keeps the
  pool firm for longer. That's why a heavy body can take slow steps and a tiny one can't.
- One pixel of sinking, measured at the sole, is one millimeter of sowing depth. So a tiny vegetable
  on long legs may be sown deeper than a heavy one.
- Both companions are in every frame. The slight one is drawn in front. The stout one's hand, while
  it's held out, comes in front of its friend's leaves and limbs, but never its body.
- A body faces the viewer and is never mirrored, so its markings stay on the same side when it turns.
  It leans by sliding whole rows of pixels.
- Hands take four frames to go from one gesture to the next, though the two take hold at once. A face
  changes at once too, and so do the boots and knees when a runner turns.
- A cutout keeps the shadows, ripples, strings and hearts. The packet is the same either way.
- The exit code is 2 for a wrong command line, and 1 if a file can't be saved.
