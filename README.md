# Seedlings on Cornstarch

Each seed grows two little vegetables, one stout and one slight, and works out how each must run to
stay on top of a pool that's firm only when struck. Then a butterfly goes by, one of them stops, and
the other has to come back.

Build it with `stet build -o seedlings`, and give it any 64-bit whole number and a folder:

    $ ./seedlings 9 pair
    Crimson Alderman (beet, 90 g) pounds along. Sow 19 mm deep.
    Sugar Skitter (pea shoot, 11 g) patters along. Sow 12 mm deep.

| File | What it is |
|-|-|
| pair/sheet.ppm | The animation sheet: 18 rows of 24 frames, each 128 by 96 pixels, with no gaps |
| pair/sheet.json | The grid, the frame time (60 ms), and each row's name and whether it loops |
| pair/packet.ppm | The pair on an old seed packet, with a sowing depth for each |

`./seedlings 9 pair --cutout` leaves the scenery off the sheet. Its place is filled with magenta
(#ff00ff), for a game to treat as clear.

The rows are **run**, hesitate, sink, turn back, **reach**, pull, pop free, **hug** and set off. Those
in bold are loops, which can be played any number of times before going on. In the first nine rows
the stout one sinks. In the last nine they run back the other way, and the slight one does. The last
row leads into the first.

## What's proved
These are about the model of the pool that the frames are drawn from, for every weight and length of
leg.
- A foot that lands hard stays on the surface, and one that lands softly goes in.
- A foot that's left down for more than four frames sinks. Without a friend, it keeps going down
  until it floats.
- Each vegetable gets the slowest of the four gaits that its weight and legs can keep up, and that
  footwork repeats exactly every 24 frames.
- The rescuer never sinks. The other stays up until it stops, and again from the moment that it's
  pulled free, right through the hug.
- A sowing depth is the deepest that either of that one's feet went, rounded up to a millimeter.

## What's only tested
Everything about the pictures is tested on generated seeds, apart from the grid, which is tested on
one.
- Feet are drawn on, over or under the surface as the model says, and the packet prints the depths
  that the sheet shows.
- Loops come back to their first frame pixel for pixel, and nobody jumps between frames or rows.
- Arms, legs and leaves keep their lengths, and bodies keep their widths and markings.
- The rescuer jogs on the spot while it holds out a hand, and their hands stay joined in the pull.
- Cutting the sheet on its grid gives back the frames, and nobody touches a frame's edge.

That the names and the advice fit on the packet is checked as they're printed.
