# Seedlings on Cornstarch

This command makes pixel-art sprite sheets for a game. You give it a seed, and it saves the animations
as PPM pictures, each with a JSON file that tells the game how to cut it up and play it.

Each seed grows two little vegetables, one stout and one slight, and works out how each must run to
stay on top of a pool that's firm only when struck. Then a butterfly goes by, one of them stops and
sinks, and the other has to come back. A second picture shows the pair on an old seed packet.

## Running it
Build it in this folder, and then give it a seed and a folder to save in:

    $ stet build -o seedlings
    $ ./seedlings 9 pair
    Crimson Alderman (beet, 90 g) pounds along. Sow 19 mm deep.
    Sugar Skitter (pea shoot, 11 g) patters along. Sow 12 mm deep.

That saves three files.

| File | What it is |
|-|-|
| pair/sheet.ppm | The story's sprite sheet: 18 rows of 24 frames, each 128 by 96 pixels, with no gaps |
| pair/sheet.json | How to cut that sheet up and play it |
| pair/packet.ppm | The pair on an old seed packet, with a sowing depth for each |

This is the whole command line:

    seedlings SEED FOLDER [--cutout] [--solo] [--clear RRGGBB]

| Argument | What it does |
|-|-|
| `SEED` | It chooses the pair, and may be any signed 64-bit whole number. |
| `FOLDER` | The files are saved here. A missing folder is made, and `pair`, `pair/` and `pair/.` all name the same one. |
| `--cutout` | It leaves the scenery off the sheet, and fills its place with magenta (#ff00ff) for a game to treat as clear. The packet is the same either way. |
| `--solo` | It also saves [a sheet for each companion](#a-sheet-for-each-companion) alone, which a game can steer. |
| `--clear RRGGBB` | It fills the cutouts with [another color](#choosing-the-clear-color) than magenta. |
| `-h`, `--help` | It prints a summary of these arguments, and saves nothing. |

A run exits with 0 once all its files are saved, with 2 for a wrong command line, and with 1 if a file
can't be saved. The message then names that file, or the folder if that's what is wrong.

Each file is saved whole, but a run that fails or is killed may leave files of two runs in the folder,
even of one seed. So a JSON file may not match its picture, clear color included, until the run is
repeated and exits 0.

## The story's sheet
Each row is a scene, which plays from left to right. The rows are **run**, hesitate, sink, turn back,
**reach**, pull, pop free, **hug** and set off. Those in bold are loops, which can be played any number
of times before going on. In the first nine rows the stout one sinks. In the last nine they run back the
other way, and the slight one does. The last row leads into the first.

sheet.json has these fields.

| Field | What it is |
|-|-|
| `frame_width`, `frame_height` | The size of a frame, which is 128 by 96 pixels |
| `columns` | How many frames are in a row, which is 24 |
| `frame_milliseconds` | How long to show each frame, which is 60 ms |
| `surface_y` | The row of pixels in a frame, from 0 at its top, on which the feet stand |
| `clear_color` | Only with `--cutout` and `--clear`: the color to treat as clear |
| `animations` | One for each row, in order |
| An animation's `name`, `row`, `loops` | Its name, such as `run_1` or `hug_2`, its row from 0, and whether it loops |
| An animation's `straggler`, `rescuer` | The name of the one that sinks in that half of the sheet, and of the one that comes back |

## A sheet for each companion
`./seedlings 9 pair --solo` also saves stout.ppm, stout.json, slight.ppm and slight.json, and prints:

    Crimson Alderman alone: 22 moves, 4 footfalls in a run loop.
    Sugar Skitter alone: 22 moves, 12 footfalls in a run loop.

The usual three files are the same either way. A run without `--solo` leaves any solo files alone,
even another seed's.

Each sheet is a cutout of one companion, in 30 rows of 24 frames. It stays over one anchor, which the
game moves. Each move is drawn both ways, as in `run_right` and `run_left`, so don't flip a frame.

| Move (loops in bold) | Rows | What it shows | What may follow |
|-|-|-|-|
| **run** | 1 | its own gait, at 3 pixels a frame | run, slow |
| slow | 1 | slowing to a jog | jog |
| **jog** | 1 | jogging on the spot | jog, start, turn, offer, sink |
| start | 1 | getting up to speed | run |
| turn | 1 | turning round from the way named | jog, facing the other way |
| offer | 1 | putting out a hand | reach |
| **reach** | 1 | jogging with a hand held out | reach, pull |
| pull | 2 | hauling its friend free, and backing away | jog |
| sink | 3 | stopping, and sinking to the packet's depth | wait |
| **wait** | 1 | floating, with a hand out | wait, pop_free |
| pop_free | 2 | being pulled free on strings, and landing at a jog | jog |

### The JSON
Each `x` and `y` is a pixel of the frame, counted from 0 at its top left.

| Field | What it is |
|-|-|
| `frame_width`, `frame_height`, `columns`, `frame_milliseconds`, `surface_y` | As in sheet.json |
| `clear_color` | Only with `--clear`: the color to treat as clear |
| `variety` | The companion's name |
| `anchor` | The `x` and `y` to draw at its place on the surface of the game's pool |
| `rescue_distance` | How far in front of this one's anchor its friend's must be, when this one has sunk |
| `moves` | The 22 moves |
| A move's `name`, `loops`, `next` | Its name, whether it loops, and the names of those that may follow its last frame |
| A move's `row`, `frame_count` | Its first row, from 0, and how many frames it has. They run on into the rows below |
| A move's `frames` | One for each frame, in order |
| A frame's `dx` | Whole pixels to move the anchor right before showing it, or left if negative |
| A frame's `hand` | The `x` and `y` of the middle of the hand on the side that it faces. Halfway through a turn, that becomes the other hand |
| A frame's `soles` | Two, first for the hip on the picture's left. Each has an `x`, a `y`, a `state` and a `footfall` |
| A sole's `state` | `air`, `surface` or `sunk`. The pool hides a sunk sole, whose `y` may be below the frame |
| A sole's `footfall` | True in the frame where it comes down. In sink, a tiny one's last step is too soft to hold, so that sole is already `sunk` |

### Playing a rescue
Every move is a whole number of rows, so two companions that start together always end rows together.
1. One plays `sink_right`, and then loops `wait_right`.
2. Bring the friend to a `jog_left`, with its anchor the *sunk* one's `rescue_distance` to the right.
   Moves cover fixed distances, so make up any odd pixels on the way, in frames where both soles are
   in the `air`. Every step has one, and no foot slides then.
3. The friend plays `offer_left`, and then loops `reach_left`.
4. As both loops end, start `pop_free_right` and `pull_left` on the same tick. Apply each one's `dx` as
   usual, and draw the slight one in front.
5. They end up apart, and go on to `jog_right` and `jog_left`.

From the other side, swap left and right.

## Choosing the clear color
`--clear RRGGBB` fills every cutout that the run saves with that color in place of magenta: sheet.ppm
with `--cutout`, and stout.ppm and slight.ppm with `--solo`.

    $ ./seedlings 9 pair --cutout --clear 00ff00
    Crimson Alderman (beet, 90 g) pounds along. Sow 19 mm deep.
    Sugar Skitter (pea shoot, 11 g) patters along. Sow 12 mm deep.
    Clear color: #00ff00.

Each cutout's JSON file then has a `clear_color`, in lower case, such as `"#00ff00"`. That goes for
`--clear ff00ff` too. A sheet with scenery, its JSON and the packet stay as they are.

The color is exactly six hex digits, in either case, with no `#`. Any other form is a wrong command
line, and so is `--clear` with neither `--cutout` nor `--solo`. Both exit with 2 and save nothing. If
`--clear` is given twice, the last one counts, but both have to be six hex digits.

You can choose a color that's also drawn, such as the white of the eyes, and there's no warning. Those
pixels are then saved one step of blue away (#fffffe for #ffffff), which looks the same and leaves no
holes. That relies on the game matching the clear color exactly. If it allows a tolerance, choose one
that's far from the art.

## What's proved
`stet prove` proves the rules in this section for every input. `stet test --scripts` runs the tests of
the next section, which try only some inputs.

### The feet
The frames are drawn from a model of the pool, which says whether each foot is in the air, on the
surface or sunk, and how deep. These rules are proved of that model, for every weight and length of
leg. Drawing the feet there, and putting the model's answers in the JSON and on the packet, is only
tested.

In the story and in the solo moves:
- A foot that lands hard stays on the surface as it lands, and one that lands softly goes in. A landing
  is hard if the weight in grams, times the pixels that the foot falls, is at least 40.
- A foot that's left down for more than four frames sinks, so none is on the surface for five in a row.

In the story:
- Each vegetable gets the slowest of the four gaits that its weight and legs can keep up, and that
  footwork repeats exactly every 24 frames.
- The rescuer never sinks, and never hovers. Each of its feet strikes the pool in time with its gait,
  at least once in any twelve frames.
- The other runs in the same way until it stops, on whichever foot was due. Both its feet have sunk by
  the fourth frame of the sink row, and stay in until it's pulled free.
- Without a friend, a sunk foot keeps going down until it floats, by less than a pixel a frame. The one
  that sank floats all through the reach row.
- Once free it stays up. From its landing on it runs again, right through the hug.
- A sowing depth is the deepest that either of that one's feet went, rounded up to a millimeter.
  That's the depth at which it floats, and is at least 1 mm.

In the solo moves:
- The first two rules also hold across the join from a move to any that may follow it.
- No join sinks a foot or frees one.
- No foot is sunk in any move but sink, wait and pop_free.

It isn't proved that a solo companion keeps stepping, or that it does go down in sink. Tests count the
footfalls in its run loop, and check that it sinks to the packet's depth.

### The pictures
These hold for every seed.
- The story's sheet is an even grid of 18 rows of 24 frames. Each cell holds exactly its own frame of the
  story, in reading order, and nothing from any other.
- Every clear pixel is saved in the clear color, whichever that is, and no drawn pixel is.
- A drawn pixel is saved in its own color. If that's the clear color, it's saved one step of blue away.
- Nothing can be drawn in magenta, even by mixing two inks. So with magenta as the clear color, every
  drawn pixel is saved unchanged.

The proofs don't say what's in a frame, or that drawing one can't crash. The solo sheets' grid and the
PPM headers are only tested. So is the command's part: saving the right picture in each file, and
giving the color of `--clear` to the cutouts alone.

## What's only tested
### The story and the packet
These are tested on generated seeds.
- Feet are drawn on, over or under the surface as the model says, and a floating face stays dry.
  Nothing goes under the surface unless its owner has a foot stuck.
- The packet prints the depths that the sheet shows, and they can still be read once it has aged.
- Loops come back to their first frame pixel for pixel, and so does the whole sheet.
- From one row to the next, no head, hand, foot, joint or leaf tip goes more than a few pixels further
  than it does in the frames on either side.
- Within a row, a body goes at most 3 pixels across and 5 up or down in a frame, and a hand at most 9.
  Feet stamp and leaves whip, so they're only held to a leg's length and three quarters of a leaf's.
  Knees and elbows aren't held to anything there.
- Arms, legs and leaves keep their lengths, and bodies keep their widths. In every frame, the finished
  figure shows each marking that its face, arms and boots don't cover. Only its friend, the lip of
  the pool or a flourish such as a heart comes in front of that. The stout one never hides the slight
  one's body.
- The rescuer jogs on the spot while it holds out a hand, and their hands stay joined in the pull.
  They may part in the flight that follows.
- In a cutout, nothing touches the edge of a frame but the butterfly, which comes and goes over the top.

A whole sheet is slow to draw, so only a few small seeds are used to test that sheet.json agrees with
the picture on the size of a frame, the surface row, which rows loop, and who sinks and who rescues.
The program itself checks that the names and the advice fit on the packet, each time it prints them.

### The solo sheets
These are tested on generated seeds, except for the last, which is tested on two sheets.
- Each move ends on the picture that its followers begin with. Every join that a game may make passes
  the same test as the story's, and movement within a move has the story's bounds.
- A foot that's down stays within 2 pixels of where it landed, across the joins too.
- The pictures have the hand and the soles where the JSON says, though a hand, the other boot or the
  lip of the pool may come in front of a raised sole. Each one sinks to the packet's depth.
- In either rescue, from either side, the hands are within 2 pixels from the first frame until it's
  free, the strings stay rooted where it sank, and the bodies end up apart.
- A waiting hand is clear of its owner's leaves, and nothing touches the edge of a frame.
- Cutting a sheet as its JSON says gives back every frame.

### The command
- On a few seeds, it saves the pictures of the seed that it was given, with the right PPM headers. The
  files of three runs are also compared with recorded checksums, so a change to the art is noticed.
- With `--clear`, each cutout's JSON and the last printed line name the color that the cutout has, which
  is tested on a few seeds too. Generated colors show that any six hex digits are taken, and examples
  show what's refused.
- Two runs into one folder don't mix their files, and the files go in that folder and nowhere else,
  however its path is spelled. Those tests save small stand-ins for the pictures, and generate the
  spellings. Paths through links are tested on examples.
