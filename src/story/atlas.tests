import ../act { Act }
import ../backdrop
import ../canvas { Canvas }
import ../colors { Color }
import ../face
import ../pixels { colors_in_row, crop }
import ../sheet { json_of }
import ../shot

// sheet.json as a game would declare it, so that a change to one of its keys is noticed.
data Strip is Json { name: Text, row: Int, loops: Bool, straggler: Text, rescuer: Text }

data Layout is Json {
  frame_width: Size,
  frame_height: Size,
  columns: Int,
  frame_milliseconds: Int,
  surface_y: Int,
  animations: List<Strip>,
}

fn load(pair: Pair) -> Layout { json.decode<Layout>(json_of(describe(pair))) }

fn Layout.cut(self, picture: Canvas, row: Int, column: Int) -> Canvas {
  crop(picture, column * @frame_width, row * @frame_height, @frame_width, @frame_height)
}

test "the atlas names every row once, in order" {
  animations = load(vegetable.grow_pair(7)).animations
  expect animations.map(each => each.row) == List.filled_by(grid.rows, row => row)
  expect animations[..9].map(each => each.name).join(" ")
    == "run_1 hesitate_1 sink_1 turn_back_1 reach_1 pull_1 pop_free_1 hug_1 set_off_1"
  expect animations.filter(each => each.loops).map(each => each.name).join(" ")
    == "run_1 reach_1 hug_1 run_2 reach_2 hug_2"
}

test "a chosen clear color adds one field to the atlas" {
  atlas = describe(vegetable.grow_pair(7))
  usual = json_of(atlas)
  expect not usual.contains("clear_color")
  expect json_of(atlas, :chosen(0x00ff00))
    == usual.replace(`"animations"`, `"clear_color": "#00ff00",` + "\n" + `  "animations"`)
}

// Whether a line of pixels goes through the body of the companion with this name.
fn shows_body(line: [Color], pair: Pair, variety: Str) -> Bool {
  runner = [pair.stout, pair.slight].first_where(each => each.variety == variety)
    else panic("nobody has that name")
  var colors = Set<Color>()
  for y in 0..runner.body.height { colors.extend(colors_in_row(runner.body, y)) }
  line.any(color => colors.has(color))
}

test "cutting the sheet as the atlas says gives back the frames of the story, in reading order" {
  set_time_limit(120s)
  (seed, is_cutout) = each((7, false), (0, true))
  pair = vegetable.grow_pair(seed)
  garden = if is_cutout { none } else { backdrop.plant(seed) }
  picture = grid.draw(pair, garden)
  layout = load(pair)
  expect (picture.width, picture.height) == (24 * 128, 18 * 96)
  expect (layout.columns, layout.animations.size, layout.frame_milliseconds) == (24, 18, 60)
  acts = [Act(pair, :stout), Act(pair, :slight)]
  for index in 0..24 * 18 {
    expect layout.cut(picture, index / 24, index % 24)
      == shot.draw(acts[index / 216], index % 216, garden)
  }
}

// A whole sheet is slow to draw, so this keeps the number of runs down.
type EarlySeed = Int where 0 <= it < 32

test "the atlas says where the surface is, who sinks and what loops, as the sheet shows" (
  seed: EarlySeed,
) {
  set_time_limit(120s)
  pair = vegetable.grow_pair(seed)
  picture = grid.draw(pair, none)
  layout = load(pair)
  for strip in layout.animations {
    // Boots are outlined in ink, which comes down to the surface in every row and goes no lower.
    top = strip.row * layout.frame_height
    waterline = colors_in_row(picture, top + layout.surface_y)
    expect waterline.has(face.ink)
    for y in layout.surface_y + 1..layout.frame_height {
      expect not colors_in_row(picture, top + y).has(face.ink)
    }

    // The straggler is whoever waits for a hand in this act, with its body in the pool.
    waiting = (strip.row / 9 * 9 + 4) * layout.frame_height + layout.surface_y
    expect shows_body(colors_in_row(picture, waiting), pair, strip.straggler)
    expect not shows_body(colors_in_row(picture, waiting), pair, strip.rescuer)

    // A row can be played again just if it leads to a frame that's the same as its own first.
    next = layout.cut(picture, (strip.row + 1) % layout.animations.size, 0)
    expect strip.loops == (next == layout.cut(picture, strip.row, 0))
  }
}
