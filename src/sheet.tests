import ./face
import ./pixels { colors_in_row, crop }

test "the atlas names every row once, in order" {
  animations = json.decode<Atlas>(atlas(vegetable.grow_pair(7))).animations
  expect animations.map(each => each.row) == List.filled_by(rows, row => row)
  expect animations[..9].map(each => each.name).join(" ")
    == "run_1 hesitate_1 sink_1 turn_back_1 reach_1 pull_1 pop_free_1 hug_1 set_off_1"
  expect animations.filter(each => each.loops).map(each => each.name).join(" ")
    == "run_1 reach_1 hug_1 run_2 reach_2 hug_2"
}

test "a chosen clear color adds one field to the atlas" {
  pair = vegetable.grow_pair(7)
  expect not atlas(pair).contains("clear_color")
  expect atlas(pair, ClearColor { rgb: 0x00ff00 })
    == atlas(pair).replace(`"animations"`, `"clear_color": "#00ff00",` + "\n" + `  "animations"`)
}

// sheet.json as a game would declare it, so that a change to one of its keys is noticed.
data Clip is Json { name: Text, row: Int, loops: Bool, straggler: Text, rescuer: Text }

data Layout is Json {
  frame_width: Size,
  frame_height: Size,
  columns: Int,
  frame_milliseconds: Int,
  surface_y: Int,
  animations: List<Clip>,
}

fn Layout.cut(self, sheet: Canvas, row: Int, column: Int) -> Canvas {
  crop(sheet, column * @frame_width, row * @frame_height, @frame_width, @frame_height)
}

// Whether a line of pixels goes through the body of the companion with this name.
fn shows_body(line: [Color], pair: Pair, variety: Str) -> Bool {
  runner = [pair.stout, pair.slight].first_where(each => each.variety == variety)
    else panic("nobody has that name")
  var colors = Set<Color>()
  for y in 0..runner.body.height { colors.extend(colors_in_row(runner.body, y)) }
  line.any(color => colors.has(color))
}

test "cutting the sheet as the atlas says gives back the frames of the story, in reading order" {
  set_time_limit(120s)
  (seed, is_cutout) = each((7, false), (0, true))
  pair = vegetable.grow_pair(seed)
  garden = if is_cutout { none } else { backdrop.plant(seed) }
  sheet = draw(pair, garden)
  layout = json.decode<Layout>(atlas(pair))
  expect (sheet.width, sheet.height) == (24 * 128, 18 * 96)
  expect (layout.columns, layout.animations.size, layout.frame_milliseconds) == (24, 18, 60)
  acts = [Act(pair, :stout), Act(pair, :slight)]
  for index in 0..24 * 18 {
    expect layout.cut(sheet, index / 24, index % 24)
      == shot.draw(acts[index / 216], index % 216, garden)
  }
}

// A whole sheet is slow to draw, so this keeps the number of runs down.
type EarlySeed = Int where 0 <= it < 32

test "the atlas says where the surface is, who sinks and what loops, as the sheet shows" (
  seed: EarlySeed,
) {
  set_time_limit(120s)
  pair = vegetable.grow_pair(seed)
  sheet = draw(pair, none)
  layout = json.decode<Layout>(atlas(pair))
  for clip in layout.animations {
    // Boots are outlined in ink, which comes down to the surface in every row and goes no lower.
    top = clip.row * layout.frame_height
    waterline = colors_in_row(sheet, top + layout.surface_y)
    expect waterline.has(face.ink)
    for y in layout.surface_y + 1..layout.frame_height {
      expect not colors_in_row(sheet, top + y).has(face.ink)
    }

    // The straggler is whoever waits for a hand in this act, with its body in the pool.
    waiting = (clip.row / 9 * 9 + 4) * layout.frame_height + layout.surface_y
    expect shows_body(colors_in_row(sheet, waiting), pair, clip.straggler)
    expect not shows_body(colors_in_row(sheet, waiting), pair, clip.rescuer)

    // A row can be played again just if it leads to a frame that's the same as its own first.
    next = layout.cut(sheet, (clip.row + 1) % layout.animations.size, 0)
    expect clip.loops == (next == layout.cut(sheet, clip.row, 0))
  }
}
