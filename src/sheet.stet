// Lays the frames out on an even grid, with one scene in each row, and describes it for a game.
part proofs/sheet

import json { Json }
import ./act { Act }
import ./backdrop { Garden }
import ./canvas { Canvas, Color }
import ./catalog { Build }
import ./clear_color { ClearColor }
import ./pose { frame_height, frame_width }
import ./shot
import ./story { Scene }
import ./vegetable { Pair }

pub const columns = story.scene_frames
pub const rows = 2 * story.act_frames / story.scene_frames
pub const frame_milliseconds = 60

type Row = Int where 0 <= it < rows
type Column = Int where 0 <= it < columns

fn row_of(sinker: Build, scene: Scene) -> Row { Int(sinker) * rows / 2 + Int(scene) }

// Returns the top left corner of a frame.
fn corner(row: Row, column: Column) -> (Int, Int) { (column * frame_width, row * frame_height) }

// Whether a color is the one that the story has at this place in one of its frames. The stout one
// sinks in the first nine rows.
spec fn is_from_story(
  color: Color?,
  pair: Pair,
  garden: Garden?,
  row: Row,
  column: Column,
  x: Size,
  y: Size,
) -> Bool {
  opaque
  if Act.new(pair, if row < 9 { :stout } else { :slight }) returns act {
    if shot.draw(act, row % 9 * columns + column, garden) returns picture {
      color == picture.at(x, y)
    }
  }
}

// Whether this many cells hold their frames, in reading order, and the rest are clear.
spec fn is_filled(sheet: Canvas, pair: Pair, garden: Garden?, cells: Int) -> Bool {
  sheet.width == columns * frame_width
    and sheet.height == rows * frame_height
    and every x in 0..sheet.width, y in 0..sheet.height {
      row = y / frame_height
      column = x / frame_width
      if row * columns + column < cells {
        is_from_story(sheet.at(x, y), pair, garden, row, column, x % frame_width, y % frame_height)
      } else {
        sheet.at(x, y) is none
      }
    }
}

pub fn draw(pair: Pair, garden: Garden?) -> Canvas {
  claim is_filled(result, pair, garden, rows * columns)

  var sheet = Canvas(columns * frame_width, rows * frame_height)
  for acts_done, sinker in Build.all {
    act = Act(pair, sinker)
    for scenes_done, scene in Scene.all {
      invariant is_filled(sheet, pair, garden, acts_done * story.act_frames + scenes_done * columns)

      row = row_of(sinker, scene)
      for column in 0..columns {
        invariant is_filled(sheet, pair, garden, row * columns + column)

        (left, top) = corner(row, column)
        picture = shot.draw(act, scene.start() + column, garden)
        spec before = sheet
        sheet.stamp(picture, left, top)
        proof fills_next_cell(before, sheet, picture, pair, garden, row, column)
      }
    }
  }

  sheet
}

data Animation is Json { name: Text, row: Int, loops: Bool, straggler: Text, rescuer: Text }

data Atlas is Json {
  frame_width: Int,
  frame_height: Int,
  columns: Int,
  frame_milliseconds: Int,
  surface_y: Int,
  clear_color: Text?,
  animations: List<Animation>,
}

// Returns the JSON that tells a game how to cut the sheet up and play it.
pub fn atlas(pair: Pair, clear: ClearColor? = none) -> Text {
  var animations = List<Animation>()
  for sinker in Build.all {
    for scene in Scene.all {
      animations.push(Animation {
        name: "{scene.name}_{Int(sinker) + 1}",
        row: row_of(sinker, scene),
        loops: scene.is_loop,
        straggler: pair.of(sinker).variety,
        rescuer: pair.of(sinker.other()).variety,
      })
    }
  }

  atlas = Atlas {
    frame_width,
    frame_height,
    columns,
    frame_milliseconds,
    surface_y: pose.surface,
    clear_color: clear?.label(),
    animations,
  }

  json.pretty(json.encode(atlas)) + "\n"
}
