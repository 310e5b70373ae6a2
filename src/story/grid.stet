// Lays the story's frames out on an even grid, with one scene in each row.
part proofs/grid

import ../act { Act }
import ../backdrop { Garden }
import ../canvas { Canvas }
import ../catalog { Build }
import ../colors { Color }
import ../pose { frame_height, frame_width }
import ../sheet { columns }
import ../shot
import ../story { Scene }
import ../vegetable { Pair }

pub const rows = 2 * story.act_frames / story.scene_frames

type Row = Int where 0 <= it < rows
type Column = Int where 0 <= it < columns

pub fn row_of(sinker: Build, scene: Scene) -> Row { Int(sinker) * rows / 2 + Int(scene) }

// Returns the top left corner of a frame.
fn corner(row: Row, column: Column) -> (Int, Int) { (column * frame_width, row * frame_height) }

// Whether a color is the one that the story has at this place in one of its frames. The stout one
// sinks in the first nine rows.
spec fn is_from_story(
  color: Color?,
  pair: Pair,
  garden: Garden?,
  row: Row,
  column: Column,
  x: Size,
  y: Size,
) -> Bool {
  opaque
  if Act.new(pair, if row < 9 { :stout } else { :slight }) returns act {
    if shot.draw(act, row % 9 * columns + column, garden) returns picture {
      color == picture.at(x, y)
    }
  }
}

// Whether this many cells hold their frames, in reading order, and the rest are clear.
spec fn is_filled(whole: Canvas, pair: Pair, garden: Garden?, cells: Int) -> Bool {
  whole.width == columns * frame_width
    and whole.height == rows * frame_height
    and every x in 0..whole.width, y in 0..whole.height {
      row = y / frame_height
      column = x / frame_width
      if row * columns + column < cells {
        is_from_story(whole.at(x, y), pair, garden, row, column, x % frame_width, y % frame_height)
      } else {
        whole.at(x, y) is none
      }
    }
}

pub fn draw(pair: Pair, garden: Garden?) -> Canvas {
  claim is_filled(result, pair, garden, rows * columns)

  var whole = Canvas(columns * frame_width, rows * frame_height)
  for acts_done, sinker in Build.all {
    act = Act(pair, sinker)
    for scenes_done, scene in Scene.all {
      invariant is_filled(whole, pair, garden, acts_done * story.act_frames + scenes_done * columns)

      row = row_of(sinker, scene)
      for column in 0..columns {
        invariant is_filled(whole, pair, garden, row * columns + column)

        (left, top) = corner(row, column)
        picture = shot.draw(act, scene.start() + column, garden)
        spec before = whole
        whole.stamp(picture, left, top)
        proof fills_next_cell(before, whole, picture, pair, garden, row, column)
      }
    }
  }

  whole
}
