// Lays the frames out on an even grid, with one scene in each row, and describes it for a game.
import json { Json }
import ./act { Act }
import ./backdrop { Garden }
import ./canvas { Canvas }
import ./catalog { Build }
import ./pose { frame_height, frame_width }
import ./shot
import ./story { Scene }
import ./vegetable { Pair }

pub const columns = story.scene_frames
pub const rows = 2 * story.act_frames / story.scene_frames
const frame_milliseconds = 60

type Row = Int where 0 <= it < rows
type Column = Int where 0 <= it < columns

fn row_of(sinker: Build, scene: Scene) -> Row { Int(sinker) * rows / 2 + Int(scene) }

// Returns the top left corner of a frame.
fn corner(row: Row, column: Column) -> (Int, Int) { (column * frame_width, row * frame_height) }

pub fn draw(pair: Pair, garden: Garden?) -> Canvas {
  var sheet = Canvas(columns * frame_width, rows * frame_height)
  for sinker in Build.all {
    act = Act(pair, sinker)
    for scene in Scene.all {
      for column in 0..columns {
        (left, top) = corner(row_of(sinker, scene), column)
        sheet.stamp(shot.draw(act, scene.start() + column, garden), left, top)
      }
    }
  }

  sheet
}

data Animation is Json { name: Text, row: Int, loops: Bool, straggler: Text, rescuer: Text }

data Atlas is Json {
  frame_width: Int,
  frame_height: Int,
  columns: Int,
  frame_milliseconds: Int,
  surface_y: Int,
  animations: List<Animation>,
}

// Returns the JSON that tells a game how to cut the sheet up and play it.
pub fn atlas(pair: Pair) -> Text {
  var animations = List<Animation>()
  for sinker in Build.all {
    for scene in Scene.all {
      animations.push(Animation {
        name: "{scene.name}_{Int(sinker) + 1}",
        row: row_of(sinker, scene),
        loops: scene.is_loop,
        straggler: pair.of(sinker).variety,
        rescuer: pair.of(sinker.other()).variety,
      })
    }
  }

  atlas = Atlas {
    frame_width,
    frame_height,
    columns,
    frame_milliseconds,
    surface_y: pose.surface,
    animations,
  }

  json.pretty(json.encode(atlas)) + "\n"
}
