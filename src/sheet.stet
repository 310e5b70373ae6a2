// What the two kinds of sheet have in common. The folders story/ and solo/ each have a grid, which
// draws the picture, and an atlas, which says what a game needs to know of that kind alone.
import format { Flat }
import json { Json }
import ./canvas { Canvas }
import ./clear_color { ClearColor }
import ./pose { frame_height, frame_width }
import ./ppm
import ./story

pub const columns = story.scene_frames
const frame_milliseconds = 60

// A sheet's JSON file. The atlas's own fields come straight after the others, in the same object.
data Description<Atlas> {
  frame_width: Int,
  frame_height: Int,
  columns: Int,
  frame_milliseconds: Int,
  surface_y: Int,
  clear_color: Text?,
  atlas: Flat<Atlas>,
}

Description<Atlas: Json> is Json

// The contents of a sheet's two files. Only `new` makes one, so they have the same clear color.
pub type Sheet { pub readonly ppm: List<u8>, pub readonly json: Text }

pub fn Sheet.new<Atlas: Json>(picture: Canvas, take atlas: Atlas, clear: ClearColor) -> Sheet {
  description = Description {
    frame_width,
    frame_height,
    columns,
    frame_milliseconds,
    surface_y: pose.surface,
    clear_color: clear.label(),
    atlas: Flat(atlas),
  }

  Sheet { ppm: ppm.encode(picture, clear), json: json.pretty(json.encode(description)) + "\n" }
}
