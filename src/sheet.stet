// What the two kinds of sheet have in common. The folders story/ and solo/ each have a grid, which
// draws the picture, and an atlas, which says what a game needs to know of that kind alone.
import format { Flat }
import json { Json }
import ./clear_color { ClearColor }
import ./pose { frame_height, frame_width }
import ./story

pub const columns = story.scene_frames
const frame_milliseconds = 60

// A sheet's JSON file. The atlas's own fields come straight after the others, in the same object.
data Description<Atlas> {
  frame_width: Int,
  frame_height: Int,
  columns: Int,
  frame_milliseconds: Int,
  surface_y: Int,
  clear_color: Text?,
  atlas: Flat<Atlas>,
}

Description<Atlas: Json> is Json

// Returns the JSON that tells a game how to cut a sheet up and play it.
pub fn write_json<Atlas: Json>(take atlas: Atlas, clear: ClearColor? = none) -> Text {
  description = Description {
    frame_width,
    frame_height,
    columns,
    frame_milliseconds,
    surface_y: pose.surface,
    clear_color: clear?.label(),
    atlas: Flat(atlas),
  }

  json.pretty(json.encode(description)) + "\n"
}
