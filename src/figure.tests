import ./act { Act }
import ./catalog { Build }
import ./story { Frame, Role }

// Returns the colors along a row, from the first that's drawn to the last.
fn row_of(picture: Canvas, y: Int) -> List<canvas.Color> {
  List.filled_by(picture.width, x => picture.at(x, y)).filter_map(color => color)
}

test "every row of the body keeps its width, and its markings wherever the face isn't" (
  seed: Int,
  sinker: Build,
  role: Role,
  frame: Frame,
) {
  act = Act(vegetable.grow_pair(seed), sinker)
  runner = act.part(role).runner
  stance = act.pose(role, frame).stance
  var layer = Canvas(frame_width, frame_height + runner.body.height)
  draw_body(edit layer, runner, stance)
  expect layer.area() == runner.body.area()
  for row in 0..runner.body.height {
    drawn = row_of(layer, stance.trunk.top + row)
    grown = row_of(runner.body, row)
    expect drawn.size == grown.size
    if not (runner.face_row - 2 <= row < runner.face_row + vegetable.face_height) {
      expect drawn == grown
    }
  }
}

fn expect_inside_frames(seed: Int, sinker: Build, role: Role) {
  act = Act(vegetable.grow_pair(seed), sinker)
  for frame in 0..story.act_frames {
    drawn = draw(act.part(role).runner, act.pose(role, frame))
    for at in 0..frame_width {
      expect not (drawn.has(at, 0) or drawn.has(0, at) or drawn.has(frame_width - 1, at))
    }
  }
}

test "nobody touches the edge of a frame" (seed: Int, sinker: Build, role: Role) {
  set_time_limit(120s)
  expect_inside_frames(seed, sinker, role)
}

test "a pumpkin that has run on ahead has room for its arms" {
  expect_inside_frames(17, :slight, :rescuer)
}
