import ./act { Act }
import ./catalog { Build }
import ./pixels { colors_in_row, expect_clear_edges }
import ./story { ActFrame, Role }

test "every row of the body keeps its width, and its markings wherever the face isn't" (
  seed: Int,
  sinker: Build,
  role: Role,
  frame: ActFrame,
) {
  act = Act(vegetable.grow_pair(seed), sinker)
  runner = act.part(role).runner
  stance = act.pose(role, frame).stance
  var layer = Canvas(frame_width, frame_height + runner.body.height)
  draw_body(edit layer, runner, stance)
  expect layer.area() == runner.body.area()
  for row in 0..runner.body.height {
    drawn = colors_in_row(layer, stance.trunk.top + row)
    grown = colors_in_row(runner.body, row)
    expect drawn.size == grown.size
    if not (runner.face_row - 2 <= row < runner.face_row + vegetable.face_height) {
      expect drawn == grown
    }
  }
}

// Returns the only things that may come between the viewer and a body's face or markings.
fn arms_and_boots(runner: Vegetable, posed: Pose) -> Canvas {
  var layer = Canvas(frame_width, frame_height)
  for leg in posed.legs {
    draw_boot(edit layer, runner, leg.tip, posed.stance.cue.facing)
  }

  for arm in posed.arms { draw_arm(edit layer, runner, arm) }
  layer
}

test "the finished figure shows every marking that its face, arms and boots don't cover" (
  seed: Int,
  sinker: Build,
  role: Role,
) {
  set_time_limit(120s)
  act = Act(vegetable.grow_pair(seed), sinker)
  runner = act.part(role).runner
  for frame in 0..story.act_frames {
    posed = act.pose(role, frame)
    Stance { cue, trunk, .. } = posed.stance
    drawn = draw(runner, posed)
    cover = arms_and_boots(runner, posed)
    features = face.draw(runner, cue.mood, cue.facing)
    var dry = 0, showing = 0
    for row in 0..runner.body.height {
      y = trunk.top + row
      if y > surface { break }

      // Leaning never tears one row away from the next.
      expect (trunk.row(row).x - trunk.row(row + 1).x).abs() <= 1
      for column in 0..runner.body.width {
        grown = runner.body.at(column, row) else continue
        x = pixel(trunk.row(row).x) - runner.body.width / 2 + column
        dry += 1
        if drawn.at(x, y) == grown { showing += 1 }
        if not cover.has(x, y) {
          expect drawn.at(x, y) == (features.at(column, row) else grown)
        }
      }
    }

    // Nor can a face or an arm grow to cover it all.
    expect showing * 100 >= dry * 60
  }
}

test "a struck foot's boot stands on the surface, and nothing in the air touches it" (
  seed: Int,
  sinker: Build,
  role: Role,
) {
  set_time_limit(120s)
  act = Act(vegetable.grow_pair(seed), sinker)
  part = act.part(role)
  for frame in 0..story.act_frames {
    posed = act.pose(role, frame)
    drawn = draw_whole(part.runner, posed)
    for side, steps in part.steps {
      if steps[frame] is :firm(_) {
        expect drawn.at(pixel(posed.legs[side].tip.x), surface) == ink
      }
    }

    feet = [part.steps[0][frame], part.steps[1][frame]]
    expect colors_in_row(drawn, surface).is_empty() == feet.all(foot => foot is :aloft(_))
    expect colors_in_row(drawn, surface + 1).is_empty() == feet.all(foot => foot is not :sunk(_))
  }
}

// This draws only the frame in which it's lowest, so it can try many more seeds than the test
// above.
test "no part of a rescuer goes under the surface, however low it bends" (seed: Int) {
  pair = vegetable.grow_pair(seed)
  for sinker in Build.all {
    act = Act(pair, sinker)
    poses = List.filled_by(story.act_frames, frame => act.pose(:rescuer, frame))
    lowest = poses.max_by(posed => posed.stance.trunk.top) else panic("an act has frames")
    expect colors_in_row(draw_whole(act.rescuer.runner, lowest), surface + 1).is_empty()
  }
}

test "a straggler floats with its whole face clear of the pool" (seed: Int, sinker: Build) {
  act = Act(vegetable.grow_pair(seed), sinker)
  for frame in 0..story.act_frames {
    stance = act.pose(:straggler, frame).stance
    features = face.draw(act.straggler.runner, stance.cue.mood, stance.cue.facing)
    for row in 0..features.height {
      if stance.trunk.top + row > surface { expect colors_in_row(features, row).is_empty() }
    }
  }
}

fn expect_inside_frames(seed: Int, sinker: Build, role: Role) {
  act = Act(vegetable.grow_pair(seed), sinker)
  for frame in 0..story.act_frames {
    expect_clear_edges(draw(act.part(role).runner, act.pose(role, frame)))
  }
}

test "nobody touches the edge of a frame" (seed: Int, sinker: Build, role: Role) {
  set_time_limit(120s)
  expect_inside_frames(seed, sinker, role)
}

test "a pumpkin that has run on ahead has room for its arms" {
  expect_inside_frames(17, :slight, :rescuer)
}

test "a carrot that crouches to reach a pea shoot keeps its root out of the pool" {
  act = Act(vegetable.grow_pair(10), :slight)
  for frame in story.Scene.reach.start()..story.Scene.pull.start() {
    drawn = draw_whole(act.rescuer.runner, act.pose(:rescuer, frame))
    expect colors_in_row(drawn, surface + 1).is_empty()
  }
}
