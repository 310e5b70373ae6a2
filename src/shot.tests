import ./pixels { expect_clear_edges }
import ./story { Scene }
import ./vegetable

// The frame after a row's last is the first of the next row. If that's also the row's own first
// frame, then going round the loop is the same step as going on with the story.
test "every loop comes back to its first frame, pixel for pixel" (seed: Int, sinker: Build) {
  act = Act(vegetable.grow_pair(seed), sinker)
  garden = backdrop.plant(seed)
  for scene in Scene.all.filter(scene => scene.is_loop) {
    expect draw(act, scene.start() + story.scene_frames, garden) == draw(act, scene.start(), garden)
  }
}

test "each act runs straight into the other, so the whole sheet is a loop" (
  seed: Int,
  sinker: Build,
) {
  pair = vegetable.grow_pair(seed)
  garden = backdrop.plant(seed)
  expect draw(Act(pair, sinker), story.act_frames, garden)
    == draw(Act(pair, sinker.other()), 0, garden)
}

// Whether a pixel of the frame is on a vegetable's body, which has its face and its markings.
fn is_on_body(runner: vegetable.Vegetable, trunk: pose.Trunk, x: Int, y: Int) -> Bool {
  row = y - trunk.top
  runner.body.has(x - canvas.pixel(trunk.row(row).x) + runner.body.width / 2, row)
}

test "a potato's elbow stays out of a chilli's face as they come together" {
  act = Act(vegetable.grow_pair(2206), :stout)
  chilli = act.rescuer.runner
  posed = act.pose(:rescuer, 163)
  alone = figure.draw(chilli, posed)
  picture = draw(act, 163, none)
  for y in 0..frame_height {
    for x in 0..frame_width {
      if is_on_body(chilli, posed.stance.trunk, x, y) { expect picture.at(x, y) == alone.at(x, y) }
    }
  }
}

// The lip of the pool, around whoever is sinking, climbs up to this row.
const lip_top = pose.surface - 1

test "a frame shows each figure as it was drawn, but for its friend, a flourish or the lip" (
  seed: Int,
  sinker: Build,
) {
  set_time_limit(120s)
  pair = vegetable.grow_pair(seed)
  act = Act(pair, sinker)
  garden = backdrop.plant(seed)
  for frame in 0..story.act_frames {
    picture = draw(act, frame, garden)
    flourishes = flourish.draw(act, frame)
    [stout, slight] = Build.all.map(build => {
      role = act.role_of(build)
      figure.draw(act.part(role).runner, act.pose(role, frame))
    }) else panic("there are two builds")

    is_reaching = act.pose(act.role_of(:stout), frame).stance.cue.gesture is :offer | :grope | :hold
    trunk = act.pose(act.role_of(:slight), frame).stance.trunk
    has_lip = act.straggler.steps.any(steps => steps[frame] is :sunk(_))
    for y in 0..if has_lip { lip_top } else { frame_height } {
      for x in 0..frame_width {
        front = slight.at(x, y) else stout.at(x, y) else continue
        if flourishes.has(x, y) { continue }

        // The stout one may reach in front of its friend's leaves and limbs, but never its body.
        may_reach_here = is_reaching and not is_on_body(pair.slight, trunk, x, y)
        if may_reach_here and picture.at(x, y) == stout.at(x, y) { continue }
        expect picture.at(x, y) == front
      }
    }
  }
}

// The butterfly comes and goes over the top. Everything else has to keep off all four edges.
fn expect_inside_frames(seed: Int, sinker: Build) {
  act = Act(vegetable.grow_pair(seed), sinker)
  for frame in 0..story.act_frames {
    var sky = Canvas(frame_width, 1)
    flourish.butterfly(edit sky, act.heading, frame)
    expect_clear_edges(draw(act, frame, none), sky)
  }
}

test "nothing but the butterfly touches the edge of a cutout frame" (seed: Int, sinker: Build) {
  set_time_limit(120s)
  expect_inside_frames(seed, sinker)
}

test "a pumpkin's strings stay in the frame as the camera follows its flight" {
  expect_inside_frames(0, each(Build.all))
}
