// Follows each part of a vegetable right around the sheet, to see that none of them jumps. The
// solo moves are held to the same bounds, by the pub functions here.
import ./act { Act }
import ./canvas { Point }
import ./catalog { Build }
import ./foliage
import ./pose { Pose }
import ./story { Role, act_frames, scene_frames }
import ./vegetable { Vegetable }

// The longest stride takes this many frames, so they show every step of any gait.
const stride_frames = 12

fn leaf_tips(runner: Vegetable, posed: Pose) -> List<Point> {
  List.filled_by(runner.leaves.size, index => {
    leaf = runner.leaves[index]
    foliage.spine(runner, posed.stance, leaf, index)[leaf.length - 1]
  })
}

// Returns where the head, each joint and the tip of each leaf are.
pub fn landmarks(runner: Vegetable, posed: Pose) -> List<Point> {
  var points = leaf_tips(runner, posed)
  points.push(posed.stance.trunk.row(0))
  for limbs in [posed.arms, posed.legs] {
    for limb in limbs { points.extend([limb.root, limb.joint, limb.tip]) }
  }

  points
}

// Returns how far one landmark goes after a frame of the sheet. The last frame leads to the first.
fn travel(track: [List<Point>], landmark: Int, frame: Int) -> F64 {
  from = track[frame.floor_mod(track.size)][landmark]
  to = track[(frame + 1).floor_mod(track.size)][landmark]
  (to - from).length()
}

fn farthest_travel(track: [List<Point>], landmark: Int, first_frame: Int) -> F64 {
  var farthest = 0.0
  for frame in first_frame..first_frame + stride_frames {
    farthest = max(farthest, travel(track, landmark, frame))
  }

  farthest
}

// The track has the landmarks of each frame, for rows that come round to where they began.
pub fn expect_smooth_joins(track: [List<Point>]) {
  for last in scene_frames - 1..track.size by scene_frames {
    for landmark in 0..track[0].size {
      before = farthest_travel(track, landmark, last - stride_frames)
      after = farthest_travel(track, landmark, last + 1)
      across = travel(track, landmark, last)

      // The pop out of the pool falls on a join, and is up to 2 pixels brisker than any heave.
      expect across <= max(before, after) + 2

      // A busy row mustn't hide a jump into a calm one, though a knee may straighten as it calms.
      expect across <= min(before, after) + 4
    }
  }
}

// A loop's own join is the same step as its join with the next row, which shot.tests shows.
test "every part crosses from row to row as it moves on either side of the join" (
  seed: Int,
  build: Build,
) {
  pair = vegetable.grow_pair(seed)
  var track = List<List<Point>>()
  for sinker in Build.all {
    act = Act(pair, sinker)
    for frame in 0..act_frames {
      track.push(landmarks(pair.of(build), act.pose(act.role_of(build), frame)))
    }
  }

  expect_smooth_joins(track)
}

// Takes the pixels that a body goes in one frame.
pub fn expect_smooth_body(across: Int, down: Int) { expect across.abs() <= 3 and down.abs() <= 5 }

test "nobody jumps from one frame to the next" (seed: Int, sinker: Build, role: Role) {
  act = Act(vegetable.grow_pair(seed), sinker)
  for frame in 0..act_frames {
    before = act.pose(role, frame).stance.trunk
    after = act.pose(role, frame + 1).stance.trunk
    expect_smooth_body(after.x - before.x, after.top - before.top)
  }
}

// A running hand goes up to 6 pixels in a frame, and a change of gesture adds up to 3 more.
pub fn expect_smooth_hands(before: Pose, after: Pose) {
  for side, arm in before.arms { expect (after.arms[side].tip - arm.tip).length() <= 9 }
}

test "no hand jumps, even from one gesture to the next" (seed: Int, sinker: Build, role: Role) {
  act = Act(vegetable.grow_pair(seed), sinker)
  for frame in 0..act_frames {
    expect_smooth_hands(act.pose(role, frame), act.pose(role, frame + 1))
  }
}

// Feet stamp and leaves whip, so within a row they may go a long way in one frame.
pub fn expect_smooth_feet_and_leaves(runner: Vegetable, before: Pose, after: Pose) {
  for side, leg in before.legs {
    expect (after.legs[side].tip - leg.tip).length() <= F64(runner.leg)
  }

  tips = leaf_tips(runner, after)
  for index, tip in leaf_tips(runner, before) {
    expect (tips[index] - tip).length() <= 0.75 * F64(runner.leaves[index].length)
  }
}

test "in one frame, a foot goes no more than a leg's length, and a leaf less than its own" (
  seed: Int,
  sinker: Build,
  role: Role,
) {
  act = Act(vegetable.grow_pair(seed), sinker)
  runner = act.part(role).runner
  for frame in 0..act_frames {
    expect_smooth_feet_and_leaves(runner, act.pose(role, frame), act.pose(role, frame + 1))
  }
}
