// Turns a stage direction and the state of the feet into the position of every joint.
import math { tau }
import ./canvas { Point, pixel, point }
import ./direction { Cue, Gesture }
import ./gait { Cadence, Gait }
import ./pool { Foot }
import ./story { ActFrame, Side }
import ./vegetable { Vegetable }

pub const frame_width = 128
pub const frame_height = 96

// The row of a frame on which a standing foot's sole is drawn.
pub const surface = 85

// An arm or a leg, which is two bones of equal length.
pub data Limb { root: Point, joint: Point, tip: Point }

// Returns a limb that gets as near to the target as it can without stretching. If it hangs straight
// down, a positive `bend` puts the joint on the right.
fn limb(root: Point, target: Point, length: Int, bend: Int) -> Limb {
  along = (target - root).normalize() else point(0, 1)
  span = min((target - root).length(), F64(length))
  bulge = (F64(length * length) - span * span).sqrt() / 2 * F64(bend)
  joint = root + along.scale(span / 2) + point(along.y, -along.x).scale(bulge)
  Limb { root, joint, tip: root + along.scale(span) }
}

// Where a body is: its middle column and its top row. It leans by sliding whole rows sideways.
pub data Trunk { x: Int, top: Int, height: Int, lean: F64 }

// Returns where the middle of one of the body's rows is.
pub fn Trunk.row(self, row: Int) -> Point {
  point(F64(@x + pixel(@lean * F64(@height * 2 / 3 - row))), F64(@top + row))
}

// One character in one frame, before its limbs are placed.
pub data Stance { cue: Cue, frame: ActFrame, feet: [Foot; 2], trunk: Trunk }

pub data Pose { stance: Stance, legs: [Limb; 2], arms: [Limb; 2] }

// Returns the arm on the side that it faces.
pub fn Pose.leading_arm(self) -> Limb {
  @arms[if @stance.cue.facing > 0 { 1 } else { 0 }]
}

const highest_bounce = 3

// Returns how far the hips are above their standing height, in each frame of a step.
fn bounce(cadence: Cadence, frame: ActFrame) -> Int {
  heights: List<Int> = match cadence {
    :pound => [0, -2, -1, 0, 2, highest_bounce]
    :trot => [0, -1, 0, 2]
    :scamper => [-1, 0, 1]
    :patter => [0, 1]
  }

  heights[frame % cadence.step]
}

pub fn stand(
  runner: Vegetable,
  role: story.Role,
  cue: Cue,
  feet: [Foot; 2],
  frame: ActFrame,
) -> Stance {
  gait = runner.gait()
  has_stopped = role is :straggler and story.stop_frame <= frame < story.landing_frame(gait)
  rise = if has_stopped { story.altitude(gait, frame) } else { bounce(gait.cadence, frame) }
  sunk = (feet[0].depth() + feet[1].depth()) / (2 * pool.depth_per_pixel)
  hip = surface - vegetable.stance(runner.leg) - rise + sunk + pixel(cue.crouch)
  height = runner.body.height
  top = hip + vegetable.hip_inset - (height - 1)
  trunk = Trunk { x: frame_width / 2 + pixel(cue.x), top, height, lean: cue.lean }
  Stance { cue, frame, feet, trunk }
}

fn outward(side: Side) -> Int { 2 * side - 1 }

// Returns how far to the right of its hip a foot is. One that's down keeps its place on the pool as
// the body goes by, and one that's up kicks out behind and then reaches ahead.
fn sweep(runner: Vegetable, gait: Gait, phase: Int, speed: F64) -> F64 {
  contact = gait.cadence.contact
  ahead = speed * F64(contact - 1) / 2
  if phase < contact { return ahead - speed * F64(phase) }
  swung = F64(phase - contact + 1) / F64(gait.stride() - contact + 1)
  kick = F64(runner.leg) * 0.16 * speed
  ahead * (2 * swung - 1) - kick * (tau * swung).sin()
}

fn place_leg(runner: Vegetable, stance: Stance, side: Side) -> Limb {
  Stance { cue, frame, feet, trunk } = stance
  gait = runner.gait()
  apart = F64(outward(side) * (runner.body.width / 6))
  hip = trunk.row(runner.hip_row()) + point(apart, 0)
  phase = gait.phase(story.stride_frame(gait, side, frame))
  across = F64(trunk.x) + apart + sweep(runner, gait, phase, cue.speed)
  down = surface - feet[side].height() + feet[side].depth().ceil_div(pool.depth_per_pixel)
  limb(hip, point(across, F64(down)), runner.leg, cue.facing)
}

fn shoulder(runner: Vegetable, trunk: Trunk, sideways: Int) -> Point {
  row = runner.shoulder_row
  trunk.row(row) + point(F64(sideways * runner.half_width(row)), 0)
}

// Returns where a gesture would have one of the hands.
fn aim(
  gesture: Gesture,
  runner: Vegetable,
  stance: Stance,
  friend: Vegetable,
  other: Stance,
  side: Side,
) -> Point {
  Stance { cue, frame, trunk, .. } = stance
  gait = runner.gait()
  length = runner.kind.build.arm
  root = shoulder(runner, trunk, outward(side))
  out = F64(outward(side))
  is_leading = outward(side) == cue.facing
  swing = (tau * F64(gait.phase(story.stride_frame(gait, side, frame))) / F64(gait.stride())).cos()
  wave = (tau * F64((frame + 3 * side) % 12) / 12).sin()

  // Joined hands meet between the two shoulders.
  share = F64(length) / F64(length + friend.kind.build.arm)
  meeting = root.mix(shoulder(friend, other.trunk, -cue.facing), share)
  match (gesture, is_leading) {
    (:ponder, true) => trunk.row(runner.face_row + 10) + point(out * 4, 0)
    (:ponder | :dangle, _) => root + point(out * 6, F64(length) - 4)
    (:throw_up, _) | (:grope | :beckon, false) =>
      root + point(out * (6 + 1.5 * wave), 4 - F64(length))
    (:offer, true) => meeting + point(-out, -4)
    (:grope, true) => root.mix(meeting, 0.8 + 0.12 * wave) + point(0, -1)
    (:beckon, true) => root.mix(meeting, 0.9 + 0.1 * (tau * F64(frame % 12) / 12).cos())
    (:hold, true) => meeting
    (:offer | :hold, false) => root + point(out * 10, 2 * swing - 6)
    (:embrace, true) =>
      other.trunk.row(min(friend.face_row + 15, friend.hip_row())) + point(out * 7, 0)
    (:pump | :embrace, _) => root + point(out * (7.5 + 1.5 * swing), 1 - 4.5 * swing)
  }
}

fn place_arm(
  runner: Vegetable,
  stance: Stance,
  friend: Vegetable,
  other: Stance,
  side: Side,
) -> Limb {
  cue = stance.cue
  root = shoulder(runner, stance.trunk, outward(side))
  length = runner.kind.build.arm
  bend = if cue.gesture is :ponder | :dangle { outward(side) } else { -outward(side) }

  // The hand sets out from where it had got to, which may be short of what it was reaching for.
  from = limb(root, aim(cue.change.from, runner, stance, friend, other, side), length, bend).tip
  to = aim(cue.gesture, runner, stance, friend, other, side)
  limb(root, from.mix(to, cue.change.progress), length, bend)
}

pub fn pose(runner: Vegetable, stance: Stance, friend: Vegetable, other: Stance) -> Pose {
  Pose {
    stance,
    legs: [place_leg(runner, stance, 0), place_leg(runner, stance, 1)],
    arms: [
      place_arm(runner, stance, friend, other, 0),
      place_arm(runner, stance, friend, other, 1),
    ],
  }
}

// Returns how far apart the two have to stand, so that the rescuer's hand just reaches the
// straggler's as it floats, and so that they touch when they hug.
pub fn spacing(straggler: Vegetable, rescuer: Vegetable) -> direction.Spacing {
  arms = straggler.kind.build.arm + rescuer.kind.build.arm
  floating = straggler.shoulder_height() - straggler.load.floats_at / pool.depth_per_pixel
  upright_drop = rescuer.shoulder_height() + highest_bounce - floating

  // A tall rescuer has to jog with bent knees to get its hand down far enough, but not so bent
  // that its belly or its root touches the pool.
  lowest_hips = if rescuer.kind.has_root { 8 } else { 7 }
  crouch = min(max(upright_drop - arms * 4 / 5, 0), vegetable.stance(rescuer.leg) - lowest_hips)

  // By the end of the pull, a tall straggler is well above a short rescuer.
  rise = straggler.shoulder_height() - rescuer.shoulder_height() + 2 * highest_bounce
  drop = max(upright_drop - crouch, rise)
  shoulders = [straggler, rescuer].sum(runner => runner.half_width(runner.shoulder_row))
  direction.Spacing {
    reach: F64(shoulders + (arms * arms - drop * drop).isqrt() - 2),
    crouch: F64(crouch),
    hug: F64((straggler.body.width + rescuer.body.width) / 2 - 2),
  }
}
