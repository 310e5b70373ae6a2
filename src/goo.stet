// What the cornstarch does around the runners: it cracks under a blow, puckers around whoever is
// sinking, and clings to them in long white strings.
import math { pi }
import ./act { Act }
import ./backdrop { starch, starch_edge, starch_shade }
import ./canvas { Canvas, Point, pixel, point }
import ./colors { white }
import ./direction { ease }
import ./pose { Pose, frame_height, frame_width, surface }
import ./story { ActFrame, Role }
import ./vegetable { Vegetable }

// The strings snap one at a time from this frame, and have gone before the hug's loop begins.
const first_snap = 160
const recoil_frames = 4

fn on_surface(x: F64) -> Point { point(x, F64(surface)) }

// Draws a runner's shadow, and the hard patch under each foot that's being held up.
pub fn draw_footing(edit picture: Canvas, runner: Vegetable, posed: Pose) {
  stance = posed.stance
  width = F64(runner.body.width)
  picture.ellipse(on_surface(F64(stance.trunk.x)) + point(0, 1), width * 0.45, 1.6, starch_shade)
  gait = runner.gait()
  for side, foot in stance.feet {
    if foot is not :firm(_) { continue }
    age = F64(gait.phase(story.stride_frame(gait, side, stance.frame)))
    heel = on_surface(posed.legs[side].tip.x)
    spread = width * 0.2
    picture.line(heel + point(-spread, 1), heel + point(spread, 1), starch_edge)
    if age >= 2 { continue }

    // A harder blow sends its cracks further.
    for ray in [point(-1, 0.1), point(-0.6, 0.5), point(0.6, 0.5), point(1, 0.1)] {
      start = heel + point(0, 1) + ray.scale(spread + 2 + 2 * age)
      picture.line(start, start + ray.scale(spread * (0.7 - 0.4 * age)), starch_edge)
    }
  }
}

// Draws the lip of cornstarch in front of whatever part of a figure goes through the surface.
pub fn draw_lip(edit picture: Canvas, figure: Canvas, posed: Pose) {
  if not posed.stance.feet.any(foot => foot is :sunk(_)) { return }
  wet = List.filled_by(frame_width, x => x).filter(x => figure.has(x, surface))
  left = wet.first() else return
  right = wet[wet.size - 1]

  // A slow ring spreads out from it.
  middle = F64(left + right) / 2
  growth = F64(posed.stance.frame % 12)
  for step in 0..=60 {
    angle = pi * F64(step) / 60
    if growth > 8 and step % 6 < 3 { continue }
    across = (F64(right - left) / 2 + 5 + growth * 0.6) * angle.cos()
    picture.dot(
      on_surface(middle + across) + point(0, (4 + growth / 4) * angle.sin()),
      starch_shade,
    )
  }

  // The lip climbs a little way up each side of whatever it's around.
  for x in wet {
    picture.box(x - 1, surface + 1, 3, 1, white)
    picture.box(x - 1, surface + 2, 3, 1, starch_edge)
    for side in [-1, 1] {
      if figure.has(x + side, surface) { continue }
      picture.set(x + side, surface - 1, white)
      picture.line(on_surface(F64(x + side)), on_surface(F64(x + 2 * side)), white)
      picture.line(
        on_surface(F64(x + 3 * side)),
        on_surface(F64(x + 2 * side)) + point(0, 1),
        starch_edge,
      )
    }
  }
}

// Returns where the strings cling to the straggler.
fn anchors(runner: Vegetable, posed: Pose) -> List<Point> {
  row = (runner.shoulder_row + runner.hip_row()) / 2 + 1
  flank = point(F64(runner.half_width(row)), 0)
  belly = posed.stance.trunk.row(row)
  [belly - flank, posed.legs[0].tip, belly + flank, posed.legs[1].tip]
}

// A string is thick at its ends and thin in the middle. `gap` is how much of it has snapped away.
fn draw_string(edit layer: Canvas, base: Point, top: Point, sag: F64, gap: F64) {
  length = (top - base).length()
  steps = 2 * pixel(length) + 2
  for step in 0..=steps {
    along = F64(step) / F64(steps)
    if (along - 0.55).abs() * 1.8 < gap { continue }
    at = base.mix(top, along) + point(0, (sag + gap * 9) * 4 * along * (1 - along))
    radius = 0.4 + 2.2 * (1 - along).powi(8) + 1.3 * along.powi(8)
    layer.ellipse(at, radius, radius, white)
  }
}

// Returns the strings between the straggler and the place where it sank.
pub fn strings(act: Act, frame: ActFrame) -> Canvas {
  hole = act.pose(:straggler, story.grip_frame).stance.trunk.x
    + act.camera(story.grip_frame)
    - act.camera(frame)
  strings_from(hole, act.straggler.runner, act.pose(:straggler, frame))
}

// `hole` is the column of this frame in which it sank.
pub fn strings_from(hole: Int, runner: Vegetable, posed: Pose) -> Canvas {
  frame = posed.stance.frame
  var layer = Canvas(frame_width, frame_height)
  if not (story.grip_frame <= frame < story.Scene.hug.start()) { return layer }
  flown = F64(max(frame - story.pop_frame, 0))

  // The strings draw together as they stretch. That also keeps them in the frame, since the camera
  // leaves the hole close to its side.
  gather = ease([(story.pop_frame, 1), (first_snap, 0.4)], F64(frame))
  apart = (F64(runner.body.width) * 0.16 + 3) * gather
  for index, anchor in anchors(runner, posed) {
    if anchor.y > F64(surface) { continue }
    base = on_surface(F64(hole) + (F64(index) - 1.5) * apart)

    // The rearmost string rides highest, and is the first to go.
    order = if posed.stance.cue.facing > 0 { index } else { 3 - index }
    snapped = max(frame - first_snap - order, 0)
    draw_string(
      edit layer,
      base,
      anchor,
      flown * (0.14 * F64(order) - 0.16),
      F64(snapped) / F64(recoil_frames),
    )
  }

  layer.box(0, surface + 1, frame_width, frame_height, none)
  var edged = layer.outlined(starch_edge)

  // The strings have no edge where they join the pool.
  edged.box(0, surface + 1, frame_width, 1, none)
  edged
}
