// Draws one posed vegetable.
import ./canvas { Canvas, Point, pixel, point, sprite }
import ./colors { mix, white }
import ./face { ink }
import ./foliage
import ./pose { Limb, Pose, Stance, frame_height, frame_width, surface }
import ./vegetable { Vegetable }
import ./catalog
import ./pool

// A boot points to the right, and its ankle is over its middle column.
table boot(build: catalog.Build) -> Str {
  :stout  => "..#####.. ..#+oo#.. ..#+oo##. ..#ooooo# ..#######"
  :slight => "..###.. ..#o##. ..#+oo# ..#####"
}

table hand(build: catalog.Build) -> Str {
  :stout  => ".###. #+oo# #ooo# #ooo# .###."
  :slight => ".##. #+o# #oo# .##."
}

fn draw_limb(edit layer: Canvas, runner: Vegetable, limb: Limb) {
  thickness = if runner.kind.build is :stout { 2 } else { 1 }
  layer.line(limb.root, limb.joint, ink, thickness)
  layer.line(limb.joint, limb.tip, ink, thickness)
}

fn draw_boot(edit layer: Canvas, runner: Vegetable, sole: Point, facing: Int) {
  inks = [ink, runner.boot_color, mix(runner.boot_color, white, 45)]
  shoe = sprite(boot(runner.kind.build), inks).facing(facing)
  layer.stamp(shoe, pixel(sole.x) - shoe.width / 2, pixel(sole.y) + 1 - shoe.height)
}

pub fn draw_arm(edit layer: Canvas, runner: Vegetable, arm: Limb) {
  skin = runner.inks.skin
  fist = sprite(hand(runner.kind.build), [ink, skin, mix(skin, white, 45)])
  draw_limb(edit layer, runner, arm)
  layer.stamp(fist, pixel(arm.tip.x) - 2, pixel(arm.tip.y) - 2)
}

// The thread of root under a beet or a radish trails behind like a tail.
fn draw_root(edit layer: Canvas, runner: Vegetable, stance: Stance) {
  base = stance.trunk.row(runner.body.height)
  layer.line(base, base + point(-stance.cue.speed * 0.7, 2), mix(runner.inks.skin, ink, 20))
}

fn draw_body(edit layer: Canvas, runner: Vegetable, stance: Stance) {
  features = face.draw(runner, stance.cue.mood, stance.cue.facing)
  for row in 0..runner.body.height {
    start = stance.trunk.row(row) - point(F64(runner.body.width / 2), 0)
    for column in 0..runner.body.width {
      color = features.at(column, row) else runner.body.at(column, row) else continue
      layer.dot(start + point(F64(column), 0), color)
    }
  }
}

// Returns the body and its outline alone, with no leaves or limbs.
pub fn draw_bare(runner: Vegetable, stance: Stance) -> Canvas {
  var layer = Canvas(frame_width, frame_height)
  draw_body(edit layer, runner, stance)
  layer.outlined(ink)
}

// Returns a picture the size of a frame, which is clear apart from what shows of this vegetable.
pub fn draw(runner: Vegetable, posed: Pose) -> Canvas {
  var layer = draw_on(runner, posed, frame_height)
  layer.box(0, surface + 1, frame_width, frame_height, none)
  layer
}

// Returns a taller picture, which also has the part that's under the surface.
pub fn draw_whole(runner: Vegetable, posed: Pose) -> Canvas {
  draw_on(runner, posed, frame_height + runner.load.floats_at / pool.depth_per_pixel)
}

fn draw_on(runner: Vegetable, posed: Pose, height: Size) -> Canvas {
  var plant = Canvas(frame_width, height), layer = Canvas(frame_width, height)
  foliage.draw(edit plant, runner, posed.stance)
  if runner.kind.has_root { draw_root(edit plant, runner, posed.stance) }
  draw_body(edit plant, runner, posed.stance)
  for leg in posed.legs {
    draw_limb(edit layer, runner, Limb { ..leg, tip: leg.tip - point(0, 2) })
  }

  layer.stamp(plant.outlined(ink), 0, 0)

  // A high knee brings the boot up in front of the belly, so the jogging always shows.
  for leg in posed.legs {
    draw_boot(edit layer, runner, leg.tip, posed.stance.cue.facing)
  }

  for arm in posed.arms { draw_arm(edit layer, runner, arm) }
  layer
}
