// Leaves, which stream behind a runner, bob with each step and wilt with dismay.
import math { tau }
import ./canvas { Canvas, Point, point }
import ./colors { Color, mix }
import ./pose { Stance }
import ./vegetable { Leaf, Vegetable }

const deep_green: Color = 0x1d4a3c
const pale_green: Color = 0xe6f59a

// Returns a point for each pixel of the leaf's length. Wind and wilting bend it, but never stretch
// it.
pub fn spine(runner: Vegetable, stance: Stance, leaf: Leaf, index: Int) -> List<Point> {
  Stance { cue, frame, feet, trunk } = stance
  is_stuck = feet.any(foot => foot is :sunk(_))

  // Quick steps would only blur the leaves, so they ripple once for each stride.
  gait = runner.gait()
  period = if is_stuck {
    24
  } else if gait.cadence.step > 3 {
    gait.cadence.step
  } else {
    gait.stride()
  }

  beat = tau * F64(frame % period) / F64(period) + F64(index) * 0.9

  // However hard the wind blows, it only lays the leaves flat.
  wind = ((cue.toss * 2 - cue.speed) / 2.2).tanh()
    * if runner.kind.build is :slight { 1.25 } else { 0.65 }
  flutter = if is_stuck { 0.1 } else { 0.22 + 0.2 * wind.abs() }
  wilt = cue.droop * 2.1 * if leaf.angle < 0 { -1.0 } else { 1.0 }
  var at = trunk.row(1) + point(leaf.angle * 2.5, 0), points = List<Point>()
  for step in 0..leaf.length {
    along = F64(step) / F64(leaf.length)
    angle = leaf.angle * (1 + 0.5 * along) * (1 - 0.3 * wind.abs())
      + wind * (0.7 + 0.6 * along)
      + wilt * along
      + flutter * along * (beat - 3 * along).sin()
    points.push(at)
    at = at + point(angle.sin(), -angle.cos())
  }

  points
}

// Draws a blade around the outer part of a spine, with a darker edge to part it from the others.
fn blade(edit layer: Canvas, points: [Point], width: F64, color: Color) {
  for (extra, shade) in [(0.8, mix(color, deep_green, 45)), (0.0, color)] {
    for index, at in points {
      along = (F64(index) + 0.6) / (F64(points.size) + 0.4)
      radius = width * (tau / 2 * along.pow(0.85)).sin() + extra
      layer.ellipse(at, radius, radius, shade)
    }
  }
}

fn stem(edit layer: Canvas, points: [Point], color: Color) {
  for at in points { layer.dot(at, color) }
}

// Returns the direction at right angles to the spine.
fn sideways(points: [Point], index: Int) -> Point {
  along = points[index] - points[index - 1]
  point(-along.y, along.x)
}

fn tendril(edit layer: Canvas, points: [Point], color: Color) {
  last = points.size - 4
  stem(edit layer, points[..=last], color)
  across = sideways(points, last)
  along = points[last] - points[last - 1]
  center = points[last] + across.scale(3.5)
  for step in 0..26 {
    angle = F64(step) * 0.27
    radius = 3.5 - F64(step) * 0.085
    layer.dot(center + (along.scale(angle.sin()) - across.scale(angle.cos())).scale(radius), color)
  }
}

fn frond(edit layer: Canvas, points: [Point], color: Color) {
  for index in 7..points.size - 1 by 4 {
    out = sideways(points, index).scale(4.2 - F64(index) * 0.1)
    ahead = (points[index] - points[index - 1]).scale(2)
    layer.line(points[index], points[index] + out + ahead, color)
    layer.line(points[index], points[index] - out + ahead, color)
  }

  stem(edit layer, points, mix(color, pale_green, 30))
}

pub fn draw(edit layer: Canvas, runner: Vegetable, stance: Stance) {
  size = if runner.kind.build is :stout { 1.0 } else { 0.8 }
  stalk = runner.inks.stalk
  for index, leaf in runner.leaves {
    points = spine(runner, stance, leaf, index)
    color = mix(runner.leaf_color, pale_green, index % 2 * 22)
    match runner.kind.foliage {
      :spears => blade(edit layer, points, 1.2 * size, color)
      :fronds => frond(edit layer, points, color)
      :vine if index == 1 => tendril(edit layer, points, mix(color, pale_green, 30))
      :blades | :sprig | :vine => {
        blade(edit layer, points[points.size * 2 / 5..], 3.4 * size, color)
        stem(edit layer, points[..points.size - 3], stalk)
      }
    }
  }
}
