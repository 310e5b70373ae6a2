// The garden and the dish of cornstarch behind the runners. The camera goes 72 pixels in one loop
// of running, so each layer that moves has to repeat within its own share of that.
import random
import ./canvas { Canvas, point }
import ./colors { Color, mix, white }
import ./pose { frame_height, frame_width }
import ./vegetable { pick }

pub const starch: Color = 0xebe8e0
pub const starch_shade: Color = 0xd0cfd6
pub const starch_edge: Color = 0x9699b3

const hedge_top = 57
const rim_top = 73
const pool_top = 80

// The sky is too far away to move, so it's painted just once.
pub data Garden { sky: Canvas, hedge: Color, enamel: Color }
  where sky.width == frame_width and sky.height == frame_height

// Each has the top of the sky, the horizon, the hedge and the rim of the dish.
const weathers: [(Color, Color, Color, Color); 4] = [
  (0x6fb1dd, 0xb4dde2, 0x7fb3b0, 0x3f62a8),
  (0x8f9bd6, 0xf2c3ae, 0xb39cb8, 0x3f7f8c),
  (0x6cb8bd, 0xdde3b0, 0x8ab5a0, 0xc2554d),
  (0xc995b8, 0xf7cf9e, 0xc79c9f, 0x53569e),
]

pub fn plant(seed: Int) -> Garden {
  var rng = random.stream(seed, 1), sky = Canvas(frame_width, frame_height)
  (zenith, horizon, hedge, enamel) = pick(edit rng, weathers)
  for y in 0..rim_top {
    for x in 0..frame_width {
      band = min((y + (x + y) % 2 * 2) / 12, 5)
      sky.set(x, y, mix(zenith, horizon, band * 20))
    }
  }

  for across in [rng.between(18, 40), rng.between(84, 108)] {
    cloud(edit sky, across, rng.between(13, 30), mix(mix(zenith, horizon, 60), white, 45))
  }

  Garden { sky, hedge, enamel }
}

fn cloud(edit sky: Canvas, x: Int, y: Int, color: Color) {
  var puffs = Canvas(31, 11)
  for (across, radius) in [(5.0, 4.4), (13.0, 8.4), (21.0, 5.6), (27.0, 3.2)] {
    puffs.ellipse(point(across, 9), radius, radius, color)
  }

  sky.stamp(puffs, x - 15, y - 10)
}

// The ripples on the pool, each with its place, its row and its length.
const ripples: [(Int, Int, Int); 8] = [
  (3, 82, 7),
  (41, 83, 9),
  (22, 85, 5),
  (58, 87, 8),
  (9, 89, 11),
  (36, 91, 6),
  (62, 93, 5),
  (20, 94, 4),
]

// Returns the scenery when the camera has gone this far to the right.
pub fn Garden.view(self, camera: Int) -> Canvas {
  claim result.width == frame_width and result.height == frame_height

  var picture = copy @sky
  for x in 0..frame_width {
    // A row of cabbages, and a fence behind them.
    far = (x + camera.floor_div(3)).floor_mod(24)
    if far % 8 < 5 {
      picket_top = hedge_top + (far % 8 - 2).abs()
      picture.box(x, picket_top, 1, rim_top - picket_top, mix(@hedge, white, 28))
    } else {
      picture.box(x, hedge_top + 5, 1, 2, mix(@hedge, white, 12))
    }

    bulge = (49 - (far % 12 - 6).pow(2)).isqrt() + if far < 12 { 2 } else { 0 }
    picture.box(x, rim_top - bulge, 1, bulge, @hedge)

    // The far side of the dish, which has a row of painted dots.
    near = (x + (camera * 2).floor_div(3)).floor_mod(12)
    picture.box(x, rim_top, 1, 2, @enamel)
    picture.box(x, rim_top + 2, 1, 4, mix(@enamel, white, 62))
    if near < 2 { picture.box(x, rim_top + 3, 1, 2, mix(@enamel, white, 20)) }

    picture.set(x, pool_top - 1, starch_shade)
    picture.box(x, pool_top, 1, frame_height - pool_top, starch)
    for (start, y, length) in ripples {
      if (x + camera - start).floor_mod(72) < length {
        picture.set(x, y, mix(starch, starch_shade, 70))
        picture.set(x, y + 1, mix(starch, white, 60))
      }
    }
  }

  picture
}
