// Paints a vegetable's body. That's done once, and every frame shows the same pixels.
import random { Rng }
import ./canvas { Canvas, pixel }
import ./colors { Color, mix }
import ./catalog { Inks, Kind, Marking, Shape }

const shadow: Color = 0x4a2450
const sunlight: Color = 0xfff8d8

// The body's width is odd, so that it has a middle column.
pub fn paint(edit rng: Rng, kind: Kind, inks: Inks) -> Canvas {
  variation = if kind.build is :stout { 1 } else { 0 }
  shape = Shape {
    ..kind.shape,
    width: kind.shape.width + 2 * rng.between(-variation, 1),
    height: kind.shape.height + rng.between(-variation, 2),
  }

  grain = rng.float()
  var body = Canvas(shape.width, shape.height)
  for y, half in half_widths(shape) {
    down = (F64(y) + 0.5) / F64(shape.height)
    for x in -half..=half {
      across = F64(x) / (F64(half) + 0.5)
      is_marked = has_mark(kind.marking, across, down, x, y, grain)
        or is_freckled(edit rng, kind, across, down)
      color = if is_marked { inks.marks } else { inks.skin }
      body.set(shape.width / 2 + x, y, shaded(color, 2 * F64(x) / F64(shape.width), across, down))
    }
  }

  body
}

// Returns how many pixels each row has on either side of the middle column.
fn half_widths(shape: Shape) -> List<Int> {
  profile = List.filled_by(shape.height, y => {
    along = 2 * (F64(y) + 0.5) / F64(shape.height) - 1
    (1 - along.abs().pow(shape.boxiness)).pow(1 / shape.boxiness) * (1 + shape.taper * along)
  })

  widest = profile.max() else panic("a body has no rows")
  profile.map(width => pixel(width / widest * (F64(shape.width / 2) + 0.2)))
}

// `across` runs from -1 to 1 along the row, so marks that follow it curve with the body. `down`
// runs from 0 to 1, and `grain` shifts the pattern from one seed to the next.
fn has_mark(marking: Marking, across: F64, down: F64, x: Int, y: Int, grain: F64) -> Bool {
  ragged = (F64(x) * 1.3 + grain * 6).sin() * 0.035
  match marking {
    :rings => {
      ring = F64(y) + across * across * 3 + grain * 4
      ring.floor_mod(4) < 1 and (down > 0.7 or down < 0.16 or across.abs() > 0.68)
    }
    :capped => down + across * across * 0.06 < 0.24 + grain * 0.06 + ragged
    :tipped => down > 0.76 + grain * 0.06 + ragged
    :stripes => {
      is_on_line = [0.26 + grain * 0.08, 0.72].any(line => (across.abs() - line).abs() < 0.065)
      is_on_line and (down < 0.24 or down > 0.72 or across.abs() > 0.6)
    }
    :ribs => {
      is_on_line = [0, 0.47 + grain * 0.05, 0.8].any(line => (across.abs() - line).abs() < 0.04)
      is_on_line and (down < 0.24 or down > 0.72 or across.abs() > 0.6)
    }
    :creases => {
      row = y + pixel(grain * 8)
      side = if row % 8 == 0 { across } else { -across }
      row % 4 == 0 and side > (if down < 0.5 { 0.6 } else { 0.1 })
    }
    :speckles | :plain => false
  }
}

// Freckles keep off the face, where they'd be mistaken for features.
fn is_freckled(edit rng: Rng, kind: Kind, across: F64, down: F64) -> Bool {
  if across.abs() < 0.75 and 0.16 < down < 0.68 { return false }
  share = if kind.marking is not :speckles {
    0.008
  } else if kind.build is :stout {
    0.06
  } else {
    0.18
  }

  rng.chance(share)
}

// Lights the body from the upper left, in flat bands.
fn shaded(color: Color, from_middle: F64, across: F64, down: F64) -> Color {
  if (across + 0.5).hypot((down - 0.17) * 2.6) < 0.19 { return mix(color, sunlight, 62) }
  away = (0.5 * (from_middle + across) + 0.25).hypot(2 * down - 0.74)
  if away > 1.02 {
    mix(color, shadow, 24)
  } else if away < 0.62 {
    mix(color, sunlight, 10)
  } else {
    color
  }
}
