// Makes a freshly printed picture look as if it has spent decades in a shed.
import random { Rng }
import ./canvas { Canvas, point }
import ./colors { Color, mix }

pub const cream: Color = 0xf1e3bf
const rust: Color = 0x9a6630

fn tint(edit sheet: Canvas, x: Int, y: Int, color: Color, percent: Int) {
  if sheet.at(x, y) is some(printed) { sheet.set(x, y, mix(printed, color, percent)) }
}

// Fades the inks, browns the edges and gives the paper a grain.
fn weather(edit sheet: Canvas, edit rng: Rng) {
  for y in 0..sheet.height {
    for x in 0..sheet.width {
      from_edge = min(min(x, sheet.width - 1 - x), min(y, sheet.height - 1 - y))
      tint(edit sheet, x, y, cream, if rng.chance(0.02) { 30 } else { 8 })
      tint(edit sheet, x, y, rust, max(26 - 2 * from_edge, 0) + rng.below(5))
    }
  }
}

// Adds spots of foxing, and the ring where someone once stood a mug on it.
fn stain(edit sheet: Canvas, edit rng: Rng) {
  var marks = Canvas(sheet.width, sheet.height)
  mug = point(F64(rng.between(0, 1) * sheet.width), F64(sheet.height - rng.between(20, 70)))
  for y in 0..sheet.height {
    for x in 0..sheet.width {
      if ((point(F64(x), F64(y)) - mug).length() - 44).abs() < 0.8 + rng.float() {
        marks.set(x, y, rust)
      }
    }
  }

  for _ in 0..36 {
    radius = 0.6 + 2 * rng.float()
    marks.ellipse(
      point(F64(rng.below(sheet.width)), F64(rng.below(sheet.height))),
      radius,
      radius,
      rust,
    )
  }

  for y in 0..sheet.height {
    for x in 0..sheet.width {
      if marks.has(x, y) { tint(edit sheet, x, y, rust, 16) }
    }
  }
}

// Tears a corner off the flap, creases the one opposite, and nicks the edges.
fn tear(edit sheet: Canvas, edit rng: Rng) {
  var torn = rng.between(26, 36)
  for y in 0..16 {
    sheet.box(sheet.width - torn, y, torn, 1, none)
    for fiber in 1..=2 {
      tint(edit sheet, sheet.width - torn - fiber, y, 0xfff8e6, 75)
    }

    torn = max(torn - rng.between(1, 4), 0)
  }

  crease = rng.between(22, 34)
  for along in 0..crease {
    tint(edit sheet, along, sheet.height - crease + along, 0xfff8e6, 55)
    tint(edit sheet, along, sheet.height - crease + along + 1, rust, 35)
  }

  for _ in 0..14 {
    sheet.box(
      rng.between(0, 1) * (sheet.width - 1),
      rng.below(sheet.height),
      1,
      rng.between(2, 6),
      none,
    )
  }
}

pub fn age(edit sheet: Canvas, edit rng: Rng) {
  weather(edit sheet, edit rng)
  stain(edit sheet, edit rng)
  tear(edit sheet, edit rng)
}
