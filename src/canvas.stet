// Pictures made of pixels, and the few ways of drawing on them. The y axis runs down.
import vectors
import ./colors { Color }

pub type Point = vectors.Vec2<F64>

pub fn point(x: F64, y: F64) -> Point { vectors.vec2(x, y) }

// Returns the pixel that a coordinate falls in. Halves always go up, so that a shape is drawn the
// same way wherever it is.
pub fn pixel(coordinate: F64) -> Int {
  coordinate.round_half_ceiling().to_int() else panic("a coordinate isn't a finite number")
}

// A pixel that's none is clear. Whatever is drawn beyond the edges is left out.
pub type Canvas {
  pub readonly width: Size,
  pub readonly height: Size,
  pub readonly pixels: List<Color?>,
}
  claim @pixels.size == @width * @height

pub Canvas is Equal

pub fn Canvas.new(width: Size, height: Size, fill: Color? = none) -> Canvas {
  claim result.width == width and result.height == height
  claim every x in 0..width, y in 0..height { result.at(x, y) == fill }

  Canvas { width, height, pixels: List.filled(width * height, fill) }
}

fn Canvas.covers(self, x: Int, y: Int) -> Bool { 0 <= x < @width and 0 <= y < @height }

pub fn Canvas.at(self, x: Int, y: Int) -> Color? {
  if @covers(x, y) { @pixels[y * @width + x] } else { none }
}

pub fn Canvas.has(self, x: Int, y: Int) -> Bool { @at(x, y) is not none }

pub fn Canvas.set(edit self, x: Int, y: Int, color: Color?) {
  claim @width == old @width and @height == old @height
  claim every column in 0..@width, row in 0..@height {
    @at(column, row) == if column == x and row == y { color } else { (old self).at(column, row) }
  }

  if @covers(x, y) { @pixels[y * @width + x] = color }
}

pub fn Canvas.dot(edit self, at: Point, color: Color) { @set(pixel(at.x), pixel(at.y), color) }

// Counts the pixels that aren't clear.
pub fn Canvas.area(self) -> Int { @pixels.count(color => color is not none) }

pub fn Canvas.box(edit self, left: Int, top: Int, width: Int, height: Int, color: Color?) {
  for y in top..top + height {
    for x in left..left + width { @set(x, y, color) }
  }
}

pub fn Canvas.ellipse(edit self, center: Point, across: F64, down: F64, color: Color) {
  @dot(center, color)
  for y in pixel(center.y - down)..=pixel(center.y + down) {
    for x in pixel(center.x - across)..=pixel(center.x + across) {
      offset = point((F64(x) - center.x) / across, (F64(y) - center.y) / down)
      if offset.length_squared() <= 1 { @set(x, y, color) }
    }
  }
}

pub fn Canvas.line(edit self, from: Point, to: Point, color: Color, thickness: Int = 1) {
  start = point(F64(pixel(from.x)), F64(pixel(from.y)))
  end = point(F64(pixel(to.x)), F64(pixel(to.y)))
  steps = max(pixel(max((end.x - start.x).abs(), (end.y - start.y).abs())), 1)
  for step in 0..=steps {
    at = start.mix(end, F64(step) / F64(steps))
    @box(pixel(at.x) - thickness / 2, pixel(at.y) - thickness / 2, thickness, thickness, color)
  }
}

// Whether a stamp has been drawn, in reading order, as far as one of its pixels.
spec fn is_stamped(
  now: Canvas,
  before: Canvas,
  stamp: Canvas,
  left: Int,
  top: Int,
  next_x: Int,
  next_y: Int,
) -> Bool {
  every x in 0..now.width, y in 0..now.height {
    is_done = y - top < next_y or (y - top == next_y and x - left < next_x)
    now.at(x, y)
      == if is_done {
        stamp.color_at(x - left, y - top) else before.at(x, y)
      } else {
        before.at(x, y)
      }
  }
}

// This is `at` for a proof's numbers, which have no limit.
pub spec fn Canvas.color_at(self, x: Int, y: Int) -> Color? {
  if 0 <= x < @width and 0 <= y < @height { @at(x, y) } else { none }
}

// Draws another picture over this one.
pub fn Canvas.stamp(edit self, other: Canvas, left: Int, top: Int) {
  claim @width == old @width and @height == old @height
  claim every x in 0..@width, y in 0..@height {
    @at(x, y) == (other.color_at(x - left, y - top) else (old self).at(x, y))
  }

  for y in 0..other.height {
    for x in 0..other.width {
      invariant is_stamped(self, old self, other, left, top, x, y)

      if other.at(x, y) is some(color) { @set(left + x, top + y, color) }
    }
  }
}

// Clears every pixel that's drawn in the mask.
pub fn Canvas.erase(edit self, mask: Canvas) {
  for y in 0..mask.height {
    for x in 0..mask.width {
      if mask.has(x, y) { @set(x, y, none) }
    }
  }
}

// Reads a small picture such as ".#. #o# .#.", which has a word for each row. The signs #, o and +
// stand for the inks in that order, and a dot is clear.
pub fn sprite(rows: Str, inks: [Color]) -> Canvas {
  words = rows.words().list()
  var drawn = Canvas(words[0].size, words.size)
  for y, word in words {
    for x, sign in word.bytes {
      if "#o+".find(sign) is some(ink) { drawn.set(x, y, inks[ink]) }
    }
  }

  drawn
}

// Returns the picture mirrored if `facing` is negative, which is to the left.
pub fn Canvas.facing(self, facing: Int) -> Canvas {
  var turned = Canvas(@width, @height)
  for y in 0..@height {
    for x in 0..@width {
      turned.set(x, y, @at(if facing < 0 { @width - 1 - x } else { x }, y))
    }
  }

  turned
}

// Returns the picture with a line around all that's drawn in it.
pub fn Canvas.outlined(self, color: Color) -> Canvas {
  var lined = copy self
  for y in 0..@height {
    for x in 0..@width {
      if not @has(x, y) { continue }
      for (beside, below) in [(x - 1, y), (x + 1, y), (x, y - 1), (x, y + 1)] {
        if not @has(beside, below) { lined.set(beside, below, color) }
      }
    }
  }

  lined
}

pub fn Canvas.enlarged(self, times: Size) -> Canvas {
  var large = Canvas(@width * times, @height * times)
  for y in 0..@height {
    for x in 0..@width { large.box(x * times, y * times, times, times, @at(x, y)) }
  }

  large
}
