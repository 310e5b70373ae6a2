part of grid

// Stamping a frame fills its own cell, and changes no other.
proof fn fills_next_cell(
  before: Canvas,
  after: Canvas,
  picture: Canvas,
  pair: Pair,
  garden: Garden?,
  row: Row,
  column: Column,
) {
  require is_filled(before, pair, garden, row * columns + column)
  require after.width == before.width, after.height == before.height
  require picture.width == frame_width, picture.height == frame_height
  require every x in 0..frame_width, y in 0..frame_height {
    is_from_story(picture.at(x, y), pair, garden, row, column, x, y)
  }

  require every x in 0..after.width, y in 0..after.height {
    after.at(x, y)
      == (picture.color_at(x - column * frame_width, y - row * frame_height) else before.at(x, y))
  }

  claim is_filled(after, pair, garden, row * columns + column + 1)

  prove every x in 0..after.width, y in 0..after.height {
    if y / frame_height == row and x / frame_width == column {
      after.at(x, y) == picture.at(x % frame_width, y % frame_height)
    } else {
      after.at(x, y) == before.at(x, y)
    }
  }
}
