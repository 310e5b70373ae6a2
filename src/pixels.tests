// Ways for tests to look at a picture. They go pixel by pixel, and use none of the program's
// stamping, so that a slip there can't hide itself.
import ./canvas { Canvas, sprite }
import ./colors { Color }
import ./pose { frame_height, frame_width }

// Returns the colors that are drawn along one row of pixels, from left to right.
pub fn colors_in_row(picture: Canvas, y: Int) -> List<Color> {
  List.filled_by(picture.width, x => picture.at(x, y)).filter_map(color => color)
}

pub fn crop(picture: Canvas, left: Int, top: Int, width: Size, height: Size) -> Canvas {
  var piece = Canvas(width, height)
  for y in 0..height {
    for x in 0..width { piece.set(x, y, picture.at(left + x, top + y)) }
  }

  piece
}

// Nothing may touch any of a frame's four edges, except that its top row has to match the sky's.
pub fn expect_clear_edges(drawn: Canvas, sky: Canvas = Canvas(0, 0)) {
  for x in 0..frame_width {
    expect drawn.at(x, 0) == sky.at(x, 0) and not drawn.has(x, frame_height - 1)
  }

  for y in 0..frame_height {
    expect not drawn.has(0, y) and not drawn.has(frame_width - 1, y)
  }
}

expect colors_in_row(sprite("### o.#", [1, 2]), 1) == [2, 1]
expect crop(sprite("#### #o.# ##o#", [1, 2]), 1, 1, 3, 2) == sprite("o.# #o#", [1, 2])
