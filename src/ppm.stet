// The PPM file format.
import ./canvas { Canvas }
import ./clear_color { ClearColor, color_to_save }

// Returns the color that's saved at this place in a file.
spec fn saved_color(file: [u8], at: Int) -> Int {
  file[at] * 0x10000 + file[at + 1] * 0x100 + file[at + 2]
}

// Whether two colors have the same red and green, and blues that are one step apart.
spec fn is_next_shade(one: Int, other: Int) -> Bool {
  one / 0x100 == other / 0x100 and (one == other + 1 or one == other - 1)
}

pub fn encode(picture: Canvas, clear: ClearColor = :usual) -> List<u8> {
  // The file ends with the pixels. Just the clear ones have the clear color, so a game shows no
  // holes.
  claim result.size >= 3 * picture.pixels.size
  claim every index, pixel in picture.pixels {
    saved = saved_color(result, result.size - 3 * (picture.pixels.size - index))
    (saved == clear.rgb()) == (pixel is none)
  }

  // Each of the others is in its own color, or the next shade if that's the clear color.
  claim every index, pixel in picture.pixels {
    saved = saved_color(result, result.size - 3 * (picture.pixels.size - index))
    if pixel is some(color) {
      if color == clear.rgb() { is_next_shade(saved, color) } else { saved == color }
    }
  }

  clear_rgb = clear.rgb()
  var file = "P6\n{picture.width} {picture.height}\n255\n".into_bytes()
  spec header_size = file.size
  for index, each in picture.pixels {
    invariant file.size == header_size + 3 * index
    invariant every done in 0..index {
      saved_color(file, header_size + 3 * done) == color_to_save(picture.pixels[done], clear_rgb)
    }

    color = color_to_save(each, clear_rgb)
    file.extend([u8.wrap(color >> 16), u8.wrap(color >> 8), u8.wrap(color)])
  }

  file
}
