// The PPM file format.
import ./canvas { Canvas }
import ./colors { Color, Rgb, default_key }

// Returns the color that's saved at this place in a file.
spec fn saved_color(file: [u8], at: Int) -> Int {
  file[at] * 0x10000 + file[at + 1] * 0x100 + file[at + 2]
}

// Whether two colors have the same red and green, and blues that are one step apart.
spec fn is_next_shade(one: Int, other: Int) -> Bool {
  one / 0x100 == other / 0x100 and (one == other + 1 or one == other - 1)
}

// An ink that happens to be the key would be a hole in a game, so it's moved by one step of blue,
// which nobody can see.
fn color_to_save(drawn: Color?, key: Rgb) -> Rgb {
  ink = drawn else return key
  if ink != key { ink } else if ink % 0x100 == 0 { ink + 1 } else { ink - 1 }
}

pub fn encode(picture: Canvas, key: Rgb = default_key) -> List<u8> {
  // The file ends with the pixels. Just the clear ones are the key, so a game shows no holes.
  claim result.size >= 3 * picture.pixels.size
  claim every index, pixel in picture.pixels {
    (saved_color(result, result.size - 3 * (picture.pixels.size - index)) == key) == (pixel is none)
  }

  // Each of the others is in its own color, or the next shade if that's the key.
  claim every index, pixel in picture.pixels {
    saved = saved_color(result, result.size - 3 * (picture.pixels.size - index))
    if pixel is some(color) {
      if color == key { is_next_shade(saved, color) } else { saved == color }
    }
  }

  var file = "P6\n{picture.width} {picture.height}\n255\n".into_bytes()
  spec header_size = file.size
  for index, each in picture.pixels {
    invariant file.size == header_size + 3 * index
    invariant every done in 0..index {
      saved_color(file, header_size + 3 * done) == color_to_save(picture.pixels[done], key)
    }

    color = color_to_save(each, key)
    file.extend([u8.wrap(color >> 16), u8.wrap(color >> 8), u8.wrap(color)])
  }

  file
}
