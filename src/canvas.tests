const inks: [Color; 2] = [0x102030, 0xa0b0c0]

expect mix(0x000000, 0xff8040, 50) == 0x7f4020
expect mix(0x123456, white, 0) == 0x123456
expect sprite("#o. .#.", inks).facing(-1) == sprite(".o# .#.", inks)
expect sprite("#. .o", inks).enlarged(2) == sprite("##.. ##.. ..oo ..oo", inks)
expect sprite("... .#. ...", inks).outlined(inks[1]) == sprite(".o. o#o .o.", inks)

test "a PPM file has its header and then each pixel, with magenta for the clear ones" {
  pixels: List<u8> = [0x10, 0x20, 0x30, 255, 0, 255]
  expect sprite("#.", inks).ppm() == concat(["P6\n2 1\n255\n", pixels])
}

test "clear pixels are saved in the key that's asked for" {
  pixels: List<u8> = [0x10, 0x20, 0x30, 1, 2, 3]
  expect sprite("#.", inks).ppm(0x010203) == concat(["P6\n2 1\n255\n", pixels])
}

test "an ink that's the key is saved one step of blue away, so it leaves no hole" {
  pixels: List<u8> = [0x10, 0x20, 0x2f, 0xa0, 0xb0, 0xc0, 0x10, 0x20, 0x30]
  expect sprite("#o.", inks).ppm(inks[0]) == concat(["P6\n3 1\n255\n", pixels])
}

// The step never carries into green.
expect color_to_save(0x000000, 0x000000) == 0x000001
expect color_to_save(0x00ff00, 0x00ff00) == 0x00ff01
expect color_to_save(white, white) == 0xfffffe

test "a stamp keeps what's under its clear pixels, and doesn't wrap around the edge" {
  var picture = sprite("### ###", inks)
  picture.stamp(sprite("oo .o", inks), 2, 0)
  expect picture == sprite("##o ###", inks)
}

test "erasing clears just what's under the mask" {
  var picture = sprite("### ###", inks)
  picture.erase(sprite("o. .o", inks))
  expect picture == sprite(".## #.#", inks)
}

test "lines and ellipses" {
  var picture = Canvas(7, 3)
  picture.line(point(0, 0), point(2, 2), inks[0])
  picture.ellipse(point(5, 1), 1, 1, inks[1])
  expect picture == sprite("#....o. .#..ooo ..#..o.", inks)
}

test "the nearest inks to magenta don't mix to make it" {
  near: [Color; 4] = [0xfe00ff, 0xff01ff, 0xff00fe, white]
  expect mix(each(near), each(near), each(0..=100)) != 0xff00ff
}

expect Color.of(0xff00ff) is none
