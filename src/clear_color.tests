import ./colors { white }

expect ClearColor.chosen(0x0a0b0c).label() == "#0a0b0c"
expect ClearColor.chosen(0).label() == "#000000"
expect ClearColor.usual.label() is none

// The step of blue never carries into green.
expect color_to_save(0x000000, 0x000000) == 0x000001
expect color_to_save(0x00ff00, 0x00ff00) == 0x00ff01
expect color_to_save(white, white) == 0xfffffe

expect HexColor.read("00FFff") == HexColor { rgb: 0x00ffff }

test "any color can be chosen, in either case" (color: HexColor) {
  digits = "{color}"
  expect HexColor.read(digits) == color
  expect HexColor.read(digits.upper_ascii()) == color
}

test "a color has exactly six digits" {
  expect HexColor.read(each("", "0f0", "0ff00", "000ff00", "00ff00ff", "#00ff00")) is none
}

test "a color has nothing but hex digits" {
  text =
    each("#0ff00", "+0ff00", "-00000", "0xff00", " 0ff00", "0ff00\n", "00_f00", "00gg00", "00ffé")
  expect HexColor.read(text) is none
}
