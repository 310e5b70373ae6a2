expect ClearColor.read("00FFff") == ClearColor { rgb: 0x00ffff }
expect ClearColor { rgb: 0x0a0b0c }.label() == "#0a0b0c"
expect ClearColor { rgb: 0 }.label() == "#000000"

test "any color can be chosen, in either case" (color: ClearColor) {
  digits = "{color}"
  expect ClearColor.read(digits) == color
  expect ClearColor.read(digits.upper_ascii()) == color
}

test "a color has exactly six digits" {
  expect ClearColor.read(each("", "0f0", "0ff00", "000ff00", "00ff00ff", "#00ff00")) is none
}

test "and nothing but hex digits" {
  text =
    each("#0ff00", "+0ff00", "-00000", "0xff00", " 0ff00", "0ff00\n", "00_f00", "00gg00", "00ffé")
  expect ClearColor.read(text) is none
}
