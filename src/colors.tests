expect mix(0x000000, 0xff8040, 50) == 0x7f4020
expect mix(0x123456, white, 0) == 0x123456

test "the nearest inks to magenta don't mix to make it" {
  near: [Color; 4] = [0xfe00ff, 0xff01ff, 0xff00fe, white]
  expect mix(each(near), each(near), each(0..=100)) != 0xff00ff
}

expect Color.of(0xff00ff) is none
