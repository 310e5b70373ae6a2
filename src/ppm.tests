import ./canvas { sprite }
import ./colors { Color }

const inks: [Color; 2] = [0x102030, 0xa0b0c0]

test "a PPM file has its header and then each pixel, with magenta for the clear ones" {
  pixels: List<u8> = [0x10, 0x20, 0x30, 255, 0, 255]
  expect encode(sprite("#.", inks)) == concat(["P6\n2 1\n255\n", pixels])
}

test "clear pixels are saved in the color that's chosen" {
  pixels: List<u8> = [0x10, 0x20, 0x30, 1, 2, 3]
  expect encode(sprite("#.", inks), :chosen(0x010203)) == concat(["P6\n2 1\n255\n", pixels])
}

test "an ink that's the clear color is saved one step of blue away, so it leaves no hole" {
  pixels: List<u8> = [0x10, 0x20, 0x2f, 0xa0, 0xb0, 0xc0, 0x10, 0x20, 0x30]
  expect encode(sprite("#o.", inks), :chosen(inks[0])) == concat(["P6\n3 1\n255\n", pixels])
}
