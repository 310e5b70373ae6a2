const inks: [Color; 2] = [0x102030, 0xa0b0c0]

expect sprite("#o. .#.", inks).facing(-1) == sprite(".o# .#.", inks)
expect sprite("#. .o", inks).enlarged(2) == sprite("##.. ##.. ..oo ..oo", inks)
expect sprite("... .#. ...", inks).outlined(inks[1]) == sprite(".o. o#o .o.", inks)

test "a stamp keeps what's under its clear pixels, and doesn't wrap around the edge" {
  var picture = sprite("### ###", inks)
  picture.stamp(sprite("oo .o", inks), 2, 0)
  expect picture == sprite("##o ###", inks)
}

test "erasing clears just what's under the mask" {
  var picture = sprite("### ###", inks)
  picture.erase(sprite("o. .o", inks))
  expect picture == sprite(".## #.#", inks)
}

test "lines and ellipses" {
  var picture = Canvas(7, 3)
  picture.line(point(0, 0), point(2, 2), inks[0])
  picture.ellipse(point(5, 1), 1, 1, inks[1])
  expect picture == sprite("#....o. .#..ooo ..#..o.", inks)
}
