test "age wears away only a little of the paper, and leaves the print readable" (seed: Int) {
  var page = Canvas(200, 200, cream), rng = random.new(seed)
  page.box(50, 50, 100, 100, 0)
  age(edit page, edit rng)
  expect 39_000 < page.area() < 40_000
  for at in 50..150 { expect page.at(at, at) is some(color) and color >> 16 < 128 }
}
