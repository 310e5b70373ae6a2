import ./pool

// Whether every pixel of the item is printed somewhere on the page, in its own color.
fn shows(page: Canvas, item: Canvas) -> Bool {
  for top in 0..page.height {
    for left in 0..page.width {
      if is_printed_at(page, item, left, top) { return true }
    }
  }

  false
}

fn is_printed_at(page: Canvas, item: Canvas, left: Int, top: Int) -> Bool {
  for y in 0..item.height {
    for x in 0..item.width {
      if item.has(x, y) and item.at(x, y) != page.at(left + x, top + y) { return false }
    }
  }

  true
}

test "each companion's panel has its name and the depth that it sank to" (seed: Int, build: Build) {
  pair = vegetable.grow_pair(seed)
  inks = printings[0]
  var half = Canvas(width / 2, 86)
  half.stamp(print(seed, pair, inks, seedsmen[0]), -Int(build) * width / 2, -241)
  floating = pair.of(build).load.floats_at / pool.depth_per_pixel
  expect shows(half, lettering.line(pair.of(build).variety, cream))
  expect shows(half, lettering.headline("{floating}", inks.bright, inks.wash))
}

// Returns part of a picture in black and white, as a reader would tell the ink from the paper.
fn read_off(picture: Canvas, left: Int, top: Int, across: Size, down: Size, scale: Int) -> Canvas {
  var reading = Canvas(across, down)
  for y in 0..down {
    for x in 0..across {
      color = picture.at((left + x) * scale, (top + y) * scale) else cream
      reading.set(x, y, if (color >> 8) % 256 < 154 { 0 } else { white })
    }
  }

  reading
}

test "the depths can still be read on the finished packet, once it has aged" (seed: Int) {
  set_time_limit(120s)
  pair = vegetable.grow_pair(seed)
  finished = draw(seed, pair)
  for build in Build.all {
    half = read_off(
      finished,
      bench_margin + Int(build) * width / 2,
      bench_margin + 241,
      width / 2,
      86,
      enlargement,
    )
    figures = lettering.headline("{pair.of(build).load.floats_at / pool.depth_per_pixel}", 0, cream)
    expect shows(half, read_off(figures, 0, 0, figures.width, figures.height, 1))
  }
}

test "the longest names and lot numbers fit on the packet" {
  seed = each(Int.min_value(), Int.max_value())
  var pair = vegetable.grow_pair(seed)
  pair.stout.kind = :pumpkin
  pair.slight.kind = :pea_shoot
  expect print(seed, pair, printings[0], each(seedsmen)).area() == width * height
}

test "every seed makes a whole picture" (seed: Int) {
  set_time_limit(120s)
  expect draw(seed, vegetable.grow_pair(seed)).area() == 900 * 1308
}
