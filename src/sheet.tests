test "the atlas names every row once, in order" {
  animations = json.decode<Atlas>(atlas(vegetable.grow_pair(7))).animations
  expect animations.map(each => each.row) == List.filled_by(rows, row => row)
  expect animations.filter(each => each.loops).map(each => each.name).join(" ")
    == "run_1 reach_1 hug_1 run_2 reach_2 hug_2"
}

test "cutting the sheet on the grid gives back the frames of the story, in reading order" {
  set_time_limit(120s)
  pair = vegetable.grow_pair(7)
  garden = backdrop.plant(7)
  sheet = draw(pair, garden)
  expect (sheet.width, sheet.height) == (24 * 128, 18 * 96)
  acts = [Act(pair, :stout), Act(pair, :slight)]
  for index in 0..24 * 18 by 7 {
    var cut = Canvas(128, 96)
    for y in 0..96 {
      for x in 0..128 {
        cut.set(x, y, sheet.at(index % 24 * 128 + x, index / 24 * 96 + y))
      }
    }

    expect cut == shot.draw(acts[index / 216], index % 216, garden)
  }
}
