import ./catalog { Build }

test "the strings are long before they snap, and gone by the hug" (seed: Int, sinker: Build) {
  act = Act(vegetable.grow_pair(seed), sinker)
  stretched = strings(act, first_snap)
  crossed = List.filled_by(frame_width, x => x).count(x => any_in_column(stretched, x))
  expect crossed >= 36
  expect strings(act, story.Scene.hug.start()).area() == 0
  expect strings(act, story.Scene.reach.start()).area() == 0
}

fn any_in_column(picture: Canvas, x: Int) -> Bool {
  List.filled_by(picture.height, y => picture.has(x, y)).has(true)
}
