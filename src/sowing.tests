import ./catalog { Build }
import ./story
import ./canvas
import ./pose

test "the sowing depth is how far below the surface a sole is drawn on the sheet" (
  seed: Int,
  sinker: Build,
) {
  act = Act(vegetable.grow_pair(seed), sinker)
  var lowest = 0
  for frame in 0..story.act_frames {
    for leg in act.pose(:straggler, frame).legs { lowest = max(lowest, canvas.pixel(leg.tip.y)) }
  }

  expect depth(act) == lowest - pose.surface
  expect depth(act) > 0
}

test "the advice speaks of both companions" (seed: Int) {
  pair = vegetable.grow_pair(seed)
  lines = advice(seed, pair)
  expect lines[0].contains(pair.stout.kind.title()) and lines[1].contains(pair.slight.kind.title())
}
