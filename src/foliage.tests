import ./act { Act }
import ./catalog { Build }
import ./story

test "a leaf keeps its length, however it's blown about" (
  seed: Int,
  sinker: Build,
  role: story.Role,
  frame: story.ActFrame,
) {
  act = Act(vegetable.grow_pair(seed), sinker)
  runner = act.part(role).runner
  for index, leaf in runner.leaves {
    points = spine(runner, act.pose(role, frame).stance, leaf, index)
    expect points.size == leaf.length
    for at in 1..points.size {
      expect (points[at] - points[at - 1]).length().is_near(1, 0.000001)
    }
  }
}

test "a tiny runner's leaves stream out behind it" (seed: Int) {
  act = Act(vegetable.grow_pair(seed), :stout)
  stance = act.pose(:rescuer, 0).stance
  for index, leaf in act.rescuer.runner.leaves {
    points = spine(act.rescuer.runner, stance, leaf, index)
    expect points[points.size - 1].x < points[0].x - 3
  }
}
