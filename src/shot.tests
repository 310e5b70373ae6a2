import ./story { Scene }
import ./vegetable

// The frame after a row's last is the first of the next row. If that's also the row's own first
// frame, then going round the loop is the same step as going on with the story.
test "every loop comes back to its first frame, pixel for pixel" (seed: Int, sinker: Build) {
  act = Act(vegetable.grow_pair(seed), sinker)
  garden = backdrop.plant(seed)
  for scene in Scene.all.filter(scene => scene.is_loop) {
    expect draw(act, scene.start() + story.scene_frames, garden) == draw(act, scene.start(), garden)
  }
}

test "each act runs straight into the other, so the whole sheet is a loop" (
  seed: Int,
  sinker: Build,
) {
  pair = vegetable.grow_pair(seed)
  garden = backdrop.plant(seed)
  expect draw(Act(pair, sinker), story.act_frames, garden)
    == draw(Act(pair, sinker.other()), 0, garden)
}
