test "a face stays within its rows, and so stays clear of the pool" (
  seed: Int,
  build: Build,
  mood: Mood,
) {
  runner = vegetable.grow_pair(seed).of(build)
  face = draw(runner, mood, 1)
  var rows = Canvas(face.width, vegetable.face_height + 1)
  rows.stamp(face, 0, 2 - runner.face_row)
  expect rows.area() == face.area() and face.area() > 0
}
