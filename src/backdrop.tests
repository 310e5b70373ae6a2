test "the scenery fills the frame, moves with the camera and repeats after one loop" (
  seed: Int,
  camera: i16,
) {
  garden = plant(seed)
  here = garden.view(camera)
  expect here.area() == frame_width * frame_height
  expect garden.view(Int(camera) + 3) != here
  expect garden.view(Int(camera) + 72) == here
}
