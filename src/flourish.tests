test "the butterfly is there when the straggler stops, and is in none of the loops" {
  heading = each(1, -1)
  for frame in 0..=story.act_frames {
    var layer = Canvas(frame_width, frame_height)
    butterfly(edit layer, heading, frame)
    if frame == story.stop_frame { expect layer.area() > 0 }
    if frame <= Scene.hesitate.start() or frame >= Scene.turn_back.start() {
      expect layer.area() == 0
    }
  }
}

test "there are hearts all through the hug, and none before the rescue" {
  for frame in 0..Scene.set_off.start() {
    var layer = Canvas(frame_width, frame_height)
    hearts(edit layer, frame)
    if frame >= Scene.hug.start() { expect layer.area() > 0 }
    if frame <= story.pop_frame { expect layer.area() == 0 }
  }
}
