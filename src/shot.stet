// Puts one frame of the sheet together.
import ./act { Act }
import ./backdrop { Garden }
import ./canvas { Canvas }
import ./figure
import ./pose { frame_height, frame_width }
import ./story { Frame }

// Without a garden, the ground is left clear for a game's own scenery.
pub fn draw(act: Act, frame: Frame, garden: Garden?) -> Canvas {
  var picture = garden?.view(act.camera(frame)) else Canvas(frame_width, frame_height)
  picture.stamp(companions(act, frame), 0, 0)
  picture
}

// Returns the two companions on a clear ground. The slight one is in front, so it's never hidden.
pub fn companions(act: Act, frame: Frame) -> Canvas {
  var picture = Canvas(frame_width, frame_height)
  stout = act.part(act.role_of(:stout))
  slight = act.part(act.role_of(:slight))
  behind = act.pose(stout.role, frame)
  picture.stamp(figure.draw(stout.runner, behind), 0, 0)
  picture.stamp(figure.draw(slight.runner, act.pose(slight.role, frame)), 0, 0)

  // In a hug, the stout one's arm comes around the front.
  cue = behind.stance.cue
  if cue.gesture is :embrace {
    figure.draw_arm(edit picture, stout.runner, behind.arms[if cue.facing > 0 { 1 } else { 0 }])
  }

  picture
}
