// Puts one frame of the sheet together.
import ./act { Act }
import ./backdrop { Garden }
import ./canvas { Canvas }
import ./catalog { Build }
import ./figure
import ./flourish
import ./goo
import ./pose { frame_height, frame_width }
import ./story { ActFrame }

// Without a garden, the ground is left clear for a game's own scenery.
pub fn draw(act: Act, frame: ActFrame, garden: Garden?) -> Canvas {
  claim result.width == frame_width and result.height == frame_height

  var picture = garden?.view(act.camera(frame)) else Canvas(frame_width, frame_height)
  for part in [act.straggler, act.rescuer] {
    goo.draw_footing(edit picture, part.runner, act.pose(part.role, frame))
  }

  picture.stamp(goo.strings(act, frame), 0, 0)

  // The slight one is in front, so that it's never hidden.
  for build in Build.all {
    part = act.part(act.role_of(build))
    posed = act.pose(part.role, frame)
    drawn = figure.draw(part.runner, posed)
    picture.stamp(drawn, 0, 0)
    goo.draw_lip(edit picture, drawn, posed)
  }

  reach_across(edit picture, act, frame)
  picture.stamp(flourish.draw(act, frame), 0, 0)
  picture
}

// Whenever the stout one holds out a hand, that comes in front of its friend's leaves, though never
// in front of its body.
fn reach_across(edit picture: Canvas, act: Act, frame: ActFrame) {
  stout = act.part(act.role_of(:stout))
  posed = act.pose(stout.role, frame)
  if posed.stance.cue.gesture is :offer | :grope | :hold {
    var layer = Canvas(frame_width, pose.surface)
    figure.draw_arm(edit layer, stout.runner, posed.leading_arm())
    slight = act.part(act.role_of(:slight))
    layer.erase(figure.draw_bare(slight.runner, act.pose(slight.role, frame).stance))
    picture.stamp(layer, 0, 0)
  }
}
