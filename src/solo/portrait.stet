// Puts one frame of a solo sheet together. It's always a cutout.
import ../canvas { Canvas }
import ../figure
import ../flourish
import ../goo
import ../pose { frame_height, frame_width }
import ./clip { Clip }
import ./moves { MoveFrame }

pub fn draw(clip: Clip, frame: MoveFrame) -> Canvas {
  claim result.width == frame_width and result.height == frame_height

  runner = clip.own.runner
  move = clip.action.move
  posed = clip.pose(frame)
  var picture = Canvas(frame_width, frame_height)
  goo.draw_footing(edit picture, runner, posed)
  if move is :pop_free {
    // The strings stay rooted in the pool as the anchor leaves them behind.
    hole = posed.stance.trunk.x - clip.gone(frame)
    picture.stamp(goo.strings_from(hole, runner, posed), 0, 0)
  }

  drawn = figure.draw(runner, posed)
  picture.stamp(drawn, 0, 0)
  goo.draw_lip(edit picture, drawn, posed)
  flourish.sweat(edit picture, runner, move.role, posed.stance)
  picture
}
