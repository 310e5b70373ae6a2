// The small things that help to tell the story: the butterfly that starts all the trouble, beads of
// sweat, a start of alarm, and hearts.
import math { tau }
import ./act { Act }
import ./canvas { Canvas, Point, pixel, point, sprite }
import ./colors { Color, white }
import ./direction { Mood, ease }
import ./face { ink }
import ./pose { Stance, frame_height, frame_width }
import ./story { ActFrame, Role, Scene }
import ./vegetable { Vegetable }

const open_wings = ".##...##. #oo#.#oo# #o+o#o+o# .#oo#oo#. .#o#.#o#. ..#...#.."
const shut_wings = "...#.#... ..#o#o#.. ..#+#+#.. ..#o#o#.. ...###... ....#...."
const exclamation = ".###. #ooo# #ooo# #ooo# .#o#. .#o#. ..#.. .###. .#o#. .###."
const question = ".####. #oooo# ####o# .#oo#. .#o#.. .###.. .#o#.. .###.."
const bead = ".#. #o# #+# .#."
const small_heart = ".#.#. #+#o# #ooo# .#o#. ..#.."
const large_heart = ".##.##. #+o#oo# #ooooo# .#ooo#. ..#o#.. ...#..."

const yellow: Color = 0xffe45e

fn put(edit layer: Canvas, mark: Canvas, at: Point) {
  layer.stamp(mark, pixel(at.x) - mark.width / 2, pixel(at.y) - mark.height / 2)
}

// It comes in over the top of the frame, hovers where the straggler is looking, and leaves again.
pub fn butterfly(edit layer: Canvas, heading: Int, frame: ActFrame) {
  time = F64(frame)
  across = ease([(24, 30), (37, -6), (46, -9), (64, -58)], time)
  down = ease([(24, -8), (36, 36), (47, 33), (66, -8)], time) + 2 * (tau * time / 6).sin()
  wings = sprite(if frame % 4 < 2 { open_wings } else { shut_wings }, [ink, yellow, 0xf0803c])
  put(edit layer, wings, point(F64(frame_width / 2) + across * F64(heading), down))
}

fn is_sweating(runner: Vegetable, role: Role, mood: Mood) -> Bool {
  match (role, mood) {
    (_, :straining) | (:rescuer, :anxious) => true
    (_, :running) => runner.gait().cadence is :patter
    else => false
  }
}

// Beads of sweat fly off the back of the head.
pub fn sweat(edit layer: Canvas, runner: Vegetable, role: Role, stance: Stance) {
  age = F64(stance.frame % 8)
  if age > 5 or not is_sweating(runner, role, stance.cue.mood) { return }
  away = F64(runner.body.width / 2 + 3) + age * 1.4
  offset = point(-F64(stance.cue.facing) * away, (age - 2) * (age - 2) * 0.5 - 2)
  put(edit layer, sprite(bead, [0x3a67a8, white, 0xa8e0f5]), stance.trunk.row(2) + offset)
}

// Three hearts take turns to swell, rise and fade. Those that have set out by the end of the hug
// finish.
fn hearts(edit layer: Canvas, frame: ActFrame) {
  for index in 0..3 {
    age = (frame + 8 * index) % story.scene_frames
    is_hugging = frame >= Scene.hug.start() - 4 and frame - age <= Scene.set_off.start()
    if not is_hugging or age > 17 { continue }
    across = F64(frame_width / 2 + 19 * (index - 1)) + 2 * (tau * F64(age) / 12).sin()
    shape = if 3 < age < 15 { large_heart } else { small_heart }
    down = F64((if index == 1 { 28 } else { 40 }) - age)
    put(edit layer, sprite(shape, [0x8c2247, 0xf2567a, 0xffd0d8]), point(across, down))
  }
}

pub fn draw(act: Act, frame: ActFrame) -> Canvas {
  var layer = Canvas(frame_width, frame_height)
  butterfly(edit layer, act.heading, frame)
  hearts(edit layer, frame)
  for part in [act.straggler, act.rescuer] {
    stance = act.pose(part.role, frame).stance
    overhead = stance.trunk.row(0) + point(-F64(act.heading * 17), -19)
    match (part.role, stance.cue.mood) {
      (:rescuer, :puzzled) => put(edit layer, sprite(question, [ink, white]), overhead)
      (:rescuer, :alarmed) => put(edit layer, sprite(exclamation, [ink, yellow]), overhead)
      else => sweat(edit layer, part.runner, part.role, stance)
    }
  }

  layer
}
