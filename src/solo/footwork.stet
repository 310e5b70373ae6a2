// The moves, as told by the feet. As in the story, a script says only what each foot tries to do,
// and the pool decides what becomes of it.
import ../gait { Gait, LegLength, solve }
import ../pool { Foot, Load }
import ../story { Side, keeps_time, obeys_pool }
import ./moves { Frame, Move, in_story }

fn script(gait: Gait, load: Load, move: Move, side: Side, frame: Frame) -> pool.Move {
  if move is :sink | :wait { return :press }
  story.script(gait, load, move.role(), side, in_story(frame))
}

// Returns a foot in the first frame of a loop.
fn opening(gait: Gait, load: Load, move: Move, side: Side) -> Foot {
  if move is :wait { return :sunk(load.floats_at) }
  Foot.aloft(gait.lift).after(script(gait, load, :jog, side, 0), load)
}

// Returns what has become of one foot in each frame of a move, and in the frame after it.
pub fn footsteps(load: Load, leg: LegLength, move: Move, side: Side) -> List<Foot> {
  gait = solve(load.weight, leg)
  var foot = opening(gait, load, move.from, side)
  var steps: List<Foot> = [foot]
  for frame in 1..move.frames() + 1 {
    foot = foot.after(script(gait, load, move, side, frame), load)
    steps.push(foot)
  }

  steps
}

// Returns for how many frames before this one a foot has been on the surface. No move ends with a
// foot there, so the count never runs on from the move before.
pub fn frames_down(steps: [Foot], frame: Frame) -> Int {
  last_off = steps[..frame].find_last_where(foot => foot is not :firm(_)) else return frame
  frame - 1 - last_off
}

pub fn is_footfall(steps: [Foot], frame: Frame) -> Bool {
  steps[frame] is :firm(_) and frames_down(steps, frame) == 0
}
