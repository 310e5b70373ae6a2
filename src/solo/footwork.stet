// The moves, as told by the feet. Each is a piece of the story's footwork, so the pool has already
// decided what becomes of them.
import ../gait { LegLength }
import ../pool { Foot, Load }
import ../story { Side }
import ./moves { Frame, Move }

// Returns what has become of one foot in each frame of a move, and in the frame after it.
pub fn footsteps(load: Load, leg: LegLength, move: Move, side: Side) -> List<Foot> {
  whole = story.footsteps(load, leg, move.role, side)
  copy whole[move.in_story(0)..=move.in_story(move.frames())]
}

// Whether a foot comes down in this frame, hard or softly. No move ends with a foot on the surface,
// so one that's there in the first frame has just landed.
pub fn is_footfall(steps: [Foot], frame: Frame) -> Bool {
  if frame == 0 { return steps[0] is :firm(_) }
  steps[frame - 1] is :aloft(_) and steps[frame] is not :aloft(_)
}
