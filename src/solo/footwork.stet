// The moves, as told by the feet. Each is a piece of the story's footwork, so the pool has already
// decided what becomes of them.
import ../gait { LegLength, solve }
import ../pool { Foot, Load }
import ../story { Side, keeps_time, obeys_pool }
import ./moves { Move, MoveFrame }

// The story's moments, as frames of the moves that show them. A pull keeps time with a pop_free.
pub const stop_frame = Move.sink.from_story(story.stop_frame)
pub const grip_frame = Move.pop_free.from_story(story.grip_frame)
pub const pop_frame = Move.pop_free.from_story(story.pop_frame)
pub const landed_frame = Move.pop_free.from_story(story.landed_frame)

// Returns what has become of one foot in each frame of a move, and in the frame after it.
pub fn footsteps(load: Load, leg: LegLength, move: Move, side: Side) -> List<Foot> {
  claim result.size == move.frames() + 1
  claim every frame in 1..result.size { obeys_pool(result[frame - 1], result[frame], load.weight) }

  // Only sink, wait and pop_free have a foot in the pool.
  claim if move is not :sink | :wait | :pop_free {
    every foot in result { foot is not :sunk(_) }
  }

  whole = story.footsteps(load, leg, move.role, side)
  copy whole[move.in_story(0)..=move.in_story(move.frames())]
}

// The pool's rules hold across every join that a game may make. No foot is on the surface as a move
// ends, so none can linger there from one move into the next.
pub proof fn joins_obey_pool(load: Load, leg: LegLength, move: Move, next: Move, side: Side) {
  require next.may_follow(move)
  claim obeys_pool(
    footsteps(load, leg, move, side)[move.frames() - 1],
    footsteps(load, leg, next, side)[0],
    load.weight,
  )
  claim footsteps(load, leg, move, side)[move.frames() - 1] is not :firm(_)

  // Nor does a join sink a foot, or free one.
  claim (footsteps(load, leg, move, side)[move.frames() - 1] is :sunk(_))
    == (footsteps(load, leg, next, side)[0] is :sunk(_))

  spec ending = story.footsteps(load, leg, move.role, side)
  spec opening = story.footsteps(load, leg, next.role, side)
  spec end = move.in_story(move.frames())
  spec start = next.in_story(0)
  spec cadence = solve(load.weight, leg).cadence
  prove obeys_pool(opening[start - 1], opening[start], load.weight)
  if move.to is :wait {
    // A floating foot is in the pool on both sides of the join.
    prove ending[end - 1] is :sunk(_) and opening[start] is :sunk(_)
  } else {
    prove keeps_time(ending[end - 1], cadence, side, end - 1)
    prove keeps_time(ending[end], cadence, side, end)
    prove keeps_time(opening[start], cadence, side, start)
    prove ending[end - 1] is :aloft(_)

    // Every row starts on the same foot.
    prove keeps_time(ending[end], cadence, side, 0)
    prove keeps_time(opening[start], cadence, side, 0)
  }
}

// Within a move, no foot is on the surface for five frames in a row.
pub proof fn nobody_stands(load: Load, leg: LegLength, move: Move, side: Side, from: MoveFrame) {
  require from + 4 <= move.frames()
  claim any frame in from..=from + 4 { footsteps(load, leg, move, side)[frame] is not :firm(_) }

  story.nobody_stands(load, leg, move.role, side, move.in_story(from))
}

// Whether a foot comes down in this frame, hard or softly. No move ends with a foot on the surface,
// so one that's there in the first frame has just landed.
pub fn is_footfall(steps: [Foot], frame: MoveFrame) -> Bool {
  if frame == 0 { return steps[0] is :firm(_) }
  steps[frame - 1] is :aloft(_) and steps[frame] is not :aloft(_)
}
