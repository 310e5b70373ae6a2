// Stage directions for each move: how far the companion goes, and how it feels. They're written for
// one that begins by facing right.
//
// A move has to begin exactly as the loop that it sets out from does, and end as the loop that it
// leads to begins. That's why nothing changes in a move's first frame or its last.
import ../canvas { pixel }
import ../direction { Cue, Gesture, Mood, ease, lean_per_speed, run_up, running_speed }
import ./moves { Move, MoveFrame }

const turn_frame = 12

// Whoever waits lets its leaves wilt only so far, and away from the hand that it holds out.
const waiting_droop = 0.45
const waiting_toss = -1.3

const reaching_lean = 0.1

// Returns how far the anchor has gone since the move's first frame.
fn travel(move: Move, time: F64) -> F64 {
  match move {
    :run => running_speed * time
    :slow => running_speed * (time - run_up(time, 1, 18))
    :start => running_speed * run_up(time, 1, 18)
    :jog | :turn | :offer | :reach | :sink | :wait => 0

    // The rescuer backs away further than its friend flies, so that they end up apart.
    :pull => ease([(25, 0), (46, -38)], time)
    :pop_free => ease([(25, 0), (42, 28)], time)
  }
}

// Returns how many whole pixels the anchor goes forward just before this frame.
pub fn advance(move: Move, frame: MoveFrame) -> Int { gone(move, frame) - gone(move, frame - 1) }

// Returns how many whole pixels the anchor has gone forward since the move's first frame.
pub fn gone(move: Move, frame: Int) -> Int { pixel(travel(move, F64(frame))) }

table acting(move: Move, frame: Int) -> (Mood, Gesture) {
  :turn     | 6..=11  => (:curious, :pump)
  :offer    | 3..=7   => (:anxious, :pump)
  :offer    | 8..=24  => (:anxious, :hold)
  :reach    | _       => (:anxious, :hold)
  :pull     | 0..=1   => (:anxious, :hold)
  :pull     | 2..=25  => (:straining, :hold)
  :pull     | 26..=35 => (:delighted, :hold)
  :pull     | 36..=45 => (:delighted, :pump)
  :sink     | 4..=11  => (:curious, :pump)
  :sink     | 12..=25 => (:curious, :ponder)
  :sink     | 26..=35 => (:puzzled, :ponder)
  :sink     | 36..=62 => (:dismayed, :throw_up)
  :sink     | 63..=72 => (:anxious, :beckon)
  :wait     | _       => (:anxious, :beckon)
  :pop_free | 0       => (:anxious, :beckon)
  :pop_free | 1..=23  => (:straining, :hold)
  :pop_free | 24..=29 => (:alarmed, :hold)
  :pop_free | 30..=35 => (:delighted, :hold)
  :pop_free | 36..=45 => (:delighted, :pump)
  _         | _       => (:running, :pump)
}

fn lean(move: Move, time: F64) -> F64 {
  match move {
    :turn => ease([(2, 0), (10, -0.12), (13, -0.12), (21, 0)], time)
    :offer => ease([(4, 0), (18, reaching_lean)], time)
    :reach => reaching_lean
    :pull => ease([(4, reaching_lean), (21, -0.16), (28, -0.16), (44, 0)], time)
    :pop_free => ease([(1, 0), (12, 0.16), (30, 0.16), (44, 0)], time)
    :run | :slow | :jog | :start | :sink | :wait => 0
  }
}

// Returns how much of a rescuer's crouch it has got into, from 0 to 1.
fn bend(move: Move, time: F64) -> F64 {
  match move {
    :offer => ease([(4, 0), (18, 1)], time)
    :reach => 1
    :pull => ease([(10, 1), (24, 0)], time)
    else => 0
  }
}

fn droop(move: Move, time: F64) -> F64 {
  match move {
    :sink => ease([(28, 0), (52, 0.9), (68, waiting_droop)], time)
    :wait => waiting_droop
    :pop_free => ease([(1, waiting_droop), (26, 0)], time)
    else => 0
  }
}

fn toss(move: Move, time: F64) -> F64 {
  match move {
    :turn => ease([(4, 0), (13, 0.7), (22, 0)], time)
    :pull => ease([(25, 0), (33, -1.5), (38, -1.5), (46, 0)], time)
    :sink => ease([(50, 0), (66, waiting_toss)], time)
    :wait => waiting_toss
    :pop_free => ease([(34, waiting_toss), (46, 0)], time)
    else => 0
  }
}

// `x` is how far ahead of the middle of the frame it stands, and `crouch` is how low it has to bend
// to reach its friend.
pub fn cue(move: Move, x: F64, crouch: F64, frame: MoveFrame) -> Cue {
  time = F64(frame)
  speed = travel(move, time + 0.5) - travel(move, time - 0.5)
  (mood, gesture) = acting(move, frame)
  Cue {
    x,
    speed,
    facing: if move is :turn and frame >= turn_frame { -1 } else { 1 },
    lean: lean(move, time) + speed * lean_per_speed,
    crouch: crouch * bend(move, time),
    droop: droop(move, time),
    toss: toss(move, time),
    mood,
    gesture,

    // The move before ended with the gesture that this one begins with.
    change: direction.gradual_change(frame, earlier => acting(move, max(earlier, 0)).1),
  }
}
