// Stage directions for each move: how far the companion goes, and how it feels. They're written for
// one that begins by facing right.
//
// A move has to begin exactly as the loop that it sets out from does, and end as the loop that it
// leads to begins. That's why nothing changes in a move's first frame or its last.
//
// A frame that has to match the feet is written with its name from footwork.stet. A frame that's a
// bare number is a matter of taste, so long as the move begins and ends as it should.
import ../canvas { pixel }
import ../direction { Beat, Cue, acting, ease, lean_per_speed, run_up, running_speed }
import ./footwork { grip_frame, landed_frame, pop_frame, stop_frame }
import ./moves { Move, MoveFrame }

const turn_frame = 12

// Whoever waits lets its leaves wilt only so far, and away from the hand that it holds out.
const waiting_droop = 0.45
const waiting_toss = -1.3

const reaching_lean = 0.1

// Returns how far the anchor has gone since the move's first frame.
fn travel(move: Move, time: F64) -> F64 {
  match move {
    :run => running_speed * time
    :slow => running_speed * (time - run_up(time, 1, 18))
    :start => running_speed * run_up(time, 1, 18)
    :jog | :turn | :offer | :reach | :sink | :wait => 0

    // The rescuer backs away further than its friend flies, so that they end up apart.
    :pull => ease([(pop_frame + 1, 0), (46, -38)], time)
    :pop_free => ease([(pop_frame + 1, 0), (42, 28)], time)
  }
}

// Returns how many whole pixels the anchor goes forward just before this frame.
pub fn advance(move: Move, frame: MoveFrame) -> Int { gone(move, frame) - gone(move, frame - 1) }

// Returns how many whole pixels the anchor has gone forward since the move's first frame.
pub fn gone(move: Move, frame: Int) -> Int { pixel(travel(move, F64(frame))) }

table beats(move: Move) -> [Beat] {
  :run or :slow or :jog or :start => []
  :turn                           => [(6, :curious, :pump), (turn_frame, :running, :pump)]
  :offer                          => [(3, :anxious, :pump), (8, :anxious, :hold)]
  :reach                          => [(0, :anxious, :hold)]
  :pull                           => [
    (0, :anxious, :hold),
    (grip_frame, :straining, :hold),
    (26, :delighted, :hold),
    (36, :delighted, :pump),
    (46, :running, :pump),
  ]
  :sink                           => [
    (4, :curious, :pump),
    (stop_frame, :curious, :ponder),
    (26, :puzzled, :ponder),
    (36, :dismayed, :throw_up),
    (63, :anxious, :beckon),
  ]
  :wait                           => [(0, :anxious, :beckon)]
  :pop_free                       => [
    (0, :anxious, :beckon),
    (1, :straining, :hold),
    (pop_frame, :alarmed, :hold),
    (30, :delighted, :hold),
    (36, :delighted, :pump),
    (46, :running, :pump),
  ]
}

fn lean(move: Move, time: F64) -> F64 {
  match move {
    :turn => ease([(2, 0), (10, -0.12), (13, -0.12), (21, 0)], time)
    :offer => ease([(4, 0), (18, reaching_lean)], time)
    :reach => reaching_lean
    :pull => ease([(4, reaching_lean), (21, -0.16), (28, -0.16), (landed_frame, 0)], time)
    :pop_free => ease([(1, 0), (12, 0.16), (30, 0.16), (landed_frame, 0)], time)
    :run | :slow | :jog | :start | :sink | :wait => 0
  }
}

// Returns how much of a rescuer's crouch it has got into, from 0 to 1.
fn bend(move: Move, time: F64) -> F64 {
  match move {
    :offer => ease([(4, 0), (18, 1)], time)
    :reach => 1
    :pull => ease([(10, 1), (pop_frame, 0)], time)
    else => 0
  }
}

fn droop(move: Move, time: F64) -> F64 {
  match move {
    :sink => ease([(28, 0), (52, 0.9), (68, waiting_droop)], time)
    :wait => waiting_droop
    :pop_free => ease([(1, waiting_droop), (26, 0)], time)
    else => 0
  }
}

fn toss(move: Move, time: F64) -> F64 {
  match move {
    :turn => ease([(4, 0), (13, 0.7), (22, 0)], time)
    :pull => ease([(pop_frame + 1, 0), (33, -1.5), (38, -1.5), (46, 0)], time)
    :sink => ease([(50, 0), (66, waiting_toss)], time)
    :wait => waiting_toss
    :pop_free => ease([(34, waiting_toss), (46, 0)], time)
    else => 0
  }
}

// `x` is how far ahead of the middle of the frame it stands, and `crouch` is how low it has to bend
// to reach its friend.
pub fn cue(move: Move, x: F64, crouch: F64, frame: MoveFrame) -> Cue {
  time = F64(frame)
  speed = travel(move, time + 0.5) - travel(move, time - 0.5)
  (mood, gesture) = acting(beats(move), frame)
  Cue {
    x,
    speed,
    facing: if move is :turn and frame >= turn_frame { -1 } else { 1 },
    lean: lean(move, time) + speed * lean_per_speed,
    crouch: crouch * bend(move, time),
    droop: droop(move, time),
    toss: toss(move, time),
    mood,
    gesture,

    // The move before ended with the gesture that this one begins with.
    change: direction.gradual_change(frame, earlier => acting(beats(move), max(earlier, 0)).1),
  }
}
