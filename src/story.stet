// The story, as told by the feet. The script says only what each foot tries to do, and the pool
// decides what becomes of it.
part proofs/story

import ./gait { Gait, highest_lift, is_enough, is_in_step, running_stays_up, solve }
import ./pool { Effort, Foot, Load }

// An act has these scenes in this order, and each is a row of the sheet.
pub table Scene | is_loop: Bool {
  run           | true
  hesitate      | false
  sink          | false
  turn_back     | false
  reach         | true
  pull          | false
  pop_free      | false
  hug           | true
  set_off       | false
}

pub const scene_frames = gait.loop_frames
pub const act_frames = 9 * scene_frames

// A frame of an act. The last value is the moment at which the next act begins.
pub type ActFrame = Int where 0 <= it <= act_frames

pub fn Scene.start(self) -> ActFrame { Int(self) * scene_frames }

pub type Role = straggler | rescuer
pub type Side = Int where 0 <= it <= 1  // 0 is on the left of the picture

// Every gait has one foot or the other landing at this frame, and the straggler leaves it there.
pub const stop_frame = 36

// The straggler's other foot dithers in the air until this frame.
const set_down_frame = 47

pub const grip_frame = 122
pub const pop_frame = 144
const heave_frames = 7
const flight_height = 18

// The straggler comes down from the flight on its last footfall up to this frame, and so is running
// when it lands.
pub const landed_frame = 164

pub fn landing_frame(gait: Gait) -> ActFrame {
  landed_frame / gait.cadence.step * gait.cadence.step
}

// Returns how far above its usual path the straggler is, as it flies out of the pool.
pub fn altitude(gait: Gait, frame: ActFrame) -> Int {
  flown = frame - pop_frame + 1
  length = landing_frame(gait) - pop_frame + 1
  if 0 < flown < length {
    4 * flight_height * flown * (length - flown) / (length * length)
  } else {
    0
  }
}

// The second foot is one step ahead of the first.
pub fn stride_frame(gait: Gait, side: Side, frame: ActFrame) -> Size {
  frame + side * gait.cadence.step
}

fn script(gait: Gait, load: Load, role: Role, side: Side, frame: ActFrame) -> Effort {
  running = gait.effort_at(stride_frame(gait, side, frame))
  if role is :rescuer or frame < stop_frame or frame >= landing_frame(gait) { return running }
  is_planted = gait.phase(stride_frame(gait, side, stop_frame)) == 0
  if not is_planted and frame < set_down_frame {
    return :lift((gait.lift * (set_down_frame - frame)).ceil_div(set_down_frame - stop_frame))
  }

  if frame < grip_frame { return :press }
  if frame < pop_frame { return heave(load, frame - grip_frame) }
  if frame == pop_frame { return :haul(0) }
  :lift(altitude(gait, frame) + if running is :lift(height) { height } else { 1 })
}

// The pull comes in heaves, and the pool takes a little back between them. No heave frees the foot.
fn heave(load: Load, pulled: Size) -> Effort {
  if pulled % heave_frames >= 4 { return :press }
  progress = pulled / heave_frames * 4 + pulled % heave_frames + 1
  :haul(max(load.floats_at * (14 - progress) / 14, 1))
}

// The rescuer runs all through an act, and the straggler until it stops and again once it lands.
spec fn is_running(gait: Gait, role: Role, frame: ActFrame) -> Bool {
  role is :rescuer or frame < stop_frame or frame >= landing_frame(gait)
}

// A running foot is on the surface for the first frames of each stride, and in the air for the
// rest.
pub spec fn keeps_time(foot: Foot, cadence: gait.Cadence, side: Side, frame: ActFrame) -> Bool {
  is_down = (frame + side * cadence.step) % (2 * cadence.step) < cadence.contact
  if is_down { foot is :firm(_) } else { foot is :aloft(_) }
}

// However hard they landed, both of the straggler's feet have gone in by this frame.
const stuck_frame = set_down_frame + pool.longest_firmness

// A hard landing stays up. Nothing else puts a foot on the surface, and its time there runs out.
pub spec fn obeys_pool(before: Foot, after: Foot, weight: pool.Weight) -> Bool {
  match (before, after) {
    (:aloft(fall), :sunk(_)) => weight * fall < pool.hard_blow
    (:aloft(fall), :firm(left)) => weight * fall >= pool.hard_blow and left < pool.longest_firmness
    (:firm(had), :firm(left)) => left < had
    (:sunk(_), :firm(_)) => false
    (_, :aloft(_)) | (:firm(_) | :sunk(_), :sunk(_)) => true
  }
}

// Returns what has become of one foot in each frame of an act.
pub fn footsteps(load: Load, leg: gait.LegLength, role: Role, side: Side) -> List<Foot> {
  claim never panics
  claim result.size == act_frames + 1

  // The rescuer never sinks at all. The straggler stays up until it stops, and again from the
  // moment that it's pulled free, right through the hug.
  claim every frame in 0..result.size {
    if role is :rescuer or frame < stop_frame or frame >= pop_frame {
      result[frame] is not :sunk(_)
    }
  }

  // Whoever is running keeps striking the pool, in time with its own gait. So does the straggler
  // in the frame where it stops, on whichever foot was due.
  claim every frame in 0..result.size {
    if is_running(solve(load.weight, leg), role, frame) or frame == stop_frame {
      keeps_time(result[frame], solve(load.weight, leg).cadence, side, frame)
    }
  }

  // The straggler does sink, and stays in until it's pulled free. While it waits, it floats.
  claim if role is :straggler {
    every frame in stuck_frame..pop_frame { result[frame] is :sunk(_) }
  }

  claim if role is :straggler {
    every frame in Scene.reach.start()..grip_frame { result[frame].depth() == load.floats_at }
  }

  claim every foot in result { foot.depth() <= load.floats_at }

  // It sinks slowly, by less than a pixel a frame.
  claim every frame in 1..result.size {
    result[frame].depth() < result[frame - 1].depth() + pool.depth_per_pixel
  }

  // The script can't overrule the pool.
  claim every frame in 1..result.size { obeys_pool(result[frame - 1], result[frame], load.weight) }

  gait = solve(load.weight, leg)
  var foot = Foot.aloft(gait.lift), steps = List<Foot>()
  for frame in 0..act_frames + 1 {
    invariant steps.size == frame
    invariant foot == if frame == 0 { :aloft(gait.lift) } else { steps[frame - 1] }
    invariant every past in 0..steps.size {
      is_on_script(steps[past], gait, load, role, side, past)
        and steps[past].depth() <= load.floats_at
    }

    invariant every past in 1..steps.size { obeys_pool(steps[past - 1], steps[past], load.weight) }
    invariant every past in 1..steps.size {
      steps[past].depth() < steps[past - 1].depth() + pool.depth_per_pixel
    }

    proof stays_on_script(foot, gait, load, role, side, frame)
    foot = foot.after(script(gait, load, role, side, frame), load)
    steps.push(foot)
  }

  steps
}

// Nobody gets to rest: no foot is on the surface for five frames in a row.
pub proof fn nobody_stands(
  load: Load,
  leg: gait.LegLength,
  role: Role,
  side: Side,
  from: ActFrame,
) {
  require from + 4 <= act_frames
  claim any frame in from..=from + 4 { footsteps(load, leg, role, side)[frame] is not :firm(_) }

  spec steps = footsteps(load, leg, role, side)

  // The first of the five has less than four frames left, and each of the others has less again.
  prove if from > 0 { obeys_pool(steps[from - 1], steps[from], load.weight) }
}

// Nobody hovers: each of the rescuer's feet comes down on the surface in any twelve frames, and so
// does each of the straggler's from the hug on.
pub proof fn nobody_hovers(
  load: Load,
  leg: gait.LegLength,
  role: Role,
  side: Side,
  from: ActFrame,
) {
  require from + 12 <= act_frames, role is :rescuer or from >= Scene.hug.start()
  claim any frame in from..from + 12 {
    footsteps(load, leg, role, side)[frame] is :aloft(_)
      and footsteps(load, leg, role, side)[frame + 1] is :firm(_)
  }

  spec step = solve(load.weight, leg).cadence.step
  spec top = from + 2 * step - 1 - (from + side * step) % (2 * step)

  // This is the last frame of the swing.
  prove footsteps(load, leg, role, side)[top] is :aloft(_)

  // The strike comes straight after it.
  prove footsteps(load, leg, role, side)[top + 1] is :firm(_)
}

// Returns the lowest that any of these feet went, in fractions of a pixel.
pub fn deepest(steps: [Foot]) -> Int {
  claim every foot in steps { foot.depth() <= result }
  claim result == 0 or any foot in steps { foot.depth() == result }

  steps.map(foot => foot.depth()).max() else 0
}
