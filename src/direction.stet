// Stage directions: where the camera and the two actors are in each frame of an act, and how they
// feel. They're written for an act that begins by running to the right. It ends with the two
// running to the left in each other's places, so its mirror image can follow it.
//
// Nothing here may change from the first frame of a loop up to the first frame of the next scene.
// That's why most changes begin one frame into a scene.
//
// A frame that has to match the feet is written with its name from story.stet, and one at the edge
// of a loop with its name from below. A frame that's a bare number is a matter of taste, so long as
// it leaves the loops alone.
import ./story { ActFrame, Role, Scene, grip_frame, landed_frame, pop_frame, stop_frame }

pub type Mood =
  | running
  | carefree
  | curious
  | puzzled
  | dismayed
  | alarmed
  | anxious
  | straining
  | delighted
  | blissful

pub type Gesture = pump | ponder | dangle | throw_up | offer | grope | beckon | hold | embrace

// How far the hands have got, from 0 to 1, on their way from an earlier gesture.
pub data Change { from: Gesture, progress: F64 }

pub data Cue {
  x: F64,       // in pixels from the middle of the frame
  speed: F64,   // over the pool, in pixels a frame
  facing: Int,  // 1 is to the right, and -1 to the left
  lean: F64,    // in pixels to the right for each pixel up
  crouch: F64,
  droop: F64,  // of the leaves, from 0 to 1
  toss: F64,   // of the leaves to the right, to keep them out of a friend's face
  mood: Mood,
  gesture: Gesture,
  change: Change,
}

// How far apart the two stand, and how low the rescuer has to bend. These depend on their sizes.
pub data Spacing { reach: F64, crouch: F64, hug: F64 }

pub const running_speed = 3.0
pub const lean_per_speed = 0.03

// Where the straggler runs, and then sinks. The rescuer runs as far on the other side of the
// middle.
pub const rear_x = -26.0

// The nearest frames to each loop at which a direction starts or finishes changing.
const after_run = Scene.hesitate.start() + 1
const before_reach = Scene.reach.start() - 1
const after_reach = Scene.pull.start() + 1
const after_hug = Scene.set_off.start() + 1
const before_run = story.act_frames - 1

const turn_frame = 67
const change_frames = 4

// Returns a value that eases from each (frame, value) key to the next, and is still outside them.
pub fn ease(keys: [(Int, F64)], time: F64) -> F64 {
  next = keys.find_where(key => F64(key.0) > time) else return keys[keys.size - 1].1
  if next == 0 { return keys[0].1 }
  (from_frame, from) = keys[next - 1]
  (to_frame, to) = keys[next]
  along = (time - F64(from_frame)) / F64(to_frame - from_frame)
  from + (to - from) * along * along * (3 - 2 * along)
}

// Returns the distance that's covered by going steadily from rest to one pixel a frame.
pub fn run_up(time: F64, start: F64, frames: F64) -> F64 {
  gone = time - start
  if gone <= 0 { return 0 }
  if gone < frames { gone * gone / (2 * frames) } else { gone - frames / 2 }
}

// Returns how far the camera has gone. It stops with the straggler, follows its flight, and leaves
// the way that it came.
pub fn camera(time: F64) -> F64 {
  // It has to be at rest by the frame before the straggler's foot is left down.
  slowing = run_up(time, F64(after_run), F64(stop_frame - 1 - after_run))
  running = time - slowing - run_up(time, 195, 18)
  running_speed * running + ease([(pop_frame + 1, 0), (landed_frame, 27)], time)
}

fn place(role: Role, spacing: Spacing, time: F64) -> F64 {
  hugging = spacing.hug / 2
  helping = rear_x + spacing.reach
  match role {
    :straggler =>
      ease([(pop_frame + 1, rear_x), (165, -hugging), (194, -hugging), (before_run, rear_x)], time)
    :rescuer => ease(
      [
        (after_run, -rear_x),
        (48, 33),
        (73, 33),
        (94, helping),
        (pop_frame + 1, helping),
        (156, helping + 8),
        (166, hugging),
        (194, hugging),
        (before_run, -rear_x),
      ],
      time,
    )
  }
}

// The frame from which an actor has a mood and a gesture, until its next beat.
pub type Beat = (Int, Mood, Gesture)

// Before its first beat, an actor just runs.
pub fn acting(script: [Beat], frame: Int) -> (Mood, Gesture) {
  (_, mood, gesture) = script.last_where(beat => beat.0 <= frame) else return (:running, :pump)
  (mood, gesture)
}

table beats(role: Role) -> [Beat] {
  :straggler => [
    (28, :curious, :pump),
    (stop_frame, :curious, :ponder),
    (51, :puzzled, :dangle),
    (59, :dismayed, :dangle),
    (67, :dismayed, :throw_up),
    (90, :anxious, :grope),
    (grip_frame, :straining, :hold),
    (pop_frame, :alarmed, :hold),
    (150, :delighted, :hold),
    (landed_frame, :blissful, :embrace),
    (195, :delighted, :pump),
    (207, :running, :pump),
  ]
  :rescuer   => [
    (34, :carefree, :pump),
    (56, :puzzled, :pump),
    (62, :alarmed, :throw_up),
    (74, :anxious, :pump),
    (88, :anxious, :offer),
    (grip_frame, :straining, :hold),
    (146, :delighted, :hold),
    (landed_frame, :blissful, :embrace),
    (195, :delighted, :pump),
    (207, :running, :pump),
  ]
}

fn gesture_at(role: Role, frame: Int) -> Gesture { acting(beats(role), frame).1 }

// A new gesture takes a few frames, so that the hands don't jump.
pub fn gradual_change(frame: Int, gesture_in: fn(Int) -> Gesture) -> Change {
  recent = List.filled_by(change_frames, ago => gesture_in(frame - ago))
  Change {
    from: recent[change_frames - 1],
    progress: F64(recent.count(each => each == recent[0])) / F64(change_frames),
  }
}

// The grip is sudden: the hands have all but met by then, and have to be joined when the pull
// begins.
fn change_at(role: Role, frame: ActFrame) -> Change {
  if gesture_at(role, frame) is :hold { return Change { from: :hold, progress: 1 } }
  gradual_change(frame, earlier => gesture_at(role, earlier))
}

pub fn cue(role: Role, spacing: Spacing, frame: ActFrame) -> Cue {
  time = F64(frame)
  moved = place(role, spacing, time + 0.5) - place(role, spacing, time - 0.5)
  speed = moved + camera(time + 0.5) - camera(time - 0.5)
  x = place(role, spacing, time)
  (mood, gesture) = acting(beats(role), frame)
  closeness =
    ease([(pop_frame + 1, 0), (152, 1.7), (160, 1.7), (166, 1.4), (194, 1.4), (204, 0)], time)
  match role {
    :straggler => {
      lean = ease(
        [
          (after_reach, 0),
          (132, 0.16),
          (150, 0.16),
          (landed_frame, 0.08),
          (after_hug, 0.08),
          (198, 0),
        ],
        time,
      )
      Cue {
        x,
        speed,
        facing: if frame < 198 { 1 } else { -1 },
        lean: lean + speed * lean_per_speed,
        crouch: 0,
        droop: ease([(52, 0), (88, 1), (after_reach, 1), (146, 0)], time),
        toss: -closeness,
        mood,
        gesture,
        change: change_at(role, frame),
      }
    }
    :rescuer => {
      lean = ease(
        [
          (86, 0),
          (before_reach, -0.1),
          (124, -0.1),
          (141, 0.16),
          (148, 0.16),
          (landed_frame, -0.08),
          (after_hug, -0.08),
          (198, 0),
        ],
        time,
      )
      Cue {
        x,
        speed,
        facing: if frame < turn_frame { 1 } else { -1 },
        lean: lean + speed * lean_per_speed,
        crouch: ease(
          [(86, 0), (before_reach, spacing.crouch), (130, spacing.crouch), (pop_frame, 0)],
          time,
        ),
        droop: 0,
        toss: closeness,
        mood,
        gesture,
        change: change_at(role, frame),
      }
    }
  }
}

// Returns the cue for an act that begins by running this way.
pub fn Cue.heading(self, heading: Int) -> Cue {
  sign = F64(heading)
  Cue {
    ..self,
    x: @x * sign,
    speed: @speed * sign,
    facing: @facing * heading,
    lean: @lean * sign,
    toss: @toss * sign,
  }
}
