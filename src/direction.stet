// Stage directions: where the camera and the two actors are in each frame of an act, and how they
// feel. They're written for an act that begins by running to the right. It ends with the two
// running to the left in each other's places, so its mirror image can follow it.
//
// Nothing here may change from the first frame of a loop up to the first frame of the next scene.
// That's why most changes begin one frame into a scene.
import ./story { ActFrame, Role, grip_frame, pop_frame, stop_frame }

pub type Mood =
  | running
  | carefree
  | curious
  | puzzled
  | dismayed
  | alarmed
  | anxious
  | straining
  | delighted
  | blissful

pub type Gesture = pump | ponder | dangle | throw_up | offer | grope | beckon | hold | embrace

// How far the hands have got, from 0 to 1, on their way from an earlier gesture.
pub data Change { from: Gesture, progress: F64 }

pub data Cue {
  x: F64,       // in pixels from the middle of the frame
  speed: F64,   // over the pool, in pixels a frame
  facing: Int,  // 1 is to the right, and -1 to the left
  lean: F64,    // in pixels to the right for each pixel up
  crouch: F64,
  droop: F64,  // of the leaves, from 0 to 1
  toss: F64,   // of the leaves to the right, to keep them out of a friend's face
  mood: Mood,
  gesture: Gesture,
  change: Change,
}

// How far apart the two stand, and how low the rescuer has to bend. These depend on their sizes.
pub data Spacing { reach: F64, crouch: F64, hug: F64 }

pub const running_speed = 3.0
pub const lean_per_speed = 0.03

// Where the straggler runs, and then sinks. The rescuer runs as far on the other side of the
// middle.
pub const rear_x = -26.0

const turn_frame = 67
const change_frames = 4

// Returns a value that eases from each (frame, value) key to the next, and is still outside them.
pub fn ease(keys: [(F64, F64)], time: F64) -> F64 {
  next = keys.find_where(key => key.0 > time) else return keys[keys.size - 1].1
  if next == 0 { return keys[0].1 }
  (from_time, from) = keys[next - 1]
  (to_time, to) = keys[next]
  along = (time - from_time) / (to_time - from_time)
  from + (to - from) * along * along * (3 - 2 * along)
}

// Returns the distance that's covered by going steadily from rest to one pixel a frame.
pub fn run_up(time: F64, start: F64, frames: F64) -> F64 {
  gone = time - start
  if gone <= 0 { return 0 }
  if gone < frames { gone * gone / (2 * frames) } else { gone - frames / 2 }
}

// Returns how far the camera has gone. It stops with the straggler, follows its flight, and leaves
// the way that it came.
pub fn camera(time: F64) -> F64 {
  running = time - run_up(time, 25, 10) - run_up(time, 195, 18)
  running_speed * running + ease([(145, 0), (164, 27)], time)
}

fn place(role: Role, spacing: Spacing, time: F64) -> F64 {
  hugging = spacing.hug / 2
  helping = rear_x + spacing.reach
  match role {
    :straggler => ease([(145, rear_x), (165, -hugging), (194, -hugging), (215, rear_x)], time)
    :rescuer => ease(
      [
        (25, -rear_x),
        (48, 33),
        (73, 33),
        (94, helping),
        (145, helping),
        (156, helping + 8),
        (166, hugging),
        (194, hugging),
        (215, -rear_x),
      ],
      time,
    )
  }
}

table straggler_acting(frame: Int) -> (Mood, Gesture) {
  0..=27    => (:running, :pump)
  28..=35   => (:curious, :pump)
  36..=50   => (:curious, :ponder)
  51..=58   => (:puzzled, :dangle)
  59..=66   => (:dismayed, :dangle)
  67..=89   => (:dismayed, :throw_up)
  90..=121  => (:anxious, :grope)
  122..=143 => (:straining, :hold)
  144..=149 => (:alarmed, :hold)
  150..=163 => (:delighted, :hold)
  164..=194 => (:blissful, :embrace)
  195..=206 => (:delighted, :pump)
  else      => (:running, :pump)
}

table rescuer_acting(frame: Int) -> (Mood, Gesture) {
  0..=33    => (:running, :pump)
  34..=55   => (:carefree, :pump)
  56..=61   => (:puzzled, :pump)
  62..=73   => (:alarmed, :throw_up)
  74..=87   => (:anxious, :pump)
  88..=121  => (:anxious, :offer)
  122..=145 => (:straining, :hold)
  146..=163 => (:delighted, :hold)
  164..=194 => (:blissful, :embrace)
  195..=206 => (:delighted, :pump)
  else      => (:running, :pump)
}

fn gesture_at(role: Role, frame: Int) -> Gesture {
  if role is :straggler { straggler_acting(frame).1 } else { rescuer_acting(frame).1 }
}

// A new gesture takes a few frames, so that the hands don't jump.
pub fn gradual_change(frame: Int, gesture_in: fn(Int) -> Gesture) -> Change {
  recent = List.filled_by(change_frames, ago => gesture_in(frame - ago))
  Change {
    from: recent[change_frames - 1],
    progress: F64(recent.count(each => each == recent[0])) / F64(change_frames),
  }
}

// The grip is sudden: the hands have all but met by then, and have to be joined when the pull
// begins.
fn change_at(role: Role, frame: ActFrame) -> Change {
  if gesture_at(role, frame) is :hold { return Change { from: :hold, progress: 1 } }
  gradual_change(frame, earlier => gesture_at(role, earlier))
}

pub fn cue(role: Role, spacing: Spacing, frame: ActFrame) -> Cue {
  time = F64(frame)
  moved = place(role, spacing, time + 0.5) - place(role, spacing, time - 0.5)
  speed = moved + camera(time + 0.5) - camera(time - 0.5)
  x = place(role, spacing, time)
  closeness = ease([(145, 0), (152, 1.7), (160, 1.7), (166, 1.4), (194, 1.4), (204, 0)], time)
  match role {
    :straggler => {
      (mood, gesture) = straggler_acting(frame)
      lean = ease([(121, 0), (132, 0.16), (150, 0.16), (164, 0.08), (193, 0.08), (198, 0)], time)
      Cue {
        x,
        speed,
        facing: if frame < 198 { 1 } else { -1 },
        lean: lean + speed * lean_per_speed,
        crouch: 0,
        droop: ease([(52, 0), (88, 1), (121, 1), (146, 0)], time),
        toss: -closeness,
        mood,
        gesture,
        change: change_at(role, frame),
      }
    }
    :rescuer => {
      (mood, gesture) = rescuer_acting(frame)
      lean = ease(
        [
          (86, 0),
          (95, -0.1),
          (124, -0.1),
          (141, 0.16),
          (148, 0.16),
          (164, -0.08),
          (193, -0.08),
          (198, 0),
        ],
        time,
      )
      Cue {
        x,
        speed,
        facing: if frame < turn_frame { 1 } else { -1 },
        lean: lean + speed * lean_per_speed,
        crouch: ease([(86, 0), (95, spacing.crouch), (130, spacing.crouch), (144, 0)], time),
        droop: 0,
        toss: closeness,
        mood,
        gesture,
        change: change_at(role, frame),
      }
    }
  }
}

// Returns the cue for an act that begins by running this way.
pub fn Cue.heading(self, heading: Int) -> Cue {
  sign = F64(heading)
  Cue {
    ..self,
    x: @x * sign,
    speed: @speed * sign,
    facing: @facing * heading,
    lean: @lean * sign,
    toss: @toss * sign,
  }
}
