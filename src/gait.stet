// Works out how a vegetable has to run to stay on top of the pool.
import ./pool { Effort, Firmness, Foot, Height, Load }

pub type LegLength = Int where 8 <= it <= 18  // in pixels

// Every stride, which is a step with each foot, fits a whole number of times into this many frames.
pub const loop_frames = 24

// `step` is the frames from one footfall to the next, and `contact` is how many of those the foot
// is down for.
pub table Cadence | step: Int | contact: Firmness | verb: Str {
  pound           | 6         | 4                 | "pounds"
  trot            | 4         | 3                 | "trots"
  scamper         | 3         | 2                 | "scampers"
  patter          | 2         | 1                 | "patters"
}

// `lift` is the height from which each foot is brought down.
pub data Gait { cadence: Cadence, lift: Height }

// A lower step than this would be too small to see.
const lowest_lift = 4

pub fn highest_lift(leg: LegLength) -> Height { leg * 2 / 3 }

// Whether each footfall keeps the pool firm for as long as that foot is down.
pub spec fn is_enough(gait: Gait, weight: pool.Weight) -> Bool {
  weight * gait.lift >= pool.blow_for(gait.cadence.contact)
}

// Returns the most leisurely gait that keeps this weight up. A heavy body can strike hard enough to
// rest on each foot, but a tiny one has to be off again at once.
pub fn solve(weight: pool.Weight, leg: LegLength) -> Gait {
  claim is_enough(result, weight)
  claim result.lift <= highest_lift(leg)
  claim every slower: Cadence {
    if slower.step > result.cadence.step {
      not is_enough(Gait { cadence: slower, lift: highest_lift(leg) }, weight)
    }
  }

  cadence: Cadence = match pool.firmness(weight, highest_lift(leg)) {
    4 => :pound
    3 => :trot
    2 => :scamper
    else => :patter
  }

  Gait { cadence, lift: max(pool.blow_for(cadence.contact).ceil_div(weight), lowest_lift) }
}

pub fn Gait.stride(self) -> Int { 2 * @cadence.step }

// Returns how many frames ago the foot struck.
pub fn Gait.phase(self, frame: Size) -> Int { frame % @stride() }

// The foot rises all through its swing, so that it comes down from its full lift.
pub fn Gait.effort_at(self, frame: Size) -> Effort {
  swung = @phase(frame) - @cadence.contact + 1
  if swung <= 0 { return :press }
  swing = @stride() - @cadence.contact
  :lift((@lift * (swing + swung)).ceil_div(2 * swing))
}

// Whether a foot is where running would leave it after its effort in this frame, or else higher.
pub spec fn is_in_step(foot: Foot, gait: Gait, frame: Size) -> Bool {
  match gait.effort_at(frame) {
    :lift(height) => foot is :aloft(raised) and raised >= height
    else => foot is :firm(left) and left >= gait.cadence.contact - 1 - gait.phase(frame)
  }
}

// A running foot is still in step one frame later, and so it never sinks.
pub proof fn running_stays_up(foot: Foot, gait: Gait, load: Load, frame: Size, next: Size) {
  require is_enough(gait, load.weight), is_in_step(foot, gait, frame), next == frame + 1
  claim is_in_step(foot.after(gait.effort_at(next), load), gait, next)
  claim foot.after(gait.effort_at(next), load) is not :sunk(_)
}

// The footwork repeats exactly after one loop.
pub proof fn footwork_loops(gait: Gait, frame: Size, later: Size) {
  require later == frame + loop_frames
  claim gait.effort_at(later) == gait.effort_at(frame)
}
