// The pool of cornstarch, which is firm only when it's struck. It's worked out for one foot and one
// frame at a time, and everything on the sheet stands or sinks by these rules.

// Sinking is slower than a pixel a frame, so depths are in fractions of a pixel.
pub const depth_per_pixel = 16

// The least blow that makes the pool firm. A blow is a weight times the height that it fell from.
pub const hard_blow = 40

// No blow keeps the pool firm for more frames than this.
pub const longest_firmness = 4

// How many frames it takes to go from the surface to floating.
pub const settling_frames = 44

pub type Weight = Int where 8 <= it <= 400  // in grams
pub type Height = Int where 1 <= it <= 64   // in pixels above the surface
pub type Depth = Int where 1 <= it <= 32 * depth_per_pixel
pub type Firmness = Int where 0 <= it <= longest_firmness  // in frames

// What a foot carries. Cornstarch is denser than any vegetable, so each one floats in the end.
pub data Load { weight: Weight, floats_at: Depth }

pub type Foot =
  | aloft(Height)
  | firm(Firmness)  // on the surface, which will hold for this many more frames
  | sunk(Depth)

// What is done with a foot during one frame.
pub type Effort =
  | lift(Height)
  | press
  | haul(Size)  // a friend pulls it up to this depth, and 0 frees it

// Returns the blow that keeps the pool firm for this long. Each extra frame costs more than the
// last.
pub fn blow_for(frames: Firmness) -> Int { hard_blow * frames * frames }

// Returns how long the pool stays firm under a foot that falls from this height.
pub fn firmness(weight: Weight, fall: Height) -> Firmness {
  claim (result > 0) == (weight * fall >= hard_blow)
  claim every frames: Firmness { (result >= frames) == (weight * fall >= blow_for(frames)) }

  blow = weight * fall
  if blow >= blow_for(4) { return 4 }
  if blow >= blow_for(3) { return 3 }
  if blow >= blow_for(2) { return 2 }
  if blow >= blow_for(1) { 1 } else { 0 }
}

pub fn Foot.depth(self) -> Int {
  if self is :sunk(depth) { depth } else { 0 }
}

pub fn Foot.height(self) -> Int {
  if self is :aloft(height) { height } else { 0 }
}

// Returns the foot one frame later.
pub fn Foot.after(self, effort: Effort, load: Load) -> Foot {
  // A foot that lands hard stays on the surface, and one that lands softly goes straight in.
  claim if self is :aloft(fall) and effort is :press {
    if load.weight * fall >= hard_blow { result is :firm(_) } else { result is :sunk(_) }
  }

  // Without a friend, a sunk foot keeps going down until it floats, however it struggles.
  claim if self is :sunk(depth) and effort is not :haul(_) {
    result.depth() > depth or result.depth() == load.floats_at
  }

  // Nobody goes under.
  claim result.depth() <= load.floats_at

  match (self, effort) {
    (:sunk(_), :haul(0)) => :aloft(1)
    (:sunk(depth), :haul(target)) => :sunk(min(min(depth, target), load.floats_at))
    (:sunk(depth), _) => sink(depth, load)
    (_, :lift(height)) => :aloft(height)
    (_, :haul(_)) => :aloft(1)
    (:aloft(fall), :press) => stand(firmness(load.weight, fall), load)
    (:firm(frames), :press) => stand(frames, load)
  }
}

fn stand(frames: Firmness, load: Load) -> Foot {
  if frames > 0 { :firm(frames - 1) } else { sink(0, load) }
}

fn sink(depth: Size, load: Load) -> Foot {
  :sunk(min(depth + load.floats_at.ceil_div(settling_frames), load.floats_at))
}

spec fn left_down(foot: Foot, load: Load, frames: Int) -> Foot {
  if frames <= 0 { foot } else { left_down(foot, load, frames - 1).after(:press, load) }
}

// A foot that lingers always sinks, whoever's it is and however hard it landed.
pub proof fn lingering_sinks(foot: Foot, load: Load, frames: Int) {
  require frames >= 1
  claim if frames > longest_firmness { left_down(foot, load, frames) is :sunk(_) }
  claim left_down(foot, load, frames) is not :aloft(_)
  claim if left_down(foot, load, frames) is :firm(left) { left + frames <= longest_firmness }

  if frames > 1 { lingering_sinks(foot, load, frames - 1) }
}
