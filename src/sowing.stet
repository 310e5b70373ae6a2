// The growing advice on the packet.
import random
import ./act { Act }
import ./catalog { Build }
import ./gait { Cadence }
import ./vegetable { Pair, pick }
import ./story
import ./pool

// Returns how deep to sow the one that sinks in this act, in millimeters. A pixel is a millimeter.
pub fn depth(act: Act) -> Int {
  // No foot went deeper than this, and one of them went into the last millimeter.
  claim every steps in act.straggler.steps {
    every foot in steps { foot.depth() <= result * pool.depth_per_pixel }
  }

  claim result == 0 or any steps in act.straggler.steps {
    any foot in steps { foot.depth() > (result - 1) * pool.depth_per_pixel }
  }

  steps = act.straggler.steps
  max(story.deepest(steps[0]), story.deepest(steps[1])).ceil_div(pool.depth_per_pixel)
}

// Each companion has a depth of its own, which is where it floats, and is never nothing.
pub proof fn each_is_sown_where_it_floats(pair: Pair, build: Build) {
  claim if Act.new(pair, build) returns act {
    depth(act) == pair.of(build).load.floats_at.ceil_div(pool.depth_per_pixel) and depth(act) > 0
  }

  prove if Act.new(pair, build) returns act {
    act.straggler.steps[0][story.Scene.reach.start()].depth() == pair.of(build).load.floats_at
  }
}

fn habit(cadence: Cadence) -> List<Text> {
  match cadence {
    :pound => ["likes to be stamped in", "crops heavily, on both feet", "may be heard next door"]
    :trot => ["prefers a brisk, firm bed", "comes on at a steady trot", "is hardy until distracted"]
    :scamper => ["is inclined to bolt", "will not stay in its row", "runs early to seed"]
    :patter => ["is quick to come up", "trembles, but this is normal", "never quite settles in"]
  }
}

const cautions: [Str; 5] = [
  "Do not allow to stand.",
  "Protect from butterflies.",
  "If one goes under, send the other.",
  "Lift gently, by the hand.",
  "Keep moving until established.",
]

const promises: [Str; 4] = [
  "Sow together. Never thin to one.",
  "Space no more than an arm apart.",
  "Does poorly alone.",
  "Ready to hug in ten seconds.",
]

// Returns a line about each companion's way of running, and two about the pair.
pub fn advice(seed: Int, pair: Pair) -> List<Text> {
  var rng = random.stream(seed, 2), lines = List<Text>()
  for runner in [pair.stout, pair.slight] {
    lines.push("The {runner.kind.title()} {pick(edit rng, habit(runner.gait().cadence))}.")
  }

  lines.push(pick(edit rng, cautions))
  lines.push(pick(edit rng, promises))
  lines
}
