// One telling of the story. The sheet has two acts, so that each companion has a turn at sinking.
import ./canvas { pixel }
import ./casting { Part }
import ./catalog { Build }
import ./direction { Cue, Spacing }
import ./pose { Pose }
import ./story { ActFrame, Role }
import ./vegetable { Pair, Vegetable }

fn cast(runner: Vegetable, role: Role) -> Part {
  left = story.footsteps(runner.load, runner.leg, role, 0)
  right = story.footsteps(runner.load, runner.leg, role, 1)
  Part { runner, role, start: 0, steps: [left, right] }
}

// Whether this vegetable plays the part, on the feet that the story gives its weight and legs.
spec fn is_cast(part: Part, runner: Vegetable, role: Role) -> Bool {
  identical(part.runner, runner)
    and part.role == role
    and part.start == 0
    and every side: story.Side {
      part.steps[side] == story.footsteps(runner.load, runner.leg, role, side)
    }
}

// `heading` is 1 if the act begins by running to the right, and -1 if to the left.
pub data Act { straggler: Part, rescuer: Part, heading: Int, spacing: Spacing }

// Returns the act in which this one of the pair stops and sinks.
pub fn Act.new(pair: Pair, sinker: Build) -> Act {
  claim is_cast(
    result.straggler,
    if sinker is :stout { pair.stout } else { pair.slight },
    :straggler,
  )
  claim is_cast(result.rescuer, if sinker is :stout { pair.slight } else { pair.stout }, :rescuer)

  straggler = pair.of(sinker)
  rescuer = pair.of(sinker.other())
  Act {
    straggler: cast(straggler, :straggler),
    rescuer: cast(rescuer, :rescuer),
    heading: if sinker is :stout { 1 } else { -1 },
    spacing: pose.spacing(straggler, rescuer),
  }
}

pub fn Act.part(self, role: Role) -> read Part {
  if role is :straggler { @straggler } else { @rescuer }
}

pub fn Act.role_of(self, build: Build) -> Role {
  if @straggler.runner.kind.build == build { :straggler } else { :rescuer }
}

// The second act starts where the first ended, and so it ends where the first started.
pub fn Act.camera(self, frame: ActFrame) -> Int {
  gone = pixel(direction.camera(F64(frame)))
  if @heading > 0 { gone } else { pixel(direction.camera(F64(story.act_frames))) - gone }
}

fn Act.cue(self, role: Role, frame: ActFrame) -> Cue {
  direction.cue(role, @spacing, frame).heading(@heading)
}

pub fn Act.pose(self, role: Role, frame: ActFrame) -> Pose {
  own = @part(role)
  friend = @part(if role is :straggler { :rescuer } else { :straggler })
  other = friend.stance(@cue(friend.role, frame), frame)
  pose.pose(own.runner, own.stance(@cue(own.role, frame), frame), friend.runner, other)
}
