// One companion making one move.
import ../canvas { pixel }
import ../catalog { Build }
import ../direction { Cue, Spacing }
import ../pool { Foot }
import ../pose { Pose, Stance }
import ../vegetable { Pair, Vegetable }
import ./footwork
import ./moves { Action, Move, MoveFrame }
import ./staging

// Who does what, with what becomes of each foot in every frame.
pub data Part { runner: Vegetable, action: Action, steps: [List<Foot>; 2] }

fn cast(runner: Vegetable, action: Action) -> Part {
  left = footwork.footsteps(runner.load, runner.leg, action.move, 0)
  right = footwork.footsteps(runner.load, runner.leg, action.move, 1)
  Part { runner, action, steps: [left, right] }
}

// Returns how far to the right its anchor has gone since the move's first frame.
pub fn Part.gone(self, frame: MoveFrame) -> Int {
  staging.gone(@action.move, frame) * @action.way.heading
}

// Returns how far to the right its anchor goes just before this frame.
pub fn Part.advance(self, frame: MoveFrame) -> Int {
  staging.advance(@action.move, frame) * @action.way.heading
}

// The friend is never drawn. It's where a game would put it for a rescue, so that a hand has
// something to reach for.
pub data Clip { own: Part, friend: Part, spacing: Spacing }

table counterpart(move: Move) -> Move {
  :pull          => :pop_free
  :pop_free      => :pull
  :sink or :wait => :reach
  else           => :wait
}

pub fn Clip.new(pair: Pair, build: Build, action: Action) -> Clip {
  sinker = if action.move.role is :straggler { build } else { build.other() }
  reply = Action { move: counterpart(action.move), way: action.way.opposite() }
  Clip {
    own: cast(pair.of(build), action),
    friend: cast(pair.of(build.other()), reply),
    spacing: spacing(pair, sinker),
  }
}

fn spacing(pair: Pair, sinker: Build) -> Spacing {
  pose.spacing(pair.of(sinker), pair.of(sinker.other()))
}

// Returns how far from this one's anchor its friend's has to be, to pull it free.
pub fn rescue_distance(pair: Pair, sinker: Build) -> Int { pixel(spacing(pair, sinker).reach) }

// `x` is in pixels to the right of the anchor in the middle of the frame.
fn Clip.stance(self, part: Part, x: F64, frame: MoveFrame) -> Stance {
  Action { move, way } = part.action
  cue = Cue { ..staging.cue(move, @spacing.crouch, frame).heading(way.heading), x }
  feet = [part.steps[0][frame], part.steps[1][frame]]
  pose.stand(part.runner, move.role, cue, feet, move.in_story(frame))
}

pub fn Clip.pose(self, frame: MoveFrame) -> Pose {
  // Until they take hold there may be nobody there, so a hand doesn't follow the friend's jogging.
  moment = if @own.action.move is :pull | :pop_free { frame } else { 0 }
  start = @spacing.reach * F64(@own.action.way.heading)
  other = @stance(@friend, start + F64(@friend.gone(moment) - @own.gone(moment)), moment)
  pose.pose(@own.runner, @stance(@own, 0, frame), @friend.runner, other)
}
