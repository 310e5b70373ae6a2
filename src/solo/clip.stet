// One companion making one move.
import ../canvas { pixel }
import ../casting { Part }
import ../catalog { Build }
import ../direction { Cue, Spacing }
import ../pose { Pose }
import ../vegetable { Pair, Vegetable }
import ./footwork
import ./moves { Action, Move, MoveFrame }
import ./staging

// The friend is never drawn. It's where a game would put it for a rescue, so that a hand has
// something to reach for.
pub data Clip { action: Action, own: Part, friend: Part, spacing: Spacing }

// Returns the friend's move. It faces the other way.
table counterpart(move: Move) -> Move {
  :pull          => :pop_free
  :pop_free      => :pull
  :sink or :wait => :reach
  else           => :wait
}

fn part_in(move: Move, runner: Vegetable) -> Part {
  left = footwork.footsteps(runner.load, runner.leg, move, 0)
  right = footwork.footsteps(runner.load, runner.leg, move, 1)
  Part { runner, role: move.role, start: move.in_story(0), steps: [left, right] }
}

pub fn Clip.new(pair: Pair, build: Build, action: Action) -> Clip {
  sinker = if action.move.role is :straggler { build } else { build.other() }
  Clip {
    action,
    own: part_in(action.move, pair.of(build)),
    friend: part_in(counterpart(action.move), pair.of(build.other())),
    spacing: spacing(pair, sinker),
  }
}

fn spacing(pair: Pair, sinker: Build) -> Spacing {
  pose.spacing(pair.of(sinker), pair.of(sinker.other()))
}

// Returns how far from this one's anchor its friend's has to be, to pull it free.
pub fn rescue_distance(pair: Pair, sinker: Build) -> Int { pixel(spacing(pair, sinker).reach) }

// Returns how far to the right the anchor has gone since the move's first frame.
pub fn Clip.gone(self, frame: MoveFrame) -> Int {
  staging.gone(@action.move, frame) * @action.way.heading
}

// Returns how far to the right the anchor goes just before this frame.
pub fn Clip.advance(self, frame: MoveFrame) -> Int {
  staging.advance(@action.move, frame) * @action.way.heading
}

// The two face each other, so each step forward closes the gap, and the friend is that far short of
// the middle of the frame.
fn Clip.friend_cue(self, frame: MoveFrame) -> Cue {
  reply = counterpart(@action.move)
  gap = @spacing.reach - F64(staging.gone(@action.move, frame) + staging.gone(reply, frame))
  staging.cue(reply, -gap, @spacing.crouch, frame).heading(-@action.way.heading)
}

pub fn Clip.pose(self, frame: MoveFrame) -> Pose {
  cue = staging.cue(@action.move, 0, @spacing.crouch, frame).heading(@action.way.heading)

  // Until they take hold there may be nobody there, so a hand doesn't follow the friend's jogging.
  moment = if @action.move is :pull | :pop_free { frame } else { 0 }
  other = @friend.stance(@friend_cue(moment), moment)
  pose.pose(@own.runner, @own.stance(cue, frame), @friend.runner, other)
}
