import ../canvas { Point }
import ../motion { landmarks }
import ../vegetable
import ./moves { Way }
import ../story

// So a chain can have no join but those into and out of a loop, which the next test tries.
test "each move ends in the pose that the next begins in" (seed: Int, build: Build) {
  pair = vegetable.grow_pair(seed)
  runner = pair.of(build)
  for action in moves.actions() {
    end = landmarks(runner, Clip(pair, build, action).pose(action.move.frames()))
    for next in action.followers() {
      expect end == landmarks(runner, Clip(pair, build, next).pose(0))
    }
  }
}

// Played one way and then the other, this has every join that a game may make.
const tour: List<Move> = [
  :jog,
  :jog,
  :start,
  :run,
  :run,
  :slow,
  :jog,
  :offer,
  :reach,
  :reach,
  :pull,
  :jog,
  :sink,
  :wait,
  :wait,
  :pop_free,
  :jog,
  :turn,
]

fn round_trip() -> List<Action> {
  Way.all.flat_map(way => tour.map(move => Action { move, way }))
}

test "the tour makes every join, and only those" {
  played = round_trip()
  joins = List.filled_by(played.size, at => (played[at], played[(at + 1) % played.size]))
  for action in moves.actions() {
    for next in moves.actions() {
      expect joins.has((action, next)) == action.followers().has(next)
    }
  }
}

test "every join is as smooth as the story's have to be" (seed: Int, build: Build) {
  pair = vegetable.grow_pair(seed)
  var track = List<List<Point>>()
  for action in round_trip() {
    clip = Clip(pair, build, action)
    for frame in 0..action.move.frames() { track.push(landmarks(pair.of(build), clip.pose(frame))) }
  }

  motion.expect_smooth_joins(track)
}

test "within a move, nothing goes further in a frame than it may in the story" (
  seed: Int,
  build: Build,
) {
  pair = vegetable.grow_pair(seed)
  runner = pair.of(build)
  for action in moves.actions() {
    clip = Clip(pair, build, action)
    for frame in 0..action.move.frames() {
      before = clip.pose(frame)
      after = clip.pose(frame + 1)

      // The body stays over its anchor, so it goes across only as the game moves that.
      expect before.stance.trunk.x == 64
      down = after.stance.trunk.top - before.stance.trunk.top
      motion.expect_smooth_body(clip.advance(frame), down)
      motion.expect_smooth_hands(before, after)
      motion.expect_smooth_feet_and_leaves(runner, before, after)
    }
  }
}

test "a foot that's down never slides more than 2 pixels from where it landed" (
  seed: Int,
  build: Build,
  side: story.Side,
) {
  pair = vegetable.grow_pair(seed)
  var anchor = 0, landed: Int? = none
  for action in round_trip() {
    clip = Clip(pair, build, action)
    for frame in 0..action.move.frames() {
      anchor += clip.advance(frame)
      sole = clip.pose(frame).legs[side].tip
      place = anchor + pixel(sole.x)
      landed = if pixel(sole.y) < pose.surface { none } else { landed else place }
      if landed is some(first) { expect (place - first).abs() <= 2 }
    }
  }
}

test "each sole is on, over or under the surface, as the pool says" (seed: Int, build: Build) {
  pair = vegetable.grow_pair(seed)
  for action in moves.actions() {
    clip = Clip(pair, build, action)
    for frame in 0..action.move.frames() {
      for side, leg in clip.pose(frame).legs {
        pose.expect_sole_matches(leg, clip.own.steps[side][frame])
      }
    }
  }
}

// Returns the pixel of the leading hand, in a world where the move began with its anchor here.
fn hand_in_world(clip: Clip, anchor: Int, frame: MoveFrame) -> Point {
  hand = clip.pose(frame).leading_arm().tip
  canvas.point(F64(anchor + clip.gone(frame) + pixel(hand.x)), F64(pixel(hand.y)))
}

fn expect_joined_hands(seed: Int, sinker: Build, way: Way) {
  pair = vegetable.grow_pair(seed)
  stuck = Clip(pair, sinker, Action { move: :pop_free, way })
  helper = Clip(pair, sinker.other(), Action { move: :pull, way: way.opposite() })
  distance = rescue_distance(pair, sinker) * way.heading
  freed = stuck.own.steps[0].find_where(foot => foot is :aloft(_)) else panic("it's never free")
  for frame in 0..=freed {
    expect (hand_in_world(stuck, 0, frame) - hand_in_world(helper, distance, frame)).length() <= 2
  }
}

test "in a rescue, the hands are joined from the first frame until it's free" (
  seed: Int,
  sinker: Build,
  way: Way,
) {
  expect_joined_hands(seed, sinker, way)
}

test "the most unequal pairs keep hold too" {
  expect_joined_hands(each(10, 21887), each(Build.all), each(Way.all))
}
