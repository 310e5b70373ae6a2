import ../canvas { Point }
import ../motion { expect_smooth_joins, landmarks, leaf_tips }
import ../vegetable
import ./moves { Way }

// So a chain can have no join but those into and out of a loop, which the next test tries.
test "each move ends in the pose that the next begins in" (seed: Int, build: Build) {
  pair = vegetable.grow_pair(seed)
  runner = pair.of(build)
  for action in moves.actions() {
    end = landmarks(runner, Clip(pair, build, action).pose(action.move.frames()))
    for next in action.followers() {
      expect end == landmarks(runner, Clip(pair, build, next).pose(0))
    }
  }
}

// Played one way and then the other, this has every join that a game may make.
const tour: List<Move> = [
  :jog,
  :jog,
  :start,
  :run,
  :run,
  :slow,
  :jog,
  :offer,
  :reach,
  :reach,
  :pull,
  :jog,
  :sink,
  :wait,
  :wait,
  :pop_free,
  :jog,
  :turn,
]

fn round_trip() -> List<Action> {
  Way.all.flat_map(way => tour.map(move => Action { move, way }))
}

test "the tour makes every join, and only those" {
  played = round_trip()
  joins = List.filled_by(played.size, at => (played[at], played[(at + 1) % played.size]))
  for action in moves.actions() {
    for next in moves.actions() {
      expect joins.has((action, next)) == action.followers().has(next)
    }
  }
}

test "every join is as smooth as the story's have to be" (seed: Int, build: Build) {
  pair = vegetable.grow_pair(seed)
  var track = List<List<Point>>()
  for action in round_trip() {
    clip = Clip(pair, build, action)
    for frame in 0..action.move.frames() { track.push(landmarks(pair.of(build), clip.pose(frame))) }
  }

  expect_smooth_joins(track)
}

test "within a move, nothing goes further in a frame than it may in the story" (
  seed: Int,
  build: Build,
) {
  pair = vegetable.grow_pair(seed)
  runner = pair.of(build)
  for action in moves.actions() {
    clip = Clip(pair, build, action)
    for frame in 0..action.move.frames() {
      before = clip.pose(frame)
      after = clip.pose(frame + 1)
      expect before.stance.trunk.x == 64 and clip.own.advance(frame).abs() <= 3
      expect (after.stance.trunk.top - before.stance.trunk.top).abs() <= 5
      for side in 0..2 {
        expect (after.arms[side].tip - before.arms[side].tip).length() <= 9
        expect (after.legs[side].tip - before.legs[side].tip).length() <= F64(runner.leg)
      }

      tips = leaf_tips(runner, after)
      for index, tip in leaf_tips(runner, before) {
        expect (tips[index] - tip).length() <= 0.75 * F64(runner.leaves[index].length)
      }
    }
  }
}
