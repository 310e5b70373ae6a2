import ../canvas { pixel }
import ../catalog { Build }
import ../foliage
import ../pixels { colors_in_row, expect_clear_edges }
import ../pose { surface }
import ../vegetable
import ./moves { Action, Way }

test "a move ends on the picture that each of its followers begins with" (
  seed: Int,
  build: Build,
  way: Way,
) {
  set_time_limit(120s)
  pair = vegetable.grow_pair(seed)
  for action in moves.actions().filter(action => action.way == way) {
    end = draw(Clip(pair, build, action), action.move.frames())
    for next in action.followers() { expect draw(Clip(pair, build, next), 0) == end }
  }
}

test "nothing touches the edge of a frame, or goes under without a stuck foot" (
  seed: Int,
  build: Build,
  action: Action,
) {
  set_time_limit(120s)
  played = Clip(vegetable.grow_pair(seed), build, action)
  for frame in 0..action.move.frames() {
    expect_clear_edges(draw(played, frame))
    posed = played.pose(frame)
    whole = figure.draw_whole(played.own.runner, posed)
    is_stuck = posed.stance.feet.any(foot => foot is :sunk(_))
    expect is_stuck or colors_in_row(whole, surface + 1).is_empty()
  }
}

test "the markings above the face are in the same places whichever way it faces" (
  seed: Int,
  build: Build,
  way: Way,
) {
  jog = Clip(vegetable.grow_pair(seed), build, Action { move: :jog, way })
  body = jog.own.runner.body
  top = jog.pose(0).stance.trunk.top
  drawn = draw(jog, 0)
  for row in 0..jog.own.runner.face_row - 2 {
    for column in 0..body.width {
      grown = body.at(column, row) else continue
      expect drawn.at(64 - body.width / 2 + column, top + row) == grown
    }
  }
}

fn expect_clear_hand(seed: Int, build: Build, way: Way) {
  wait = Clip(vegetable.grow_pair(seed), build, Action { move: :wait, way })
  for frame in 0..24 {
    posed = wait.pose(frame)
    var leaves = Canvas(frame_width, frame_height)
    foliage.draw(edit leaves, wait.own.runner, posed.stance)

    // That's half a hand, a leaf's outline and a pixel between them.
    hand = posed.leading_arm().tip
    for y in pixel(hand.y) - 4..=pixel(hand.y) + 4 {
      for x in pixel(hand.x) - 4..=pixel(hand.x) + 4 { expect y < surface and not leaves.has(x, y) }
    }
  }
}

test "a waiting hand is out of the pool, and clear of its own leaves" (
  seed: Int,
  build: Build,
  way: Way,
) {
  expect_clear_hand(seed, build, way)
}

test "a hand that's held high is clear of a leaf that leans toward it" {
  expect_clear_hand(65536002, :slight, :right)
}

fn columns_drawn(picture: Canvas, top: Int, bottom: Int) -> List<Int> {
  rows = List.filled_by(bottom - top + 1, row => top + row)
  List.filled_by(picture.width, x => x).filter(x => rows.any(y => picture.has(x, y)))
}

test "in flight, the strings stay rooted where it sank" (seed: Int, build: Build, way: Way) {
  pop = Clip(vegetable.grow_pair(seed), build, Action { move: :pop_free, way })
  for frame in 26..=40 {
    hole = 64 - pop.gone(frame)
    roots = columns_drawn(draw(pop, frame), surface, surface)
    expect roots.any(x => x < hole) and roots.any(x => x > hole)
  }
}

// Returns the columns of the world that a body covers, if the move began with its anchor here.
fn body_columns(played: Clip, anchor: Int, frame: MoveFrame) -> List<Int> {
  bare = figure.draw_bare(played.own.runner, played.pose(frame).stance)
  columns_drawn(bare, 0, surface).map(x => x + anchor + played.gone(frame))
}

test "after a rescue, there's room for a hand between their bodies" (
  seed: Int,
  sinker: Build,
  way: Way,
) {
  pair = vegetable.grow_pair(seed)
  freed = body_columns(Clip(pair, sinker, Action { move: :pop_free, way }), 0, 47)
  helper = Clip(pair, sinker.other(), Action { move: :pull, way: way.opposite() })
  for x in body_columns(helper, clip.rescue_distance(pair, sinker) * way.heading, 47) {
    expect freed.all(own => (x - own) * way.heading > 5)
  }
}
