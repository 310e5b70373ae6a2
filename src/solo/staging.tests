test "each move ends with the direction, and the step, that the next begins with" {
  move = each(Move.all)
  for next in Move.all.filter(next => next.may_follow(move)) {
    heading = if move is :turn { -1 } else { 1 }
    expect cue(move, 0, 2, move.frames()) == cue(next, 0, 2, 0).heading(heading)
    expect advance(move, move.frames()) == advance(next, 0)
  }
}

fn advances(move: Move) -> List<Int> {
  List.filled_by(move.frames(), frame => advance(move, frame))
}

expect advances(:run).all(pixels => pixels == 3)

test "a move on the spot never shifts the anchor" {
  expect advances(each(Move.jog, :turn, :offer, :reach, :sink, :wait)).all(pixels => pixels == 0)
}

test "a change of speed never goes backward, or faster than a run" {
  expect advances(each(Move.slow, :start)).all(pixels => 0 <= pixels <= 3)
}
