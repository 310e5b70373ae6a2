// Returns the moves that a game plays, from a jog, if it makes these choices.
fn chain(choices: [u8]) -> List<Move> {
  var played: List<Move> = [:jog]
  for choice in choices {
    options = Move.all.filter(next => next.may_follow(played[played.size - 1]))
    played.push(options[Int(choice) % options.size])
  }

  played
}

test "along any chain, a hard landing stays up, a lingering foot sinks, and footfalls are marked" (
  load: Load,
  leg: LegLength,
  side: Side,
  choices: List<u8>,
) {
  var before = Foot.aloft(gait.solve(load.weight, leg).lift), lingered = 0
  for move in chain(choices) {
    steps = footsteps(load, leg, move, side)
    for frame in 0..move.frames() {
      foot = steps[frame]
      has_landed = before is :aloft(_) and foot is not :aloft(_)
      expect is_footfall(steps, frame) == has_landed
      if has_landed {
        expect (foot is :firm(_)) == (load.weight * before.height() >= pool.hard_blow)
      }

      lingered = if foot is :aloft(_) { 0 } else { lingered + 1 }
      if lingered > 4 { expect foot is :sunk(_) }
      before = foot
    }
  }
}

test "each move leaves a foot where the next one finds it" (
  load: Load,
  leg: LegLength,
  side: Side,
) {
  for move in Move.all {
    for next in Move.all.filter(next => next.may_follow(move)) {
      expect footsteps(load, leg, move, side).last() == footsteps(load, leg, next, side).first()
    }
  }
}

test "a beet needs all three rows to sink" {
  beet = Load { weight: 90, floats_at: 19 * pool.depth_per_pixel }
  steps = footsteps(beet, 12, :sink, each(0, 1))
  expect steps[48].depth() < beet.floats_at and steps[71].depth() == beet.floats_at
}
