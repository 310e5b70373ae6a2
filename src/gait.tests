expect solve(200, 10) == Gait { cadence: :pound, lift: 4 }
expect solve(80, 10) == Gait { cadence: :trot, lift: 5 }
expect solve(20, 15) == Gait { cadence: :scamper, lift: 8 }
expect solve(8, 8) == Gait { cadence: :patter, lift: 5 }

fn sinks(gait: Gait, load: Load) -> Bool {
  var foot = Foot.aloft(gait.lift)
  for frame in 0..2 * loop_frames { foot = foot.after(gait.effort_at(frame), load) }
  foot is :sunk(_)
}

test "everyone has a gait that keeps them up" (load: Load, leg: LegLength) {
  expect not sinks(solve(load.weight, leg), load)
}

test "a pea that ran like a beet would sink" {
  expect sinks(solve(200, 10), Load { weight: 12, floats_at: 200 })
}
