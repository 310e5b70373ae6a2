const pea = Load { weight: 10, floats_at: 200 }
const beet = Load { weight: 200, floats_at: 320 }

expect Foot.aloft(4).after(:press, pea) == :firm(0)
expect Foot.aloft(3).after(:press, pea) == :sunk(5)
expect Foot.aloft(4).after(:press, beet) == :firm(3)
expect Foot.firm(0).after(:lift(2), pea) == :aloft(2)
expect Foot.firm(0).after(:press, pea) == :sunk(5)

test "only a friend can free a foot" {
  expect Foot.sunk(50).after(:lift(9), pea) == :sunk(55)
  expect Foot.sunk(50).after(:haul(20), pea) == :sunk(20)
  expect Foot.sunk(50).after(:haul(0), pea) == :aloft(1)
}

test "a foot that's left down ends up floating" (start: Foot, load: Load) {
  var foot = start
  for _ in 0..longest_firmness + settling_frames { foot = foot.after(:press, load) }
  expect foot == :sunk(load.floats_at)
}
