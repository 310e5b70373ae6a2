test "a seed always grows the same pair, and the next seed grows another" {
  expect grow_pair(7) == grow_pair(7)
  expect grow_pair(7) != grow_pair(8)
}

test "the heavy one runs with slower steps than the tiny one" (seed: Int) {
  pair = grow_pair(seed)
  expect pair.stout.load.weight > pair.slight.load.weight
  expect pair.stout.gait().cadence is :pound | :trot
  expect pair.slight.gait().cadence is :scamper | :patter
}

test "every kind and every cadence turns up" {
  var kinds = Set<Kind>(), cadences = Set<gait.Cadence>()
  for seed in 0..100 {
    pair = grow_pair(seed)
    for build in Build.all {
      kinds.add(pair.of(build).kind)
      cadences.add(pair.of(build).gait().cadence)
    }
  }

  expect kinds.size == Kind.all.size
  expect cadences.size == gait.Cadence.all.size
}
