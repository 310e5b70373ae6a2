fn followers_of(move: Move, way: Way) -> Text {
  Action { move, way }.followers().map(next => next.name()).join(" ")
}

test followers_of {
  :run, :right     => "run_right slow_right"
  :slow, :right    => "jog_right"
  :jog, :right     => "jog_right start_right turn_right offer_right sink_right"
  :jog, :left      => "jog_left start_left turn_left offer_left sink_left"
  :start, :left    => "run_left"
  :turn, :right    => "jog_left"
  :turn, :left     => "jog_right"
  :offer, :right   => "reach_right"
  :reach, :left    => "reach_left pull_left"
  :pull, :right    => "jog_right"
  :sink, :left     => "wait_left"
  :wait, :right    => "wait_right pop_free_right"
  :pop_free, :left => "jog_left"
}

expect actions().size == 22
expect Move.pull.frames() == Move.pop_free.frames()

test "there are four loops, of one row each" {
  loops = Move.all.filter(move => move.is_loop())
  expect loops.map(move => move.name).join(" ") == "run jog reach wait"
  expect loops.all(move => move.frames() == 24)
}
