fn scene_of(steps: [Foot], scene: Scene) -> [Foot] {
  steps[scene.start()..scene.start() + scene_frames]
}

expect act_frames == Scene.all.size * scene_frames

test "the straggler sinks, floats, and is pulled free for good" (
  load: Load,
  leg: gait.LegLength,
  side: Side,
) {
  steps = footsteps(load, leg, :straggler, side)
  expect scene_of(steps, :reach).all(foot => foot == :sunk(load.floats_at))
  expect deepest(steps) == load.floats_at
  expect steps[pop_frame..].all(foot => foot is not :sunk(_))
}

test "the rescuer's feet keep striking and lifting" (load: Load, leg: gait.LegLength, side: Side) {
  steps = footsteps(load, leg, :rescuer, side)
  for frame in 0..steps.size - 12 {
    expect steps[frame..frame + 12].any(foot => foot is :firm(_))
    expect steps[frame..frame + 12].any(foot => foot is :aloft(_))
  }
}

test "a hug is done at a trot" (load: Load, leg: gait.LegLength, role: Role, side: Side) {
  steps = footsteps(load, leg, role, side)
  expect scene_of(steps, :hug) == scene_of(steps, :run)
}

// This is the carrot of seed 22. Its second foot is the one that's due when it stops.
test "a trotter stops on its next foot, and doesn't stamp the same one twice" {
  load = Load { weight: 77, floats_at: 288 }
  expect solve(load.weight, 12).cadence is :trot
  first = footsteps(load, 12, :straggler, 0)
  second = footsteps(load, 12, :straggler, 1)
  expect first[stop_frame - 4] is :firm(_) and second[stop_frame - 4] is :aloft(_)
  expect first[stop_frame] is :aloft(_) and second[stop_frame] is :firm(_)
}
