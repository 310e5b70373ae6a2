fn scene_of(steps: [Foot], scene: Scene) -> [Foot] {
  steps[scene.start()..scene.start() + scene_frames]
}

expect act_frames == Scene.all.size * scene_frames

test "the straggler sinks, floats, and is pulled free for good" (
  load: Load,
  leg: gait.LegLength,
  side: Side,
) {
  steps = footsteps(load, leg, :straggler, side)
  expect scene_of(steps, :reach).all(foot => foot == :sunk(load.floats_at))
  expect deepest(steps) == load.floats_at
  expect steps[pop_frame..].all(foot => foot is not :sunk(_))
}

test "the rescuer's feet keep striking and lifting" (load: Load, leg: gait.LegLength, side: Side) {
  steps = footsteps(load, leg, :rescuer, side)
  for frame in 0..steps.size - 12 {
    expect steps[frame..frame + 12].any(foot => foot is :firm(_))
    expect steps[frame..frame + 12].any(foot => foot is :aloft(_))
  }
}

test "a hug is done at a trot" (load: Load, leg: gait.LegLength, role: Role, side: Side) {
  steps = footsteps(load, leg, role, side)
  expect scene_of(steps, :hug) == scene_of(steps, :run)
}
