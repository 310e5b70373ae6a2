import ./pose { Limb, expect_sole_matches }

fn is_as_long(limb: Limb, length: Int) -> Bool {
  bones = [limb.joint - limb.root, limb.tip - limb.joint]
  bones.all(bone => bone.length().is_near(F64(length) / 2, 0.000001))
}

test "arms and legs keep their length in every frame" (seed: Int, sinker: Build, role: Role) {
  act = Act(vegetable.grow_pair(seed), sinker)
  runner = act.part(role).runner
  for frame in 0..story.act_frames {
    posed = act.pose(role, frame)
    expect posed.legs.all(leg => is_as_long(leg, runner.leg))
    expect posed.arms.all(arm => is_as_long(arm, runner.kind.build.arm))
  }
}

test "each foot is drawn on, over or under the surface, as the pool says" (
  seed: Int,
  sinker: Build,
  role: Role,
) {
  act = Act(vegetable.grow_pair(seed), sinker)
  for frame in 0..story.act_frames {
    for side, leg in act.pose(role, frame).legs {
      expect_sole_matches(leg, act.part(role).steps[side][frame])
    }
  }
}

fn expect_joined_hands(seed: Int, sinker: Build) {
  act = Act(vegetable.grow_pair(seed), sinker)
  leading = if act.heading > 0 { 1 } else { 0 }
  for frame in story.grip_frame..=story.pop_frame {
    held = act.pose(:straggler, frame).arms[leading].tip
    helping = act.pose(:rescuer, frame).arms[1 - leading].tip
    expect (held - helping).length() < 1
  }
}

test "their hands stay joined all through the pull" (seed: Int, sinker: Build) {
  expect_joined_hands(seed, sinker)
}

test "a pea shoot keeps hold of a carrot that rises above it" { expect_joined_hands(10, :stout) }

// With this seed, a rescuer that stood upright couldn't get its hand down to the straggler's.
test "a tall rescuer bends its knees" {
  expect Act(vegetable.grow_pair(21887), :stout).spacing.crouch > 0
}

test "the rescuer's belly never touches the pool" (seed: Int, sinker: Build) {
  act = Act(vegetable.grow_pair(seed), sinker)
  for frame in 0..story.act_frames {
    trunk = act.pose(:rescuer, frame).stance.trunk
    expect trunk.top + trunk.height < pose.surface
  }
}

test "a planted foot doesn't slide over the pool while running" (
  seed: Int,
  sinker: Build,
  role: Role,
) {
  act = Act(vegetable.grow_pair(seed), sinker)
  for side, steps in act.part(role).steps {
    for frame in 0..story.scene_frames {
      if steps[frame] is not :firm(_) or steps[frame + 1] is not :firm(_) { continue }
      before = act.pose(role, frame).legs[side].tip.x + F64(act.camera(frame))
      after = act.pose(role, frame + 1).legs[side].tip.x + F64(act.camera(frame + 1))
      expect after.is_near(before, 0.5)
    }
  }
}
