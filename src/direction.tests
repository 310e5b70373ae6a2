const spacing = Spacing { reach: 36, crouch: 2, hug: 19 }

expect ease([(10, 2), (20, 6)], 0) == 2
expect ease([(10, 2), (20, 6)], 15) == 4
expect ease([(10, 2), (20, 6)], 99) == 6

test "a beat lasts from its own frame until the next one's" {
  script: List<Beat> = [(5, :curious, :ponder), (9, :alarmed, :throw_up)]
  expect acting(script, each(-1, 4)) == (:running, :pump)
  expect acting(script, each(5, 8)) == (:curious, :ponder)
  expect acting(script, each(9, 99)) == (:alarmed, :throw_up)
}

test "no direction changes during a loop" {
  role = each(Role.all)
  for scene in Scene.all.filter(scene => scene.is_loop) {
    for frame in scene.start()..=scene.start() + story.scene_frames {
      expect cue(role, spacing, frame) == cue(role, spacing, scene.start())
    }
  }
}

test "an act ends as its mirror image begins, with the roles exchanged" {
  expect cue(:straggler, spacing, story.act_frames) == cue(:rescuer, spacing, 0).heading(-1)
  expect cue(:rescuer, spacing, story.act_frames) == cue(:straggler, spacing, 0).heading(-1)
}

test "the straggler is stuck fast from stopping until it pops free" {
  for frame in stop_frame..=pop_frame { expect cue(:straggler, spacing, frame).speed == 0 }
}

test "the rescuer stays on the spot while it holds out a hand and pulls" {
  for frame in Scene.reach.start()..pop_frame {
    rescuer = cue(:rescuer, spacing, frame)
    expect rescuer.speed == 0
    expect rescuer.gesture == if frame < grip_frame { :offer } else { :hold }
  }
}
