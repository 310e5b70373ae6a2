// Follows one foot through the script, a frame at a time.
part of story

// All that the proof knows of a foot after its effort in this frame.
spec fn is_on_script(
  foot: Foot,
  gait: Gait,
  load: Load,
  role: Role,
  side: Side,
  frame: ActFrame,
) -> Bool {
  if is_running(gait, role, frame) or frame == stop_frame {
    is_in_step(foot, gait, stride_frame(gait, side, frame))
  } else if frame < set_down_frame {
    true
  } else if frame < stuck_frame {
    foot is :sunk(_) or (foot is :firm(left) and frame + left < stuck_frame)
  } else if frame < grip_frame {
    sunk_by_now = (frame - stuck_frame + 1) * load.floats_at.ceil_div(pool.settling_frames)
    foot is :sunk(depth) and min(sunk_by_now, load.floats_at) <= depth <= load.floats_at
  } else if frame < pop_frame {
    foot is :sunk(_)
  } else {
    foot is :aloft(_)
      and (frame + 1 < landing_frame(gait)
        or is_in_step(foot, gait, stride_frame(gait, side, frame)))
  }
}

proof fn stays_on_script(
  foot: Foot,
  gait: Gait,
  load: Load,
  role: Role,
  side: Side,
  frame: ActFrame,
) {
  require is_enough(gait, load.weight), gait.lift <= highest_lift(18)
  require if frame == 0 {
    foot == :aloft(gait.lift)
  } else {
    is_on_script(foot, gait, load, role, side, frame - 1)
  }

  claim is_on_script(
    foot.after(script(gait, load, role, side, frame), load),
    gait,
    load,
    role,
    side,
    frame,
  )

  if frame > 0 and is_running(gait, role, frame) {
    running_stays_up(
      foot,
      gait,
      load,
      stride_frame(gait, side, frame - 1),
      stride_frame(gait, side, frame),
    )
  }
}
