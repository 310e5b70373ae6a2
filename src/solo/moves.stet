// The moves that a game can have one companion make, and which may follow which.
import ../story { Role, Scene, scene_frames }

// Each move sets out from the first frame of one loop, and leads to the first frame of another. So
// however moves are chained, every join is a step into the first frame of a loop.
pub table Move | rows: Int | from: Move | to: Move {
  run          | 1         | :run       | :run
  slow         | 1         | :run       | :jog
  jog          | 1         | :jog       | :jog
  start        | 1         | :jog       | :run
  turn         | 1         | :jog       | :jog
  offer        | 1         | :jog       | :reach
  reach        | 1         | :reach     | :reach
  pull         | 2         | :reach     | :jog
  sink         | 2         | :jog       | :wait
  wait         | 1         | :wait      | :wait
  pop_free     | 2         | :wait      | :jog
}

// A frame of a move. The one after a move's last is the moment at which the next move begins.
pub type Frame = Int where 0 <= it <= 2 * scene_frames

pub fn Move.frames(self) -> Frame { @rows * scene_frames }

pub fn Move.is_loop(self) -> Bool { @from == self }

// A game has a choice only at the end of a loop.
pub fn Move.may_follow(self, earlier: Move) -> Bool {
  claim if result { @from == earlier.to }

  if earlier.is_loop() { @from == earlier } else { self == earlier.to }
}

// As in the story, whoever keeps running is the rescuer.
pub fn Move.role(self) -> Role {
  if self is :sink | :wait | :pop_free { :straggler } else { :rescuer }
}

// Returns the frame of the story that keeps time with this frame of a move. Every row starts on the
// same foot, so any would do for a gait. This one also times the heaves, the flight and the
// strings.
pub fn in_story(frame: Frame) -> story.Frame { Scene.pull.start() + frame }

pub table Way | heading: Int {
  right       | 1
  left        | -1
}

pub fn Way.opposite(self) -> Way {
  if self is :right { :left } else { :right }
}

// A move, and the way that the companion faces as it begins.
pub data Action { move: Move, way: Way }

// Returns them all, in the order of the sheet.
pub fn actions() -> List<Action> {
  Move.all.flat_map(move => Way.all.map(way => Action { move, way }))
}

pub fn Action.name(self) -> Text { "{@move.name}_{@way.name}" }

pub fn Action.followers(self) -> List<Action> {
  way = if @move is :turn { @way.opposite() } else { @way }
  actions().filter(next => next.way == way and next.move.may_follow(@move))
}
