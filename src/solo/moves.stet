// The moves that a game can have one companion make, and which may follow which.
import ../story { ActFrame, Role, Scene, scene_frames }

// Each move sets out from the first frame of one loop, and leads to the first frame of another. So
// however moves are chained, every join is a step into the first frame of a loop.
//
// Its feet do what that role's do in the story, from the start of that scene. A rescuer never
// breaks step, so its footwork is the same in every scene. That's why run, slow, jog, start, turn
// and offer can all borrow :reach, which gives them its feet but not its outstretched hand. The
// :run scene would look the same, but it has no frame before it, and joins_obey_pool needs one.
pub table Move | rows: Int | from: Move | to: Move | role: Role | scene: Scene {
  run          | 1         | :run       | :run     | :rescuer   | :reach
  slow         | 1         | :run       | :jog     | :rescuer   | :reach
  jog          | 1         | :jog       | :jog     | :rescuer   | :reach
  start        | 1         | :jog       | :run     | :rescuer   | :reach
  turn         | 1         | :jog       | :jog     | :rescuer   | :reach
  offer        | 1         | :jog       | :reach   | :rescuer   | :reach
  reach        | 1         | :reach     | :reach   | :rescuer   | :reach
  pull         | 2         | :reach     | :jog     | :rescuer   | :pull
  sink         | 3         | :jog       | :wait    | :straggler | :hesitate
  wait         | 1         | :wait      | :wait    | :straggler | :reach
  pop_free     | 2         | :wait      | :jog     | :straggler | :pull
}

// A frame of a move. The one after a move's last is the moment at which the next move begins.
pub type MoveFrame = Int where 0 <= it <= 3 * scene_frames

pub fn Move.frames(self) -> MoveFrame { @rows * scene_frames }

pub fn Move.is_loop(self) -> Bool { @from == self }

// A game has a choice only at the end of a loop.
pub fn Move.may_follow(self, earlier: Move) -> Bool {
  claim if result { @from == earlier.to }

  if earlier.is_loop() { @from == earlier } else { self == earlier.to }
}

pub fn Move.in_story(self, frame: MoveFrame) -> ActFrame { @scene.start() + frame }

pub fn Move.from_story(self, frame: ActFrame) -> MoveFrame { frame - @scene.start() }

pub table Way | heading: Int {
  right       | 1
  left        | -1
}

pub fn Way.opposite(self) -> Way {
  if self is :right { :left } else { :right }
}

// A move, and the way that the companion faces as it begins.
pub data Action { move: Move, way: Way }

// Returns them all, in the order of the sheet.
pub fn actions() -> List<Action> {
  Move.all.flat_map(move => Way.all.map(way => Action { move, way }))
}

pub fn Action.name(self) -> Text { "{@move.name}_{@way.name}" }

pub fn Action.followers(self) -> List<Action> {
  way = if @move is :turn { @way.opposite() } else { @way }
  actions().filter(next => next.way == way and next.move.may_follow(@move))
}
