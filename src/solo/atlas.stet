// What a solo sheet's JSON file says, so that a game can steer by it. README.md has the fields.
import json { Json }
import ../canvas { Point, pixel }
import ../catalog { Build }
import ../pool { Foot }
import ../pose { frame_width, surface }
import ../vegetable { Pair }
import ./clip { Clip }
import ./footwork
import ./grid
import ./moves { Action, MoveFrame }

type Contact = air | surface | sunk

data Spot { x: Int, y: Int }
data Sole { x: Int, y: Int, state: Contact, footfall: Bool }
data Cell { dx: Int, hand: Spot, soles: List<Sole> }

data Entry {
  name: Text,
  row: Int,
  frame_count: Int,
  loops: Bool,
  next: List<Text>,
  frames: List<Cell>,
}

pub data SoloAtlas is Json { variety: Text, anchor: Spot, rescue_distance: Int, moves: List<Entry> }

table contact(foot: Foot) -> Contact {
  :aloft(_) => :air
  :firm(_)  => :surface
  :sunk(_)  => :sunk
}

fn spot(at: Point) -> Spot { Spot { x: pixel(at.x), y: pixel(at.y) } }

fn cell(played: Clip, frame: MoveFrame) -> Cell {
  posed = played.pose(frame)
  var soles = List<Sole>()
  for side, steps in played.own.steps {
    Spot { x, y } = spot(posed.legs[side].tip)
    footfall = footwork.is_footfall(steps, frame)
    soles.push(Sole { x, y, state: contact(steps[frame]), footfall })
  }

  Cell { dx: played.advance(frame), hand: spot(posed.leading_arm().tip), soles }
}

fn entry(pair: Pair, build: Build, action: Action) -> Entry {
  played = Clip(pair, build, action)
  Entry {
    name: action.name(),
    row: grid.first_row(action),
    frame_count: action.move.frames(),
    loops: action.move.is_loop(),
    next: action.followers().map(follower => follower.name()),
    frames: List.filled_by(action.move.frames(), frame => cell(played, frame)),
  }
}

pub fn describe(pair: Pair, build: Build) -> SoloAtlas {
  SoloAtlas {
    variety: pair.of(build).variety,
    anchor: Spot { x: frame_width / 2, y: surface },
    rescue_distance: clip.rescue_distance(pair, build),
    moves: moves.actions().map(action => entry(pair, build, action)),
  }
}

pub fn footfalls_in_run(pair: Pair, build: Build) -> Int {
  run = entry(pair, build, Action { move: :run, way: :right })
  run.frames.sum(frame => frame.soles.count(sole => sole.footfall))
}
