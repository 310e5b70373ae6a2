// Lays one companion's moves out on an even grid. A move's frames are in reading order.
import ../canvas { Canvas }
import ../catalog { Build }
import ../pose { frame_height, frame_width }
import ../sheet { columns }
import ../vegetable { Pair }
import ./clip { Clip }
import ./moves { Action }
import ./portrait

pub fn first_row(action: Action) -> Int {
  actions = moves.actions()
  place = actions.find(action) else panic("every action is on the sheet")
  actions[..place].sum(earlier => earlier.move.rows)
}

pub fn draw(pair: Pair, build: Build) -> Canvas {
  rows = moves.actions().sum(action => action.move.rows)
  var picture = Canvas(columns * frame_width, rows * frame_height)
  for action in moves.actions() {
    played = Clip(pair, build, action)
    for frame in 0..action.move.frames() {
      top = (first_row(action) + frame / columns) * frame_height
      picture.stamp(portrait.draw(played, frame), frame % columns * frame_width, top)
    }
  }

  picture
}
