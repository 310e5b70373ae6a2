import ../act { Act }
import ../canvas { Canvas }
import ../colors { white }
import ../face { ink }
import ../pixels { crop }
import ../sheet { json_of }
import ../sowing
import ../vegetable
import ./portrait

// A solo file as a game would declare it, so that a change to one of its keys is noticed.
data Place { x: Int, y: Int }
data Boot { x: Int, y: Int, state: Text, footfall: Bool }
data Step { dx: Int, hand: Place, soles: List<Boot> }

data Strip {
  name: Text,
  row: Int,
  frame_count: Int,
  loops: Bool,
  next: List<Text>,
  frames: List<Step>,
}

data Layout is Json {
  frame_width: Size,
  frame_height: Size,
  columns: Int,
  frame_milliseconds: Int,
  surface_y: Int,
  variety: Text,
  anchor: Place,
  rescue_distance: Int,
  moves: List<Strip>,
}

fn load(pair: Pair, build: Build) -> Layout {
  json.decode_strict<Layout>(json_of(describe(pair, build)))
}

fn Layout.strip(self, name: Str) -> read Strip {
  @moves.first_where(strip => strip.name == name) else panic("no move has that name")
}

fn Layout.cut(self, picture: Canvas, strip: Strip, frame: Int) -> Canvas {
  left = frame % @columns * @frame_width
  top = (strip.row + frame / @columns) * @frame_height
  crop(picture, left, top, @frame_width, @frame_height)
}

test "the file names the variety, the anchor, the loops and what may follow" {
  layout = load(vegetable.grow_pair(9), :slight)
  expect layout.variety == "Sugar Skitter" and layout.anchor == Place { x: 64, y: 85 }
  expect (layout.columns, layout.frame_milliseconds, layout.surface_y) == (24, 60, 85)
  expect layout.moves.filter(strip => strip.loops).map(strip => strip.name).join(" ")
    == "run_right run_left jog_right jog_left reach_right reach_left wait_right wait_left"
  expect layout.strip("turn_left").next.join(" ") == "jog_right"
  expect layout.strip("wait_left").next.join(" ") == "wait_left pop_free_left"
  expect layout.strip("run_right").frames.all(step => step.dx == 3)
  expect layout.strip("run_left").frames.all(step => step.dx == -3)
}

test "a chosen clear color adds one field to the file" {
  atlas = describe(vegetable.grow_pair(9), :stout)
  usual = json_of(atlas)
  expect not usual.contains("clear_color")
  expect json_of(atlas, :chosen(0x00ff00))
    == usual.replace(`"variety"`, `"clear_color": "#00ff00",` + "\n" + `  "variety"`)
}

test "cutting a solo sheet as its file says gives back every frame, with no cell left over" {
  set_time_limit(120s)
  (seed, build) = each((22, Build.stout), (9, Build.slight))
  pair = vegetable.grow_pair(seed)
  picture = grid.draw(pair, build)
  layout = load(pair, build)
  expect (picture.width, picture.height) == (24 * 128, 30 * 96)
  expect layout.moves.sum(strip => strip.frame_count) == 24 * 30
  for action in moves.actions() {
    strip = layout.strip(action.name())
    played = Clip(pair, build, action)
    expect strip.frames.size == strip.frame_count
    for frame in 0..strip.frame_count {
      expect layout.cut(picture, strip, frame) == portrait.draw(played, frame)
    }
  }
}

test "the pictures have a hand and two soles where the file says" (seed: Int, build: Build) {
  set_time_limit(120s)
  pair = vegetable.grow_pair(seed)
  runner = pair.of(build)
  layout = load(pair, build)
  for action in moves.actions() {
    played = Clip(pair, build, action)
    for frame, step in layout.strip(action.name()).frames {
      drawn = portrait.draw(played, frame)
      Place { x, y } = step.hand
      expect drawn.at(x, y) == runner.inks.skin
        and drawn.at(x - 2, y) == ink
        and drawn.at(x, y - 2) == ink
      if action.move is not :turn { expect (x - layout.anchor.x).sign() == action.way.heading }
      for sole in step.soles {
        expect sole.state == ["air", "surface", "sunk"][(sole.y - layout.surface_y).sign() + 1]

        // The pool hides a sunk sole, and a hand, the other boot or the lip may come in front of a
        // raised one.
        shown = drawn.at(sole.x, sole.y)
        match sole.state {
          "surface" => expect shown == ink
          "sunk" => expect shown != ink
          else => expect shown == ink
            or is_behind_hand(played, frame, sole)
            or is_behind_boot(sole, step.soles[1])
            or (shown == white and is_at_lip(sole, step))
        }
      }
    }
  }
}

fn is_behind_boot(sole: Boot, front: Boot) -> Bool {
  (sole.x - front.x).abs() <= 3 and 1 <= front.y - sole.y <= 3
}

fn is_at_lip(sole: Boot, step: Step) -> Bool {
  sole.y == surface - 1 and step.soles.any(other => other.state == "sunk")
}

fn is_behind_hand(played: Clip, frame: MoveFrame, sole: Boot) -> Bool {
  played.pose(frame).arms.any(arm => {
    (pixel(arm.tip.x) - sole.x).abs() <= 2 and (pixel(arm.tip.y) - sole.y).abs() <= 2
  })
}

test "each sinks to the depth on the packet, and waits there" (seed: Int, build: Build) {
  pair = vegetable.grow_pair(seed)
  layout = load(pair, build)
  lowest = layout.surface_y + sowing.depth(Act(pair, build))
  for way in ["right", "left"] {
    sinking = layout.strip("sink_{way}").frames
    expect sinking.all(step => step.soles.all(sole => sole.y <= lowest))
    expect sinking[sinking.size - 1].soles.all(sole => sole.y == lowest)
    expect layout.strip("wait_{way}").frames.all(step => step.soles.all(sole => sole.y == lowest))
  }
}

test "a game can play a rescue from the two files alone" (seed: Int, sinker: Build) {
  pair = vegetable.grow_pair(seed)
  stuck = load(pair, sinker)
  helper = load(pair, sinker.other())
  for (way, back, sign) in [("right", "left", 1), ("left", "right", -1)] {
    pull = helper.strip("pull_{back}").frames
    var apart = sign * stuck.rescue_distance, is_free = false
    for frame, step in stuck.strip("pop_free_{way}").frames {
      apart += pull[frame].dx - step.dx
      across = apart + pull[frame].hand.x - step.hand.x
      expect is_free or F64(across).hypot(F64(pull[frame].hand.y - step.hand.y)) <= 2
      is_free = step.soles.all(sole => sole.state != "sunk")
    }

    expect is_free and sign * apart > (pair.stout.body.width + pair.slight.body.width) / 2 + 2
  }
}
