// Faces, drawn looking to the right. In the sprites, # is ink, o is white and + is pink.
import ./canvas { Canvas, sprite }
import ./catalog { Build }
import ./colors { Color, mix, white }
import ./direction { Mood }
import ./vegetable { Vegetable }

pub const ink: Color = 0x2e1c33
const pink: Color = 0xff8d9a
const inks: [Color; 3] = [ink, white, pink]

// Returns the left eye. The right one is its mirror image, unless the two are gazing somewhere.
table eye(build: Build, mood: Mood) -> Str {
  :stout  | :running               => "..... ..... .ooo. ooo## ooo## ooo## .ooo."
  :stout  | :curious               => ".###. ..... .oo## ooo## ooooo ooooo .ooo."
  :stout  | :puzzled               => "..... .###. .ooo. ooooo ooooo oo##o .o##."
  :stout  | :dismayed              => "...## .##.. .ooo. ooooo o##oo o##oo .ooo."
  :stout  | :alarmed               => ".###. .ooo. ooooo oo#oo oo#oo ooooo .ooo."
  :stout  | :anxious               => "...## .##.. .ooo. oo##o oo##o oo##o .ooo."
  :stout  | :straining             => "..... ..... ##... ..##. ....# .###. #...."
  :stout  | :delighted             => "..... .ooo. o###o o#o#o o###o o###o .ooo."
  :stout  | :carefree or :blissful => "..... ..... ..... .###. #...# #...# ....."
  :slight | :running               => "... ... ooo o## o## ooo"
  :slight | :curious               => "... ... o## o## ooo ooo"
  :slight | :puzzled               => "... ... ooo ooo o## o##"
  :slight | :dismayed              => "..# ##. ooo ooo o#o o#o"
  :slight | :alarmed               => "... ooo ooo o#o ooo ooo"
  :slight | :anxious               => "..# ##. ooo o## o## ooo"
  :slight | :straining             => "... ... #.. .## #.. ..."
  :slight | :delighted             => "... ... ooo o## o## o##"
  :slight | :carefree or :blissful => "... ... ... .#. #.# ..."
}

table mouth(build: Build, mood: Mood) -> Str {
  :stout  | :running or :blissful   => "#.....# .#...#. ..###.."
  :stout  | :carefree or :delighted => "####### .#+++#. ..###.."
  :stout  | :curious                => ".#. #+# .#."
  :stout  | :puzzled                => "..... ####. ....#"
  :stout  | :dismayed               => "..###.. .#####. ##+++##"
  :stout  | :alarmed                => ".###. ##### .#+#."
  :stout  | :anxious                => "....... .##.##. #..#..#"
  :stout  | :straining              => "####### #ooooo# #######"
  :slight | :running or :alarmed    => "### #+#"
  :slight | :carefree or :delighted => "##### .#+#."
  :slight | :blissful               => "#...# .###."
  :slight | :curious                => ". #"
  :slight | :puzzled                => "... ###"
  :slight | :dismayed or :anxious   => ".###. #...#"
  :slight | :straining              => ".###. .#o#."
}

// Returns the face alone, on a picture that's the size of the body. It never overhangs the body.
pub fn draw(runner: Vegetable, mood: Mood, facing: Int) -> Canvas {
  build = runner.kind.build
  var face = Canvas(runner.body.width, runner.body.height)
  middle = face.width / 2 + face.width / 11
  top = runner.face_row - 2
  left = sprite(eye(build, mood), inks)
  is_gazing = mood is :running | :curious | :puzzled
  gap = face.width / 15
  lips = sprite(mouth(build, mood), inks)
  chin = top + left.height
  blush = mix(runner.inks.skin, 0xff5f7e, if mood is :blissful { 75 } else { 45 })
  cheek = left.width / 2 + 1
  face.box(middle - gap - left.width - 1, chin, cheek, cheek - 1, blush)
  face.box(middle + gap + left.width + 2 - cheek, chin, cheek, cheek - 1, blush)
  face.stamp(left, middle - gap - left.width, top)
  face.stamp(if is_gazing { left } else { left.facing(-1) }, middle + gap + 1, top)
  face.stamp(lips, middle - lips.width / 2, chin + 1)
  for y in 0..face.height {
    for x in 0..face.width {
      if not runner.body.has(x, y) { face.set(x, y, none) }
    }
  }

  face.facing(facing)
}
