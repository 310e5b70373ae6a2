// The packet's type: capitals and figures that are seven pixels tall.
import ./canvas { Canvas, sprite }
import ./colors { Color }

const height = 7

table glyph(letter: u8) -> Str {
  'A'  => ".###. #...# #...# ##### #...# #...# #...#"
  'B'  => "####. #...# #...# ####. #...# #...# ####."
  'C'  => ".###. #...# #.... #.... #.... #...# .###."
  'D'  => "####. #...# #...# #...# #...# #...# ####."
  'E'  => "#### #... #... ###. #... #... ####"
  'F'  => "#### #... #... ###. #... #... #..."
  'G'  => ".###. #...# #.... #.### #...# #...# .###."
  'H'  => "#...# #...# #...# ##### #...# #...# #...#"
  'I'  => "### .#. .#. .#. .#. .#. ###"
  'J'  => "..## ...# ...# ...# ...# #..# .##."
  'K'  => "#...# #..#. #.#.. ##... #.#.. #..#. #...#"
  'L'  => "#... #... #... #... #... #... ####"
  'M'  => "#...# ##.## #.#.# #.#.# #...# #...# #...#"
  'N'  => "#...# ##..# ##..# #.#.# #..## #..## #...#"
  'O'  => ".###. #...# #...# #...# #...# #...# .###."
  'P'  => "####. #...# #...# ####. #.... #.... #...."
  'Q'  => ".###. #...# #...# #...# #.#.# #..#. .##.#"
  'R'  => "####. #...# #...# ####. #.#.. #..#. #...#"
  'S'  => ".###. #...# #.... .###. ....# #...# .###."
  'T'  => "##### ..#.. ..#.. ..#.. ..#.. ..#.. ..#.."
  'U'  => "#...# #...# #...# #...# #...# #...# .###."
  'V'  => "#...# #...# #...# #...# .#.#. .#.#. ..#.."
  'W'  => "#...# #...# #...# #.#.# #.#.# ##.## #...#"
  'X'  => "#...# #...# .#.#. ..#.. .#.#. #...# #...#"
  'Y'  => "#...# #...# .#.#. ..#.. ..#.. ..#.. ..#.."
  'Z'  => "##### ....# ...#. ..#.. .#... #.... #####"
  '0'  => ".##. #..# #..# #..# #..# #..# .##."
  '1'  => ".#. ##. .#. .#. .#. .#. ###"
  '2'  => ".##. #..# ...# ..#. .#.. #... ####"
  '3'  => "###. ...# ...# .##. ...# ...# ###."
  '4'  => "#..# #..# #..# #### ...# ...# ...#"
  '5'  => "#### #... ###. ...# ...# #..# .##."
  '6'  => ".##. #... #... ###. #..# #..# .##."
  '7'  => "#### ...# ...# ..#. .#.. .#.. .#.."
  '8'  => ".##. #..# #..# .##. #..# #..# .##."
  '9'  => ".##. #..# #..# .### ...# ...# .##."
  '&'  => ".##.. #..#. #.#.. .#... #.#.# #..#. .##.#"
  '.'  => ". . . . . . #"
  ','  => ".. .. .. .. .. .# #."
  '-'  => "... ... ... ### ... ... ..."
  ' '  => ".. .. .. .. .. .. .."
  else => panic("the packet has no type for one of its letters")
}

// Returns a line of text in capitals.
pub fn line(text: Str, color: Color) -> Canvas {
  letters = text.upper_ascii().bytes.map(letter => sprite(glyph(letter), [color]))
  var set = Canvas(max(letters.sum(letter => letter.width + 1) - 1, 0), height), left = 0
  for letter in letters {
    set.stamp(letter, left, 0)
    left += letter.width + 1
  }

  set
}

// Returns a line at twice the size, with thickened stems and a shadow.
pub fn headline(text: Str, color: Color, shadow: Color) -> Canvas {
  under = line(text, shadow).enlarged(2)
  over = line(text, color).enlarged(2)
  var set = Canvas(over.width + 2, over.height + 1)
  set.stamp(under, 2, 1)
  for strike in 0..=1 { set.stamp(over, strike, 0) }
  set
}
