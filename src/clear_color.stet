// PPM has no clear pixels, so they're saved in a color that a game takes to mean that.
import ./colors { Color, Rgb, magenta }

// A chosen color may be magenta too. It then differs from the usual one only in being named.
pub type ClearColor = usual | chosen(Rgb)

pub fn ClearColor.rgb(self) -> Rgb {
  // Magenta is spelled out here, so that a slip in its constant can't change the rule along with
  // it.
  claim if self is :usual { result == 0xff00ff }
  claim if self is :chosen(rgb) { result == rgb }

  match self {
    :usual => magenta
    :chosen(rgb) => rgb
  }
}

// Returns a chosen color as a JSON file and the last printed line name it, such as "#00ff00".
pub fn ClearColor.label(self) -> Text? {
  if self is :chosen(rgb) { "#{rgb.hex(6)}" } else { none }
}

// An ink that happens to be the clear color would be a hole in a game, so it's moved by one step of
// blue, which nobody can see.
pub fn color_to_save(drawn: Color?, clear: Rgb) -> Rgb {
  ink = drawn else return clear
  if ink != clear { ink } else if ink % 0x100 == 0 { ink + 1 } else { ink - 1 }
}

// A color as it's typed after --clear.
pub data HexColor { rgb: Rgb }

pub HexColor is Shown {
  fn text(self) -> Text { @rgb.hex(6) }
}

pub HexColor is FromText {
  misfit = "must be six hex digits with no #, such as 00ff00"

  fn read(text: Str) -> HexColor? {
    if text.size != 6 { return none }
    HexColor { rgb: try text.parse_digits(16) }
  }
}
