// A color that was chosen for the clear pixels of cutouts, as it's typed and as it's reported.
import ./colors { Rgb }

pub data ClearColor { rgb: Rgb }

pub ClearColor is Shown {
  fn text(self) -> Text { @rgb.hex(6) }
}

pub ClearColor is FromText {
  misfit = "must be six hex digits with no #, such as 00ff00"

  fn read(text: Str) -> ClearColor? {
    if text.size != 6 { return none }
    ClearColor { rgb: try text.parse_digits(16) }
  }
}

// Returns the color as a JSON file and the last printed line give it, such as "#00ff00".
pub fn ClearColor.label(self) -> Text { "#{self}" }
