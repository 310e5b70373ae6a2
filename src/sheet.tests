// Returns the JSON that would be saved for this atlas, without the wait to draw its picture.
pub fn json_of<Atlas: Json>(take atlas: Atlas, clear: ClearColor = :usual) -> Text {
  Sheet(Canvas(0, 0), atlas, clear).json
}

// Returns a sheet whose two files hold just this text.
pub fn stand_in(text: Str) -> Sheet { Sheet { ppm: copy text.bytes, json: text } }
