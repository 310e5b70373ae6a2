expect line("i.", 0) == sprite("###.. .#... .#... .#... .#... .#... ###.#", [0])
expect line("", 0).width == 0

test "every glyph is a full rectangle, and no two are alike" {
  letters = "ABCDEFGHIJKLMNOPQRSTUVWXYZ0123456789&.,- "
  for letter in letters.bytes {
    rows = glyph(letter).words().list()
    expect rows.size == height and rows.all(row => row.size == rows[0].size)
    expect letters.bytes.count(other => glyph(other) == glyph(letter)) == 1
  }
}
