// The colors that can be drawn in, and how they mix.

// 0xRRGGBB
pub type Rgb = Int where 0 <= it <= 0xffffff

pub const magenta: Rgb = 0xff00ff

// No ink can be magenta, the usual clear color, so with that every ink is saved just as it is.
pub type Color = Int where 0 <= it <= 0xffffff and it != magenta

// Magenta is spelled out here, so that a slip in its constant can't change the rule along with it.
claim magenta == 0xff00ff
claim every ink: Color { ink != 0xff00ff }

type Channel = Int where 0 <= it <= 255
pub type Percent = Int where 0 <= it <= 100

pub const white: Color = 0xffffff

// Returns the color that's `percent` of the way from one to the other.
pub fn mix(from: Color, to: Color, percent: Percent) -> Color {
  // So no mixture of two inks is ever magenta.
  claim never panics

  red = mix_channel(from / 0x10000, to / 0x10000, percent)
  green = mix_channel(from / 0x100 % 0x100, to / 0x100 % 0x100, percent)
  blue = mix_channel(from % 0x100, to % 0x100, percent)
  red * 0x10000 + green * 0x100 + blue
}

fn mix_channel(from: Channel, to: Channel, percent: Percent) -> Channel {
  claim min(from, to) <= result <= max(from, to)
  claim if percent == 0 {
    result == from
  } else if percent == 100 {
    result == to
  } else if result == 255 {
    from == 255 and to == 255
  }

  (from * (100 - percent) + to * percent) / 100
}
