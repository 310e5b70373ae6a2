// The seedsman's catalog: every kind of vegetable, and what it may look like.
import ./colors { Color }

// Each pair has one of each build. Sizes are in pixels.
pub table Build | shortest_leg: Int | longest_leg: Int | arm: Int | pixels_per_gram: Int {
  stout         | 12                | 14               | 14       | 6
  slight        | 15                | 18               | 13       | 14
}

pub fn Build.other(self) -> Build {
  if self is :stout { :slight } else { :stout }
}

pub type Marking = rings | capped | tipped | stripes | ribs | speckles | creases | plain
pub type Foliage = blades | spears | fronds | vine | sprig

// `taper` is positive for a body that's wider at the bottom. `boxiness` is 2 for an ellipse.
pub data Shape { width: Int, height: Int, taper: F64, boxiness: F64 }

fn shape(width: Int, height: Int, taper: F64, boxiness: F64) -> Shape {
  Shape { width, height, taper, boxiness }
}

pub table Kind | build: Build | shape: Shape | marking: Marking | foliage: Foliage
    | has_root: Bool {
  beet      | :stout  | shape(27, 26, -0.16, 2.0) | :rings    | :blades | true
  turnip    | :stout  | shape(27, 25, -0.12, 2.1) | :capped   | :blades | true
  onion     | :stout  | shape(27, 27, 0.26, 1.85) | :stripes  | :spears | false
  pumpkin   | :stout  | shape(31, 24, 0.04, 2.4)  | :ribs     | :vine   | false
  potato    | :stout  | shape(23, 29, 0.1, 2.4)   | :speckles | :sprig  | false
  carrot    | :stout  | shape(21, 32, -0.42, 2.6) | :creases  | :fronds | true
  pea_shoot | :slight | shape(13, 13, 0, 2.1)     | :plain    | :vine   | false
  radish    | :slight | shape(15, 15, -0.12, 2.0) | :tipped   | :blades | true
  chilli    | :slight | shape(13, 21, -0.42, 2.4) | :plain    | :sprig  | true
  garlic    | :slight | shape(15, 15, 0.24, 2.0)  | :stripes  | :spears | false
  bean      | :slight | shape(13, 17, 0.06, 2.4)  | :speckles | :sprig  | false
  leek      | :slight | shape(11, 21, 0.08, 3.4)  | :capped   | :spears | false
}

pub fn Kind.title(self) -> Text { @name.replace("_", " ") }

// The colors of one strain, and the word for them that begins its name.
pub data Inks { word: Text, skin: Color, marks: Color, stalk: Color }

fn inks(word: Str, skin: Color, marks: Color, stalk: Color = 0x9ccf5e) -> Inks {
  Inks { word, skin, marks, stalk }
}

pub fn Kind.strains(self) -> List<Inks> {
  match self {
    :beet => [
      inks("Crimson", 0xb02f5e, 0x8c2250, 0xd4476c),
      inks("Candy", 0xe0527a, 0xf7b3c0, 0xee7f98),
      inks("Golden", 0xf0a332, 0xd97c26, 0xf2cf52),
    ]
    :turnip => [inks("Purple", 0xf5e8cb, 0xa458ab), inks("Scarlet", 0xf7e3c4, 0xdb5262)]
    :onion => [inks("Amber", 0xe6ac55, 0xc27f38), inks("Ruby", 0xb34f86, 0xd98bb0)]
    :pumpkin => [inks("Harvest", 0xf08a2b, 0xcb6122), inks("Blue", 0x8fb8ac, 0x648f8c)]
    :potato => [inks("Russet", 0xcfa066, 0x96683f), inks("Pink", 0xdb8f86, 0xa85a60)]
    :carrot => [inks("Autumn", 0xf5822e, 0xc9571f), inks("Violet", 0x9c5aa8, 0xe89a4f)]
    :pea_shoot => [inks("Early", 0x93d454, 0x6ab045), inks("Sugar", 0xb9e06a, 0x8bbd4c)]
    :radish => [inks("Cherry", 0xea4558, 0xfdf0e4), inks("Plum", 0xb35cc0, 0xfdf0e4)]
    :chilli => [inks("Fiery", 0xe8432e, 0xb52c28), inks("Lemon", 0xf5cf3d, 0xd9a52b)]
    :garlic => [inks("Rosy", 0xf5e2d3, 0xd695ad), inks("Ivory", 0xf2e2b8, 0xcdb283)]
    :bean => [inks("Speckled", 0xf0d6ae, 0xc4405c), inks("Painted", 0xc078b8, 0x66397d)]
    :leek => [inks("Winter", 0xf2efcf, 0xa5d468), inks("Lilac", 0xe3b4d9, 0xa5d468)]
  }
}

pub fn Build.surnames(self) -> List<Text> {
  match self {
    :stout => ["Alderman", "Duchess", "Bishop", "Colonel", "Dumpling", "Admiral", "Matron", "Tuba"]
    :slight => ["Fidget", "Whippet", "Titch", "Flurry", "Minnow", "Wisp", "Skitter", "Piccolo"]
  }
}
