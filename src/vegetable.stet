// Grows the two companions from a seed.
import random { Rng }
import ./canvas { Canvas, pixel }
import ./catalog { Build, Inks, Kind }
import ./colors { Color }
import ./gait { Gait, LegLength }
import ./pool { Load }
import ./skin

// The face takes up this many rows of the body, from `face_row` down.
pub const face_height = 10

// The hips are this far above the bottom of the body.
pub const hip_inset = 2

// `angle` is in radians from upright.
pub data Leaf { angle: F64, length: Int }

// Everything here is settled once, so no frame can change a character's proportions or markings.
pub data Vegetable {
  kind: Kind,
  variety: Text,
  inks: Inks,
  leaf_color: Color,
  boot_color: Color,
  body: Canvas,  // with its markings, but no face
  face_row: Int,
  shoulder_row: Int,
  leaves: List<Leaf>,
  leg: LegLength,
  load: Load,
}

pub data Pair { stout: Vegetable, slight: Vegetable }

pub fn Pair.of(self, build: Build) -> read Vegetable {
  if build is :stout { @stout } else { @slight }
}

const leaf_colors: [Color; 4] = [0x4fa648, 0x3f9a5a, 0x66b043, 0x58a860]
const boot_colors: [Color; 5] = [0xf5c842, 0xe2503f, 0x3f8fd6, 0x35a58c, 0xf08fb0]

pub fn pick<T: Copy>(edit rng: Rng, choices: [T]) -> T {
  rng.choice(choices) else panic("there's nothing to choose from")
}

pub fn grow_pair(seed: Int) -> Pair {
  var rng = random.new(seed)
  stout = grow(edit rng, :stout)
  Pair { stout, slight: grow(edit rng, :slight) }
}

fn grow(edit rng: Rng, build: Build) -> Vegetable {
  kind = pick(edit rng, Kind.all.filter(kind => kind.build == build))
  inks = pick(edit rng, kind.strains())
  body = skin.paint(edit rng, kind, inks)
  leg = rng.between(build.shortest_leg, build.longest_leg)
  face_row = body.height * (if kind.shape.taper < -0.3 { 19 } else { 29 }) / 100

  // It goes in past its legs, and floats with its chin and shoulders just clear.
  shoulder_row = max(face_row + 7, body.height / 2 - 1)
  deepest_rows = body.height - shoulder_row - 3
  wet_rows = rng.between(deepest_rows * 2 / 3, deepest_rows)
  floats_at = (stance(leg) - hip_inset + wet_rows) * pool.depth_per_pixel
  Vegetable {
    kind,
    variety: "{inks.word} {pick(edit rng, build.surnames())}",
    inks,
    leaf_color: pick(edit rng, leaf_colors),
    boot_color: pick(edit rng, boot_colors),
    face_row,
    shoulder_row,
    leaves: sprout(edit rng, kind),
    leg,
    load: Load { weight: body.area() / build.pixels_per_gram, floats_at },
    body,
  }
}

// Returns a fan of leaves, with the longest in the middle.
fn sprout(edit rng: Rng, kind: Kind) -> List<Leaf> {
  (count, spread, length) = match kind.foliage {
    :blades => (rng.between(3, 4), 0.62, 19)
    :spears => (rng.between(3, 4), 0.36, 19)
    :fronds => (3, 0.6, 18)
    :vine => (3, 0.75, 20)
    :sprig => (2, 0.6, 17)
  }

  var leaves = List<Leaf>()
  for index in 0..count {
    place = 2 * F64(index) / F64(count - 1) - 1
    leaves.push(Leaf {
      angle: place * spread + (rng.float() - 0.5) * 0.2,
      length: length - pixel(3 * place.abs()) + rng.between(-1, 2),
    })
  }

  leaves
}

// Returns the height of the hips when standing, with the knees a little bent.
pub fn stance(leg: LegLength) -> Int { leg - 2 }

pub fn Vegetable.gait(self) -> Gait { gait.solve(@load.weight, @leg) }

pub fn Vegetable.hip_row(self) -> Int { @body.height - 1 - hip_inset }

// Returns the height of the shoulders when standing.
pub fn Vegetable.shoulder_height(self) -> Int { stance(@leg) + @hip_row() - @shoulder_row }

// Returns how many pixels a row of the body has on either side of its middle.
pub fn Vegetable.half_width(self, row: Int) -> Int {
  var count = 0
  while @body.has(@body.width / 2 + count + 1, row) { count += 1 }
  count
}
