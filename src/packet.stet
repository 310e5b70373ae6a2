// The old seed packet, which shows the pair hugging and says how deep to sow each of them.
import math { tau }
import random
import ./act { Act }
import ./backdrop { starch, starch_edge }
import ./canvas { Canvas, point, sprite }
import ./catalog { Build }
import ./colors { Color, mix, white }
import ./figure
import ./lettering
import ./paper { cream }
import ./pose { frame_width, surface }
import ./shot
import ./sowing
import ./story { Scene }
import ./vegetable { Pair, pick }

const width = 276
const height = 412
const margin = 16  // from the edge of the paper to anything but the border
const bench_margin = 12
const enlargement = 3

// A packet is printed in a dark ink, a bright one and a pale wash.
data Inks { dark: Color, bright: Color, wash: Color }

const printings: [Inks; 4] = [
  Inks { dark: 0x23483a, bright: 0xb8352f, wash: 0xeec35c },
  Inks { dark: 0x26375f, bright: 0xc24a2c, wash: 0x9cc7c4 },
  Inks { dark: 0x4d2540, bright: 0x2c6f5c, wash: 0xefae8a },
  Inks { dark: 0x43301f, bright: 0xa52f45, wash: 0xb9cd86 },
]

const seedsmen: [Str; 4] = [
  "Thump & Daughters",
  "Messrs. Trott & Wallow",
  "Widow Quickstep & Co.",
  "Oobleck & Sons",
]

fn center(edit page: Canvas, item: Canvas, top: Int, clearance: Int = margin) {
  require item.width <= page.width - 2 * clearance

  page.stamp(item, (page.width - item.width) / 2, top)
}

fn border(edit page: Canvas, left: Int, top: Int, across: Int, down: Int, color: Color) {
  for y in [top, top + down - 1] { page.box(left, y, across, 1, color) }
  for x in [left, left + across - 1] { page.box(x, top, 1, down, color) }
}

// Returns the hug in an oval, with rays behind it.
fn portrait(pair: Pair, inks: Inks) -> Canvas {
  var scene = Canvas(116, 80), oval = Canvas(116, 80)
  waterline = 68
  for y in 0..scene.height {
    for x in 0..scene.width {
      ray = (F64(y - 50).atan2(F64(x) - 57.5) / tau * 24).floor().floor_mod(2)
      sky = if ray < 1 { inks.wash } else { mix(inks.wash, cream, 55) }
      scene.set(
        x,
        y,
        if y < waterline - 6 { sky } else if y == waterline - 6 { starch_edge } else { starch },
      )
    }
  }

  hug = shot.draw(Act(pair, :stout), Scene.hug.start() + 12, none)
  scene.stamp(hug, (scene.width - frame_width) / 2 + 2, waterline + 2 - surface)
  for (inset, color) in [(0.0, inks.dark), (1.0, cream), (2.0, inks.bright)] {
    oval.ellipse(point(57.5, 39.5), 58 - inset, 40 - inset, color)
  }

  for y in 0..scene.height {
    for x in 0..scene.width {
      if ((F64(x) - 57.5) / 55).hypot((F64(y) - 39.5) / 37) <= 1 { oval.set(x, y, scene.at(x, y)) }
    }
  }

  oval.enlarged(2)
}

// Returns a slice through the pool, with the straggler at its deepest beside a rule of the same
// scale.
fn cross_section(act: Act, inks: Inks) -> Canvas {
  var slice = Canvas(64, 72)
  waterline = 42
  posed = act.pose(:straggler, Scene.reach.start())
  slice.stamp(
    figure.draw_whole(act.straggler.runner, posed),
    29 - posed.stance.trunk.x,
    waterline - surface,
  )
  for y in waterline + 1..slice.height {
    for x in 0..slice.width { slice.set(x, y, mix(slice.at(x, y) else starch, white, 45)) }
  }

  slice.box(0, waterline + 1, slice.width, 1, starch_edge)
  sunk = sowing.depth(act)
  for x in 0..58 by 2 { slice.set(x, waterline + sunk + 1, inks.bright) }
  slice.box(59, waterline + 1, 1, sunk, inks.bright)
  slice.stamp(sprite("##### .###. ..#..", [inks.bright]), 57, waterline + sunk - 2)
  slice
}

fn sowing_panel(act: Act, inks: Inks) -> Canvas {
  var panel = Canvas(120, 86, mix(cream, inks.wash, 35))
  panel.stamp(cross_section(act, inks), 1, 13)
  panel.box(0, 0, panel.width, 13, inks.dark)
  center(edit panel, lettering.line(act.straggler.runner.variety, cream), 3, clearance: 2)
  for (item, top) in [
    (lettering.line("Sow", inks.dark), 23),
    (lettering.headline("{sowing.depth(act)}", inks.bright, inks.wash), 36),
    (lettering.line("mm", inks.dark), 56),
    (lettering.line("deep", inks.dark), 67),
  ] {
    panel.stamp(item, 92 - item.width / 2, top)
  }

  border(edit panel, 0, 0, panel.width, panel.height, inks.dark)
  panel
}

fn print(seed: Int, pair: Pair, inks: Inks, seedsman: Str) -> Canvas {
  var page = Canvas(width, height, cream)
  page.box(0, 0, width, 19, mix(cream, inks.dark, 10))
  for x in 0..width by 5 { page.box(x, 19, 3, 1, mix(cream, inks.dark, 50)) }
  center(edit page, lettering.line("Open briskly", mix(cream, inks.dark, 60)), 7)
  for (inset, color) in [(7, inks.dark), (8, inks.dark), (11, inks.bright)] {
    border(edit page, inset, 18 + inset, width - 2 * inset, height - 18 - 2 * inset, color)
  }

  page.box(13, 31, width - 26, 17, inks.dark)
  center(edit page, lettering.line("{seedsman} - Tested Seeds", cream), 36)
  title = "{pair.stout.kind.title()} & {pair.slight.kind.title()}"
  center(edit page, lettering.headline(title, inks.bright, inks.wash), 55)
  center(edit page, portrait(pair, inks), 75)
  for build in Build.all {
    page.stamp(sowing_panel(Act(pair, build), inks), margin + 124 * Int(build), 241)
  }

  for index, line in sowing.advice(seed, pair) {
    center(edit page, lettering.line(line, inks.dark), 334 + 12 * index)
  }

  page.box(13, 384, width - 26, 15, inks.bright)
  center(edit page, lettering.line("Two seeds - Lot {seed}", cream), 388)
  page
}

// Returns the packet lying on the boards of a potting bench.
pub fn draw(seed: Int, pair: Pair) -> Canvas {
  var rng = random.stream(seed, 3)
  var page = print(seed, pair, pick(edit rng, printings), pick(edit rng, seedsmen))
  paper.age(edit page, edit rng)
  var bench = Canvas(width + 2 * bench_margin, height + 2 * bench_margin, 0x5e4433)
  for _ in 0..260 {
    bench.box(
      rng.below(bench.width),
      rng.between(-30, bench.height),
      1,
      rng.between(8, 40),
      0x523a2c,
    )
  }

  bench.box(bench_margin + 3, bench_margin + 17, width, height - 14, 0x38271f)
  bench.stamp(page, bench_margin, bench_margin)
  bench.enlarged(enlargement)
}
