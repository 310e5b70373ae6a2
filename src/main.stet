// Grows two vegetables from a seed, and saves their pictures in a folder.
import cli
import io
import system { Setting }
import ./act { Act }
import ./backdrop
import ./catalog { Build }
import ./clear_color { ClearColor }
import ./colors { default_key }
import ./packet
import ./ppm
import ./sheet
import ./solo/atlas as solo_atlas
import ./solo/grid as solo_grid
import ./solo/moves
import ./sowing
import ./story/atlas as story_atlas
import ./story/grid as story_grid
import ./vegetable { Pair }

// Grows two little vegetables, and runs them over a pool of cornstarch.
data Options {
  seed: Int,                 // any whole number
  folder: cli.File,          // where to save the pictures
  cutout: Bool,              // leave the scenery off the sheet, and fill its place with magenta
  solo: Bool,                // also save a sheet for each companion alone, that a game can steer
  clears: List<ClearColor>,  // fill every cutout with this color, not magenta; the last one counts
} where clears.is_empty() or cutout or solo, "--clear needs --cutout or --solo"

Options is cli.Cli {
  seed as "SEED", folder as "FOLDER", clears as "--clear RRGGBB"
}

// The last --clear counts. They're read as a list so that the form of every one is checked.
fn Options.clear(self) -> ClearColor? { @clears.last() }

fn introduce(pair: Pair, build: Build) -> Text {
  runner = pair.of(build)
  name = "{runner.variety} ({runner.kind.title()}, {runner.load.weight} g)"
  "{name} {runner.gait().cadence.verb} along. Sow {sowing.depth(Act(pair, build))} mm deep."
}

fn introduce_solo(pair: Pair, build: Build) -> Text {
  footfalls = "{solo_atlas.footfalls_in_run(pair, build)} footfalls in a run loop"
  "{pair.of(build).variety} alone: {moves.actions().size} moves, {footfalls}."
}

// The contents of the files that a seed makes.
data Files { sheet: List<u8>, json: Text, packet: List<u8>, solos: List<SoloFiles> }
data SoloFiles { build: Build, sheet: List<u8>, json: Text }

fn draw_solo(pair: Pair, build: Build, clear: ClearColor?) -> SoloFiles {
  SoloFiles {
    build,
    sheet: ppm.encode(solo_grid.draw(pair, build), clear?.rgb else default_key),
    json: sheet.write_json(solo_atlas.describe(pair, build), clear),
  }
}

fn draw(options: Options, pair: Pair) -> Files {
  garden = if options.cutout { none } else { backdrop.plant(options.seed) }
  sheet_clear = if options.cutout { options.clear() } else { none }
  Files {
    sheet: ppm.encode(story_grid.draw(pair, garden), sheet_clear?.rgb else default_key),
    json: sheet.write_json(story_atlas.describe(pair), sheet_clear),
    packet: ppm.encode(packet.draw(options.seed, pair)),
    solos: if options.solo {
      Build.all.map(build => draw_solo(pair, build, options.clear()))
    } else {
      []
    },
  }
}

// The folder is a Setting, as it was typed. With a Path that ends in /., "{folder}/" would end in
// the marker /./, which is invalid.
fn save(folder: Setting, files: Files) {
  io.make_folders("{folder}")

  // Runs take turns, or one seed's sheet could end up beside another's packet.
  _lock = io.lock("{folder}/")
  io.save("{folder}/sheet.ppm", files.sheet)
  io.save("{folder}/sheet.json", files.json)
  io.save("{folder}/packet.ppm", files.packet)
  for solo in files.solos {
    io.save("{folder}/{solo.build.name}.ppm", solo.sheet)
    io.save("{folder}/{solo.build.name}.json", solo.json)
  }
}

fn main() -> u8 {
  options = cli.read<Options>("seedlings") catch e { return cli.report(e) }
  pair = vegetable.grow_pair(options.seed)
  save(options.folder.setting(), draw(options, pair)) catch e {
    return io.report(1, "seedlings: {e}")
  }

  for build in Build.all { Console.print(introduce(pair, build)) }
  if options.solo {
    for build in Build.all { Console.print(introduce_solo(pair, build)) }
  }

  if options.clear() is some(color) { Console.print("Clear color: {color.label()}.") }
  0
}
