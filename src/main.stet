// Grows two vegetables from a seed, and saves their pictures in a folder.
import cli
import io
import system { Setting }
import ./act { Act }
import ./backdrop
import ./catalog { Build }
import ./clear_color { ClearColor, HexColor }
import ./packet
import ./ppm
import ./sheet { Sheet }
import ./solo/atlas as solo_atlas
import ./solo/grid as solo_grid
import ./solo/moves
import ./sowing
import ./story/atlas as story_atlas
import ./story/grid as story_grid
import ./vegetable { Pair }

// Grows two little vegetables, and runs them over a pool of cornstarch.
data Options {
  seed: Int,               // any whole number
  folder: cli.File,        // where to save the pictures
  cutout: Bool,            // leave the scenery off the sheet, and fill its place with magenta
  solo: Bool,              // also save a sheet for each companion alone, that a game can steer
  clears: List<HexColor>,  // fill every cutout with this color, not magenta; the last one counts
} where clears.is_empty() or cutout or solo, "--clear needs --cutout or --solo"

Options is cli.Cli {
  seed as "SEED", folder as "FOLDER", clears as "--clear RRGGBB"
}

// The last --clear counts. They're read as a list so that the form of every one is checked.
fn Options.clear(self) -> ClearColor {
  if @clears.last() is some(typed) { :chosen(typed.rgb) } else { :usual }
}

fn introduce(pair: Pair, build: Build) -> Text {
  runner = pair.of(build)
  name = "{runner.variety} ({runner.kind.title()}, {runner.load.weight} g)"
  "{name} {runner.gait().cadence.verb} along. Sow {sowing.depth(Act(pair, build))} mm deep."
}

fn introduce_solo(pair: Pair, build: Build) -> Text {
  footfalls = "{solo_atlas.footfalls_in_run(pair, build)} footfalls in a run loop"
  "{pair.of(build).variety} alone: {moves.actions().size} moves, {footfalls}."
}

// The contents of the files that a seed makes.
data Files { story: Sheet, packet: List<u8>, solos: List<(Build, Sheet)> }

// Only a cutout takes the chosen clear color. With scenery, nothing on the sheet is clear.
fn story_sheet(options: Options, pair: Pair) -> Sheet {
  garden = if options.cutout { none } else { backdrop.plant(options.seed) }
  clear: ClearColor = if options.cutout { options.clear() } else { :usual }
  Sheet(story_grid.draw(pair, garden), story_atlas.describe(pair), clear)
}

fn solo_sheet(options: Options, pair: Pair, build: Build) -> Sheet {
  Sheet(solo_grid.draw(pair, build), solo_atlas.describe(pair, build), options.clear())
}

fn draw(options: Options, pair: Pair) -> Files {
  Files {
    story: story_sheet(options, pair),
    packet: ppm.encode(packet.draw(options.seed, pair)),
    solos: if options.solo {
      Build.all.map(build => (build, solo_sheet(options, pair, build)))
    } else {
      []
    },
  }
}

// The folder is a Setting, the text as it was typed, and not a Path. Inside a Path, Stet reads the
// characters /./ as a marker, which means that the rest may not leave the folder before it. Adding
// the lock's slash to the Path `pair/.` would make a marker with nothing after it, which is
// invalid. A Path that's built from a Setting drops the `.` instead.
fn save(folder: Setting, files: Files) {
  io.make_folders("{folder}")

  // Runs take turns, or one seed's sheet could end up beside another's packet.
  _lock = io.lock("{folder}/")
  io.save("{folder}/sheet.ppm", files.story.ppm)
  io.save("{folder}/sheet.json", files.story.json)
  io.save("{folder}/packet.ppm", files.packet)
  for (build, solo) in files.solos {
    io.save("{folder}/{build.name}.ppm", solo.ppm)
    io.save("{folder}/{build.name}.json", solo.json)
  }
}

fn main() -> u8 {
  options = cli.read<Options>("seedlings") catch e { return cli.report(e) }
  pair = vegetable.grow_pair(options.seed)
  save(options.folder.setting(), draw(options, pair)) catch e {
    return io.report(1, "seedlings: {e}")
  }

  for build in Build.all { Console.print(introduce(pair, build)) }
  if options.solo {
    for build in Build.all { Console.print(introduce_solo(pair, build)) }
  }

  if options.clear().label() is some(label) { Console.print("Clear color: {label}.") }
  0
}
