// Grows two vegetables from a seed, and saves their pictures in a folder.
import cli
import io
import ./act { Act }
import ./backdrop
import ./catalog { Build }
import ./packet
import ./sheet
import ./sowing
import ./vegetable { Pair }

// Grows two little vegetables, and runs them over a pool of cornstarch.
data Options {
  seed: Int,         // any whole number
  folder: cli.File,  // where to save the pictures
  cutout: Bool,      // leave the scenery off the sheet, and fill its place with magenta
}

Options is cli.Cli { seed as "SEED", folder as "FOLDER" }

fn introduce(pair: Pair, build: Build) -> Text {
  runner = pair.of(build)
  name = "{runner.variety} ({runner.kind.title()}, {runner.load.weight} g)"
  "{name} {runner.gait().cadence.verb} along. Sow {sowing.depth(Act(pair, build))} mm deep."
}

fn save(options: Options, pair: Pair) {
  folder = options.folder.path()
  garden = if options.cutout { none } else { backdrop.plant(options.seed) }
  io.make_folders(folder)
  io.save("{folder}/sheet.ppm", sheet.draw(pair, garden).ppm())
  io.save("{folder}/sheet.json", sheet.atlas(pair))
  io.save("{folder}/packet.ppm", packet.draw(options.seed, pair).ppm())
}

fn main() -> u8 {
  options = cli.read<Options>("seedlings") catch e { return cli.report(e) }
  pair = vegetable.grow_pair(options.seed)
  save(options, pair) catch e { return io.report(1, "seedlings: {e}") }
  for build in Build.all { Console.print(introduce(pair, build)) }
  0
}
