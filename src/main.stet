// Grows two vegetables from a seed, and says how each of them runs.
import cli
import ./catalog { Build }
import ./vegetable { Vegetable }

// Grows two little vegetables, and runs them over a pool of cornstarch.
data Options {
  seed: Int,  // any whole number
}

Options is cli.Cli { seed as "SEED" }

fn introduce(runner: Vegetable) -> Text {
  gait = runner.gait()
  "{runner.variety}, a {runner.load.weight} g {runner.kind.title()}, {gait.cadence.verb} along"
}

fn main() -> u8 {
  options = cli.read<Options>("seedlings") catch e { return cli.report(e) }
  pair = vegetable.grow_pair(options.seed)
  for build in Build.all { Console.print("{introduce(pair.of(build))}.") }
  0
}
