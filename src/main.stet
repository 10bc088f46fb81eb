// irrigate FARM
import cli
import io
import ./farm

// Waters a farm's zones within its flow budget.
data Options {
  farm: cli.File,  // the JSON file that lists the zones
}

Options is cli.Cli { farm as "FARM" }

fn main() -> u8 {
  options = cli.read<Options>("irrigate") catch e { return cli.report(e) }
  source = io.read(options.farm.path()) catch e { return io.report(2, "irrigate: {e}") }
  plan = farm.parse(source) catch e { return io.report(2, "irrigate: {options.farm}: {e}") }
  for zone in plan.zones { Log.line("{zone.name}: {zone.volume} L owed") }

  0
}
