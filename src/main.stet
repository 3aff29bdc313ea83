// heat-climbs BUILDING PICTURE
import cli
import io
import system
import ./balance
import ./building
import ./description { Invalid }
import ./picture
import ./report

// Shows hot water spreading through a building's radiators, before and after balancing its valves.
data Options {
  description: cli.File,  // the pipes, radiators, rooms and pump, as JSON
  picture: cli.File,      // where to save the animated SVG
}

Options is cli.Cli { description as "BUILDING", picture as "PICTURE" }

data WouldOverwrite {}

fn run(source: Path, target: Path) {
  if io.is_same_file(source, target) { fail WouldOverwrite {} }
  block = building.parse(io.read_text(source))
  advice = balance.advise(block)
  io.save(target, picture.draw(block, advice))
  Console.print(report.write(block, advice))
}

fn main() -> u8 {
  options = cli.read<Options>("heat-climbs") catch e { return cli.report(e) }
  run(options.description.path(), options.picture.path()) catch e {
    return match e {
      Invalid(invalid) => io.report(1, "heat-climbs: {system.unquoted_line(invalid.message)}")
      WouldOverwrite(_) => io.report(2, "heat-climbs: the picture would overwrite the description")
      io.Error(reason) => io.report(2, "heat-climbs: {reason}")
    }
  }

  0
}
