// heat-climbs BUILDING PICTURE [--round]
import cli
import io
import system
import ./balance
import ./building
import ./description { Invalid }
import ./picture
import ./report
import ./round

// Shows hot water spreading through a building's radiators, before and after balancing its valves.
data Options {
  description: cli.File,  // the pipes, radiators, rooms and pump, as JSON
  picture: cli.File,      // where to save the animated SVG
  round: Bool,            // add a table of visits, and say where the caretaker may stop
}

Options is cli.Cli { description as "BUILDING", picture as "PICTURE" }

data WouldOverwrite {}

fn run(source: Path, target: Path, wants_round: Bool) {
  if io.is_same_file(source, target) { fail WouldOverwrite {} }
  block = building.parse(io.read_text(source))
  advice = balance.advise(block)
  io.save(target, picture.draw(block, advice))
  visits = if wants_round { round.plan(block, advice) } else { [] }
  Console.print(report.write(block, advice, visits))
}

fn main() -> u8 {
  options = cli.read<Options>("heat-climbs") catch e { return cli.report(e) }
  run(options.description.path(), options.picture.path(), options.round) catch e {
    return match e {
      Invalid(invalid) => io.report(1, "heat-climbs: {system.unquoted_line(invalid.message)}")
      WouldOverwrite(_) => io.report(2, "heat-climbs: the picture would overwrite the description")
      io.Error(reason) => io.report(2, "heat-climbs: {reason}")
    }
  }

  0
}
