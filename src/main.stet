import cli
import io
import system
import ./balance
import ./building
import ./description { Invalid }
import ./report

// Shows hot water spreading through a building's radiators, before and after balancing its valves.
data Options {
  description: cli.File,  // the pipes, radiators, rooms and pump, as JSON
}

Options is cli.Cli { description as "BUILDING" }

fn main() -> u8 {
  options = cli.read<Options>("heat-climbs") catch e { return cli.report(e) }
  block = building.parse(io.read_text(options.description.path())) catch e {
    return match e {
      Invalid(invalid) => io.report(1, "heat-climbs: {system.unquoted_line(invalid.message)}")
      io.Error(reason) => io.report(2, "heat-climbs: {reason}")
    }
  }

  Console.print(report.write(block, balance.advise(block)))
  0
}
