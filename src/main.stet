// heat-climbs BUILDING PICTURE [--round] [--visits N]
import cli
import io
import system
import ./balance
import ./building
import ./description { Invalid }
import ./job { Job, Request }
import ./picture
import ./report

// Shows hot water spreading through a building's radiators, before and after balancing its valves.
data Options {
  description: cli.File,  // the pipes, radiators, rooms and pump, as JSON
  picture: cli.File,      // where to save the animated SVG
  round: Bool,            // add a table of visits, and say where the caretaker may stop
  visits: VisitLimit?,    // limit the advice to at most the first N visits of the round
}

Options is cli.Cli {
  description as "BUILDING", picture as "PICTURE", visits as "--visits N"
}

// Any whole number from 1 up, even one that's too large for an Int.
data VisitLimit { most: Size }

VisitLimit is Shown {
  fn text(self) -> Text { "{@most}" }
}

VisitLimit is FromText {
  misfit = "must be a whole number from 1 up"

  fn read(text: Str) -> VisitLimit? {
    most = try text.parse_size_clamped()
    if most >= 1 { VisitLimit { most } } else { none }
  }
}

data WouldOverwrite { what: LogLine }

const svg_start = "<svg"

// No file is changed in any way, unless it has passed this check.
claim before io.save(saved, _, _) { last check_replaceable(saved) returned _ }
claim never uses files except [files.read, io.save]

// Fails for an ordinary file that holds anything but an SVG. Reading a pipe or a device could hang.
fn check_replaceable(target: Path) {
  if io.stat(target)?.kind != :file { return }
  var start = List.filled(svg_start.size, u8(0))
  size = io.open(target).read_at(0, edit start)
  if size > 0 and start != svg_start.bytes {
    fail WouldOverwrite { what: "a file that isn't an SVG" }
  }
}

fn run(source: Path, target: Path, request: Request) {
  if io.is_same_file(source, target) { fail WouldOverwrite { what: "the description" } }
  block = building.parse(io.read_text(source))
  check_replaceable(target)
  job = Job.new(block, balance.advise(block), request)
  svg = picture.draw(block, job)
  check_replaceable(target)  // It may have changed during a long search.
  io.save(target, svg)
  Console.print(report.write(block, job))
}

fn main() -> u8 {
  options = cli.read<Options>("heat-climbs") catch e { return cli.report(e) }
  request = Request { wants_round: options.round, most_visits: options.visits?.most }
  run(options.description.path(), options.picture.path(), request) catch e {
    return match e {
      Invalid(invalid) => io.report(1, "heat-climbs: {system.unquoted_line(invalid.message)}")
      WouldOverwrite(refused) => io.report(
        2,
        "heat-climbs: \"{options.picture}\": the picture would overwrite {refused.what}",
      )
      io.Error(reason) => io.report(2, "heat-climbs: {reason}")
    }
  }

  0
}
