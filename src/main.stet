// heat-climbs BUILDING PICTURE [--round] [--visits N]
import cli
import io
import system
import ./balance
import ./building
import ./description { Invalid }
import ./picture
import ./report
import ./round { Job }

// Shows hot water spreading through a building's radiators, before and after balancing its valves.
data Options {
  description: cli.File,  // the pipes, radiators, rooms and pump, as JSON
  picture: cli.File,      // where to save the animated SVG
  round: Bool,            // add a table of visits, and say where the caretaker may stop
  visits: VisitLimit?,    // limit the advice to at most the first N visits of the round
}

Options is cli.Cli {
  description as "BUILDING", picture as "PICTURE", visits as "--visits N"
}

// Any whole number from 1 up, even one that's too large for an Int.
data VisitLimit { most: Size }

VisitLimit is Shown {
  fn text(self) -> Text { "{@most}" }
}

VisitLimit is FromText {
  misfit = "must be a whole number from 1 up"

  fn read(text: Str) -> VisitLimit? {
    most = try text.parse_size_clamped()
    if most >= 1 { VisitLimit { most } } else { none }
  }
}

data WouldOverwrite {}

fn run(source: Path, target: Path, wants_round: Bool, limit: VisitLimit?) {
  if io.is_same_file(source, target) { fail WouldOverwrite {} }
  block = building.parse(io.read_text(source))
  advice = balance.advise(block)
  job = if limit?.most is some(most) {
    round.limit(block, advice, most)
  } else {
    Job { visits: if wants_round { round.plan(block, advice) } else { [] }, advice }
  }

  io.save(target, picture.draw(block, job.advice))
  Console.print(report.write(block, job.advice, if wants_round { job.visits } else { [] }, job.cut))
}

fn main() -> u8 {
  options = cli.read<Options>("heat-climbs") catch e { return cli.report(e) }
  run(options.description.path(), options.picture.path(), options.round, options.visits) catch e {
    return match e {
      Invalid(invalid) => io.report(1, "heat-climbs: {system.unquoted_line(invalid.message)}")
      WouldOverwrite(_) => io.report(2, "heat-climbs: the picture would overwrite the description")
      io.Error(reason) => io.report(2, "heat-climbs: {reason}")
    }
  }

  0
}
