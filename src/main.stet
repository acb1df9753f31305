import cli
import io
import ./plan
import ./report
import ./workflow

// Counts case folders while people move them between stages.
type Command =
  | plan(moves: cli.File)  // show the order in which the stages would be listed

Command is cli.Cli

const trouble: u8 = 2

fn main() -> u8 {
  command = cli.read<Command>("headcount") catch e { return cli.report(e) }
  run(command) catch e { io.report(trouble, "headcount: {e}") }
}

fn run(command: Command) -> u8 {
  match command {
    :plan(moves) => {
      io.write_stdout(report.of_plan(read_plan(moves.path())))
      0
    }
  }
}

fn read_plan(moves: Path) -> List<plan.Stage> { plan.make(workflow.parse(io.read_text(moves))) }
