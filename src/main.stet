import cli
import io
import ./desk { Desk }
import ./duplicates
import ./plan
import ./report
import ./roll
import ./survey
import ./workflow

// Saving the roll is the only way in which any file is changed.
claim never uses files except [files.read, io.save_with]

// Counts case folders while people move them between stages.
type Command =
  | count(moves: cli.File, desk: cli.File, Count)  // count the cases in each stage
  | plan(moves: cli.File)  // show the order in which the stages would be listed

data Count {
  sweeps: survey.Sweeps = 6,  // how many sweeps to allow for the desk to settle
  save: cli.File? = none,     // write this survey's roll
}

Command is cli.Cli
Count is cli.Cli { save as "--save ROLL" }

// Exit codes
const copies_found: u8 = 1
const trouble: u8 = 2

fn main() -> u8 {
  command = cli.read<Command>("headcount") catch e { return cli.report(e) }
  run(command) catch e { io.report(trouble, "headcount: {e}") }
}

fn run(command: Command) -> u8 {
  match command {
    :count(moves, top, options) => count(read_plan(moves.path()), top.path(), options)
    :plan(moves) => {
      io.write_stdout(report.of_plan(read_plan(moves.path())))
      0
    }
  }
}

fn count(stages: [plan.Stage], top: Path, options: Count) -> u8 {
  // Settled or not, the survey is searched for copies, and both are reported.
  claim if succeeds {
    last survey.run(stages, options.sweeps) returned findings
      and last duplicates.find(stages, searched) returned copied
      and identical(searched, findings.census)
      and io.printed() == report.of_survey(stages, findings) + report.of_duplicates(copied)
      and result == if copied.is_empty() { 0 } else { 1 }
  }

  with Desk = desk.open(top) {
    findings = survey.run(stages, options.sweeps)
    copied = duplicates.find(stages, findings.census)
    if options.save is some(file) {
      roll.save(file.path(), roll.of_census(stages, findings.census), top)
    }

    io.write_stdout(report.of_survey(stages, findings) + report.of_duplicates(copied))
    if copied.is_empty() { 0 } else { copies_found }
  }
}

fn read_plan(moves: Path) -> List<plan.Stage> { plan.make(workflow.parse(io.read_text(moves))) }
