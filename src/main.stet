import cli
import io
import ./changes
import ./desk { Desk }
import ./duplicates
import ./plan
import ./report
import ./roll
import ./roll_csv
import ./routes { Routes }
import ./saving
import ./strays
import ./subtotals
import ./survey
import ./workflow { Workflow }

// Saving the roll is the only way in which any file is changed.
claim never uses files except [files.read, io.save_with]
claim before io.save_with(path, _, _) { last saving.is_inside_desk(path, _, _) returned false }
claim before io.save_with(path, _, _) { last saving.may_replace(path) returned true }

// Counts case folders while people move them between stages.
type Command =
  | count(moves: cli.File, desk: cli.File, CountOptions)  // count the cases in each stage
  | plan(moves: cli.File)  // show the order in which the stages would be listed

data CountOptions {
  sweeps: survey.Sweeps = 6,          // how many sweeps to allow for the desk to settle
  save: cli.File? = none,             // write this survey's roll
  since: cli.File? = none,            // say what has changed since this roll
  subtotals: List<cli.AnyText> = [],  // add a row for the cases in these stages
}

Command is cli.Cli

CountOptions is cli.Cli {
  save as "--save ROLL", since as "--since ROLL", subtotals as "--subtotal LABEL=STAGE,..."
}

// Exit codes
const attention_needed: u8 = 1
const trouble: u8 = 2

fn main() -> u8 {
  command = cli.read<Command>("headcount") catch e { return cli.report(e) }
  run(command) catch e { io.report(trouble, "headcount: {e}") }
}

fn run(command: Command) -> u8 {
  match command {
    :count(moves, top, options) => count(read_moves(moves.path()), top.path(), options)
    :plan(moves) => {
      io.write_stdout(report.of_plan(plan.make(read_moves(moves.path()))))
      0
    }
  }
}

fn count(moves: Workflow, top: Path, options: CountOptions) -> u8 {
  // Settled or not, the survey is searched for copies, and both are reported, before any changes.
  claim if succeeds {
    last plan.make(moves) returned stages
      and last subtotals.parse(_, stages) returned groups
      and last survey.run(stages, options.sweeps) returned surveyed
      and last duplicates.find(stages, searched) returned copied
      and identical(searched, surveyed.census)
      and if options.since is none {
        io.printed() == report.of_survey(stages, surveyed, groups) + report.of_duplicates(copied)
          and result == if copied.is_empty() { 0 } else { 1 }
      } else {
        last changes.compare returned comparison
          and io.printed()
            == report.of_survey(stages, surveyed, groups)
              + report.of_duplicates(copied)
              + report.of_comparison(comparison)
          and result == if copied.is_empty() and not comparison.needs_attention() { 0 } else { 1 }
      }
  }

  // The comparison's "now" is the Total.
  claim every names: List<Text> {
    if succeeds and options.since is not none {
      last survey.run returned surveyed
        and last changes.compare returned comparison
        and if surveyed.census.is_roll_call(names) { comparison.now == names.size }
    }
  }

  // A roll is only saved on request, outside this desk, and once the old one has been read.
  claim before io.save_with(path, _, _) {
    options.save is not none
      and last saving.is_inside_desk(path, top, _) returned false
      and (options.since is none or roll_csv.parse returned _)
  }

  // There's one survey, which only starts once the subtotals have been accepted.
  claim survey.run.calls.size <= 1
  claim before survey.run(_, _) { subtotals.parse returned _ }

  // The roll is that survey's, whatever the subtotals are.
  claim before saving.save(_, rows, _, _) {
    last plan.make(moves) returned stages
      and last survey.run(stages, options.sweeps) returned surveyed
      and last roll_of(stages, rolled, top) returned rows
      and identical(rolled, surveyed)
  }

  // There's no report unless the roll has been saved.
  claim before io.write_stdout(_) { options.save is none or io.save_with returned _ }

  stages = plan.make(moves)
  groups = subtotals.parse(options.subtotals.map(request => request.text()), stages)
  old_rows = options.since.map(file => roll_csv.parse(io.read(file.path())))
  with Desk = desk.open(top) {
    surveyed = survey.run(stages, options.sweeps)
    copied = duplicates.find(stages, surveyed.census)
    var text = report.of_survey(stages, surveyed, groups) + report.of_duplicates(copied)
    var needs_attention = not copied.is_empty()

    needs_roll = options.since is not none or options.save is not none
    new_rows = if needs_roll { roll_of(stages, surveyed, top) } else { [] }
    if old_rows is some(rows) {
      comparison = changes.compare(
        rows,
        new_rows,
        Routes(moves, stages),
        gone => strays.find(top, stages, gone),
      )
      text.add(report.of_comparison(comparison))
      if comparison.needs_attention() { needs_attention = true }
    }

    // This comes before the report, since there's none if the roll can't be saved.
    if options.save is some(file) { saving.save(file.path(), new_rows, top, stages) }

    io.write_stdout(text)
    if needs_attention { attention_needed } else { 0 }
  }
}

fn roll_of(stages: [plan.Stage], surveyed: survey.Survey, top: Path) -> List<roll.Row> {
  claim every names: List<Text> {
    if succeeds and surveyed.census.is_roll_call(names) { roll.is_roll_call(result, names) }
  }

  stat = io.stat(top) else fail io.error(top, :missing)
  roll.of_census(stages, surveyed.census, stat.device)
}

fn read_moves(path: Path) -> Workflow { workflow.parse(io.read_text(path)) }
