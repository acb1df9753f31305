// What the commands print.
import printf
import unicode
import ./census { Count }
import ./duplicates { Duplicate }
import ./plan { Stage }
import ./survey { Survey }

const unsettled_warning = """
  Cases were still moving when the survey ended. One that kept moving back, or
  that came or went meanwhile, may be missed, or counted where it no longer is.
  """

pub fn of_plan(stages: [Stage]) -> Text {
  var rows = List<List<Text>>()
  for at, stage in stages {
    rows.push(["{at + 1}", stage.name, if stage.can_hide { "revisited" } else { "" }])
  }

  unicode.format_table(rows, [:right])
}

pub fn of_survey(stages: [Stage], survey: Survey) -> Text {
  cases = survey.census.cases().values()
  var rows = List<List<Text>>()
  for at, stage in stages {
    rows.push([stage.name, count_text(census.count_in(at, cases))])
  }

  rows.push(["Total", "{cases.size}"])

  var text = unicode.format_table(rows, [:left, :right])
  if not survey.is_settled { text.add("\n{unsettled_warning}\n") }
  text
}

fn count_text(count: Count) -> Text {
  if count.low == count.high { "{count.low}" } else { "{count.low} to {count.high}" }
}

pub fn of_duplicates(duplicates: [Duplicate]) -> Text {
  if duplicates.is_empty() { return "" }

  var text = "\nCopied instead of moved:\n"
  for duplicate in duplicates {
    stages = duplicate.folders.map(folder => folder.stage).join(", ")
    text.add(printf.replace_control_chars("  {duplicate.name}: {stages}") + "\n")
  }

  text
}
