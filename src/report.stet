// What the commands print.
import unicode
import ./census { Count }
import ./plan { Stage }
import ./survey { Survey }

pub fn of_plan(stages: [Stage]) -> Text {
  var rows = List<List<Text>>()
  for at, stage in stages {
    rows.push(["{at + 1}", stage.name, if stage.can_hide { "revisited" } else { "" }])
  }

  unicode.format_table(rows, [:right])
}

pub fn of_survey(stages: [Stage], survey: Survey) -> Text {
  cases = survey.cases.values()
  var rows = List<List<Text>>()
  for at, stage in stages {
    rows.push([stage.name, count_text(census.count_in(at, cases))])
  }

  rows.push(["Total", "{cases.size}"])
  unicode.format_table(rows, [:left, :right])
}

fn count_text(count: Count) -> Text {
  if count.low == count.high { "{count.low}" } else { "{count.low} to {count.high}" }
}
