// What the commands print.
import unicode
import ./plan { Stage }

pub fn of_plan(stages: [Stage]) -> Text {
  var rows = List<List<Text>>()
  for at, stage in stages {
    rows.push(["{at + 1}", stage.name, if stage.can_hide { "revisited" } else { "" }])
  }

  unicode.format_table(rows, [:right])
}
