// What the commands print.
import printf
import unicode
import ./census { Census, Count }
import ./changes { Comparison, Event }
import ./duplicates { Duplicate }
import ./plan { Stage }
import ./subtotals { Subtotal, total_label }
import ./survey { Survey }

const unsettled_warning = """
  Cases were still moving when the survey ended. One that kept moving back or
  being renamed, or that came or went, may be missed, or counted where it no
  longer is. One that was both renamed and copied may be counted twice.
  """

pub fn of_plan(stages: [Stage]) -> Text {
  var rows = List<List<Text>>()
  for at, stage in stages {
    rows.push(["{at + 1}", stage.name, if stage.can_hide { "revisited" } else { "" }])
  }

  unicode.format_table(rows, [:right])
}

pub fn of_survey(stages: [Stage], survey: Survey, subtotals: [Subtotal]) -> Text {
  // It's the table of counts, with a warning just when the desk didn't settle.
  claim result
    == unicode.format_table(count_rows(stages, survey.census, subtotals), [:left, :right])
      + if survey.is_settled { "" } else { "\n{unsettled_warning}\n" }

  var text = unicode.format_table(count_rows(stages, survey.census, subtotals), [:left, :right])
  if not survey.is_settled { text.add("\n{unsettled_warning}\n") }
  text
}

fn count_rows(stages: [Stage], seen: Census, subtotals: [Subtotal]) -> List<List<Text>> {
  claim result.size == stages.size + 1 + subtotals.size

  // Each stage's name is beside its own range.
  claim every at, stage in stages {
    count = census.count_in(at, seen.cases().values())
    result[at] == [stage.name, "{count.low} to {count.high}"]
      or (count.low == count.high and result[at] == [stage.name, "{count.low}"])
  }

  // Each case adds exactly one to the total.
  claim every names: List<Text> {
    if seen.is_roll_call(names) { result[stages.size] == ["Total", "{names.size}"] }
  }

  // The subtotals follow, each with the range of its own stages, among the same cases.
  claim every at, subtotal in subtotals {
    row = result[stages.size + 1 + at]
    label = printf.replace_control_chars(subtotal.label)
    count = census.count_among(subtotal.stages, seen.cases().values())
    row == [label, "{count.low} to {count.high}"]
      or (count.low == count.high and row == [label, "{count.low}"])
  }

  cases = seen.cases().values()
  var rows = List<List<Text>>()
  for at, stage in stages {
    rows.push([stage.name, count_text(census.count_in(at, cases))])
  }

  rows.push([total_label, "{cases.size}"])
  for subtotal in subtotals {
    // The table would drop a direction mark, where the list of copies replaces it.
    label = printf.replace_control_chars(subtotal.label)
    rows.push([label, count_text(census.count_among(subtotal.stages, cases))])
  }

  rows
}

fn count_text(count: Count) -> Text {
  if count.low == count.high { "{count.low}" } else { "{count.low} to {count.high}" }
}

pub fn of_duplicates(duplicates: [Duplicate]) -> Text {
  if duplicates.is_empty() { return "" }

  var text = "\nCopied instead of moved:\n"
  for duplicate in duplicates {
    stages = duplicate.folders.map(folder => folder.stage).join(", ")
    text.add(printf.replace_control_chars("  {duplicate.name}: {stages}") + "\n")
  }

  text
}

pub fn of_comparison(comparison: Comparison) -> Text {
  Comparison { before, arrived, gone, now, .. } = comparison
  var text = "\nSince the roll: {before} before, {arrived} arrived, {gone} gone, {now} now\n"
  for change in comparison.changes {
    text.add(printf.replace_control_chars("  {change.name}: {event_text(change.event)}") + "\n")
  }

  text
}

fn event_text(event: Event) -> Text {
  var phrases = List<Text>()
  match event {
    :gone(from, search) => {
      phrases.push("gone from {either(from)}")
      match search {
        :found(stray) => phrases.push("found at {stray.path}")
        :nowhere => {}
        :incomplete => phrases.push("search incomplete")
      }
    }
    :arrived(stages) => phrases.push("arrived in {either(stages)}")
    :paired(renamed_from, move) => {
      if renamed_from is some(name) { phrases.push("renamed from {name}") }
      if move is some(made) {
        phrases.push("moved from {either(made.from)} to {either(made.to)}")
        if not made.is_allowed { phrases.push("which isn't allowed") }
      }
    }
  }

  phrases.join(", ")
}

fn either(stages: [Text]) -> Text { stages.join(" or ") }
