test "a chain of arrows gives a move for each direction" {
  workflow = parse("# Hiring\n\nreceived <-> phone screen->offered\r\nreceived <- offered\n")
  expect workflow.stages == ["received", "phone screen", "offered"]
  expect workflow.forward == [Move { from: 0, to: 1 }, Move { from: 1, to: 2 }]
  expect workflow.backward == [Move { from: 1, to: 0 }, Move { from: 2, to: 0 }]
}

test "a name by itself is a stage with no moves" {
  expect parse("reçu") == Workflow { stages: ["reçu"] }
}

test "a mistake is reported with its line" {
  expect parse("a -> b\n\nb ->") fails :line(3, :missing_stage)
  expect parse("a -> -> b") fails :line(1, :missing_stage)
  expect parse("a => b") fails :line(1, :unknown_arrow)
  expect parse("a -> ..") fails :line(1, :not_a_name)
  expect parse("a -> b/c") fails :line(1, :not_a_name)
  expect parse("a <- a") fails :line(1, :same_stage)
  expect parse("# Nothing yet\n") fails :no_stages
}

// What may be typed for a stage.
table Word | text: Str  | is_name: Bool {
  plain    | "received" | true
  dashed   | "x-ray"    | true
  grade    | "grade A-" | true
  minus    | "-1"       | true
  numbered | "round #2" | true
  hash     | "#2 round" | false
  right    | "a → b"    | false
  left     | "←"        | false
  two_way  | "a↔b"      | false
}

// What may be typed between two stages. The dashes are slips.
data Joint {
  dash_before: Bool,
  arrow: Arrow,
  dash_after: Bool,
  space_before: Bool,
  space_after: Bool,
}

fn Joint.text(self) -> Text {
  " ".repeat(Int(@space_before))
    + "-".repeat(Int(@dash_before))
    + @arrow.spelling
    + "-".repeat(Int(@dash_after))
    + " ".repeat(Int(@space_after))
}

test "a move is read just as it was meant, or else its line is refused" (joint: Joint) {
  (left, right) = (each(Word.all), each(Word.all))
  if left == right { return }
  text = "first\n{left.text}{joint.text()}{right.text}\n"
  is_clear = left.is_name
    and right.is_name
    and not (joint.dash_before or joint.dash_after)
    and (joint.space_before or left != :grade)
    and (joint.space_after or right != :minus)

  if left == :hash {
    expect parse(text) == Workflow { stages: ["first"] }
  } else if is_clear {
    expect parse(text) == Workflow {
      stages: ["first", left.text, right.text],
      forward: if joint.arrow == :back { [] } else { [Move { from: 1, to: 2 }] },
      backward: if joint.arrow == :forward { [] } else { [Move { from: 2, to: 1 }] },
    }
  } else {
    expect parse(text) fails :line(2, _)
  }
}

table Mark | text: Str {
  letter   | "a"
  space    | " "
  tab      | "\t"
  hash     | "#"
  dash     | "-"
  arrow    | "->"
}

test "a stage that's accepted at the end of a line can begin another" (marks: List<Mark>) {
  line = "first ->" + marks.map(mark => mark.text).join("")
  workflow = parse(line) catch _ { return }
  for stage in workflow.stages {
    expect parse("{line}\n{stage} -> last").stages == workflow.stages + ["last"]
  }
}
