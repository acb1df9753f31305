test "a chain of arrows gives a move for each direction" {
  workflow = parse("# Hiring\n\nreceived <-> phone screen->offered\r\nreceived <- offered\n")
  expect workflow.stages == ["received", "phone screen", "offered"]
  expect workflow.forward == [Move { from: 0, to: 1 }, Move { from: 1, to: 2 }]
  expect workflow.backward == [Move { from: 1, to: 0 }, Move { from: 2, to: 0 }]
}

test "a name by itself is a stage with no moves" {
  expect parse("reçu") == Workflow { stages: ["reçu"] }
}

test "a mistake is reported with its line" {
  expect parse("a -> b\n\nb ->") fails :line(3, :missing_stage)
  expect parse("a -> -> b") fails :line(1, :missing_stage)
  expect parse("a => b") fails :line(1, :unknown_arrow)
  expect parse("a -> ..") fails :line(1, :not_a_name)
  expect parse("a -> b/c") fails :line(1, :not_a_name)
  expect parse("a <- a") fails :line(1, :same_stage)
  expect parse("# Nothing yet\n") fails :no_stages
}
