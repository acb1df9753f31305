import ./workflow

// The plan as text, with a star after each stage that's revisited.
fn planned(moves: Str) -> Text {
  stages = make(workflow.parse(moves))
  stages.map(stage => if stage.can_hide { "{stage.name}*" } else { stage.name }).join(" ")
}

test "the order follows the moves, however they're written" {
  expect planned("a -> b -> c") == "a b c"
  expect planned("b -> c\na -> b") == "a b c"
  expect planned("a -> d\na -> b -> d\na -> c -> d") == "a b c d"
  expect planned("b\na") == "b a"
}

test "a backward move exposes its target, and all that lies beyond it" {
  expect planned("a -> b <-> c -> d") == "a b* c* d*"
  expect planned("a -> b -> c\na <- c") == "a* b* c*"
  expect planned("a -> b <-> c\na -> d") == "a b* c* d"
}

test "forward moves can't go in a circle" {
  expect planned("a -> b -> c -> d\nd -> b") fails Circle { stages: ["c", "d", "b"] }
}
