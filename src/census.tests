fn seen(name: Str, inode: Int, born: Int = 0) -> Sighting {
  Sighting { name, identity: Identity { device: 1, inode, born } }
}

// The total, and then each stage's range.
fn counted(sweeps: [List<List<Sighting>>]) -> Text {
  var census = Census {}
  for listings in sweeps { census.record(listings) }
  cases = census.cases().values()
  counts = List.filled_by(sweeps[0].size, stage => count_in(stage, cases))
  "{cases.size}: " + counts.map(count => "{count.low}-{count.high}").join(" ")
}

test "cases that stay put are counted exactly" {
  listings: List<List<Sighting>> = [[seen("ada", 1), seen("bo", 2)], [], [seen("cy", 3)]]
  expect counted([listings, listings]) == "3: 2-2 0-0 1-1"
}

test "a folder that's seen twice is one case, which may have been anywhere between" {
  expect counted([[[seen("ada", 1)], [], [seen("ada", 1)], []]]) == "1: 0-1 0-1 0-1 0-0"
  expect counted([[[], [seen("ada", 1)]], [[seen("ada", 1)], []]]) == "1: 0-1 0-1"
}

test "a copied case is one case, in the stage of either folder" {
  expect counted([[[seen("ada", 1)], [], [seen("ada", 2)]]]) == "1: 0-1 0-0 0-1"
}

test "a renamed folder is the same case, and its old name is free for another" {
  expect counted([[[seen("new", 1)]], [[seen("ada", 1)]]]) == "1: 1-1"
  expect counted([[[seen("new", 1)]], [[seen("ada", 1), seen("new", 2)]]]) == "2: 2-2"
}

test "a folder that's given a deleted one's inode is another case" {
  expect counted([[[seen("ada", 1)], [seen("bo", 1, born: 5)]]]) == "2: 1-1 1-1"
}
