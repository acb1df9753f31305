fn seen(name: Str, inode: Int, born: Int = 0) -> Sighting {
  Sighting { name, identity: Identity { device: 1, inode, born } }
}

// The total, and then each stage's range.
fn counted(sweeps: [List<List<Sighting>>]) -> Text {
  var census = Census {}
  for listings in sweeps { census.record(listings) }
  cases = census.cases().values()
  counts = List.filled_by(sweeps[0].size, stage => count_in(stage, cases))
  "{cases.size}: " + counts.map(count => "{count.low}-{count.high}").join(" ")
}

test "cases that stay put are counted exactly" {
  listings: List<List<Sighting>> = [[seen("ada", 1), seen("bo", 2)], [], [seen("cy", 3)]]
  expect counted([listings, listings]) == "3: 2-2 0-0 1-1"
}

test "a folder that's seen twice is one case, which may have been anywhere between" {
  expect counted([[[seen("ada", 1)], [], [seen("ada", 1)], []]]) == "1: 0-1 0-1 0-1 0-0"
  expect counted([[[], [seen("ada", 1)]], [[seen("ada", 1)], []]]) == "1: 0-1 0-1"
}

test "a copied case is one case, in the stage of either folder" {
  expect counted([[[seen("ada", 1)], [], [seen("ada", 2)]]]) == "1: 0-1 0-0 0-1"
}

test "a renamed folder is the same case, and its old name is free for another" {
  expect counted([[[seen("new", 1)]], [[seen("ada", 1)]]]) == "1: 1-1"
  expect counted([[[seen("new", 1)]], [[seen("ada", 1), seen("new", 2)]]]) == "2: 2-2"
}

test "a folder that's given a deleted one's inode is another case" {
  expect counted([[[seen("ada", 1)], [seen("bo", 1, born: 5)]]]) == "2: 1-1 1-1"
}

// The names of the folders of one listing, once they're corrected by a later one.
fn corrected(listing: [Sighting], later: [Sighting]) -> Text {
  var census = Census.of([listing])
  census.correct_names(Census.of([later]))
  census.folders.values().map(folder => folder.name).join(" ")
}

test "a shared name is corrected, and so is each that the correction runs into" {
  listing = [seen("a", 1), seen("a", 2), seen("b", 3), seen("c", 4)]
  expect corrected(listing, [seen("a", 1), seen("b", 2), seen("c", 3), seen("d", 4)]) == "a b c d"
}

test "correcting names doesn't split a copied case, even if one of its folders has gone" {
  listing = [seen("a", 1), seen("a", 2)]
  expect corrected(listing, [seen("a", 2)]) == "a a"
  expect corrected(listing, [seen("b", 1), seen("b", 2)]) == "b b"
}

test "a name that changes hands during the later sweep doesn't join two cases" {
  listing = [seen("a", 1), seen("a", 2), seen("b", 3), seen("c", 4)]
  expect corrected(listing, [seen("b", 3), seen("b", 4)]) == "a a b c"
}
