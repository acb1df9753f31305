import ./samples { seen }

// The total, and then each stage's range.
fn counted(sweeps: [List<List<Sighting>>]) -> Text {
  var census = Census {}
  for listings in sweeps { census.record(listings) }
  cases = census.cases().values()
  counts = List.filled_by(sweeps[0].size, stage => count_in(stage, cases))
  "{cases.size}: " + counts.map(count => "{count.low}-{count.high}").join(" ")
}

test "cases that stay put are counted exactly" {
  listings: List<List<Sighting>> = [[seen("ada", 1), seen("bo", 2)], [], [seen("cy", 3)]]
  expect counted([listings, listings]) == "3: 2-2 0-0 1-1"
}

test "a folder that's seen twice is one case, which may have been anywhere between" {
  expect counted([[[seen("ada", 1)], [], [seen("ada", 1)], []]]) == "1: 0-1 0-1 0-1 0-0"
  expect counted([[[], [seen("ada", 1)]], [[seen("ada", 1)], []]]) == "1: 0-1 0-1"
}

test "a copied case is one case, in the stage of either folder" {
  expect counted([[[seen("ada", 1)], [], [seen("ada", 2)]]]) == "1: 0-1 0-0 0-1"
}

test "a renamed folder is the same case, and its old name is free for another" {
  expect counted([[[seen("new", 1)]], [[seen("ada", 1)]]]) == "1: 1-1"
  expect counted([[[seen("new", 1)]], [[seen("ada", 1), seen("new", 2)]]]) == "2: 2-2"
}

test "a folder that's given a deleted one's inode is another case" {
  expect counted([[[seen("ada", 1)], [seen("bo", 1, born: 5)]]]) == "2: 1-1 1-1"
}

// The range of some stages together, after one sweep.
fn counted_among(stages: [Size], listings: [List<Sighting>]) -> Text {
  count = count_among(Set.of(stages), Census.of(listings).cases().values())
  "{count.low}-{count.high}"
}

test "stages whose cases stay put hold the sum of their counts" {
  expect counted_among([2, 0], [[seen("ada", 1), seen("bo", 2)], [seen("cy", 3)], [seen("di", 4)]])
    == "3-3"
}

test "a copied case is certain among stages that have all its folders, and counts once" {
  listings: List<List<Sighting>> = [[seen("ada", 1)], [], [seen("ada", 2)]]
  expect counted_among([0, 2], listings) == "1-1"
  expect counted_among([0, 1], listings) == "0-1"
  expect counted_among([1], listings) == "0-0"
}

test "a moving case is only certain among stages that include all that it may have passed" {
  listings: List<List<Sighting>> = [[seen("ada", 1)], [], [seen("ada", 1)], []]
  expect counted_among([0, 1, 2], listings) == "1-1"
  expect counted_among([0, 2], listings) == "0-1"
  expect counted_among([1, 3], listings) == "0-1"
  expect counted_among([3], listings) == "0-0"
}

// The names of the folders of one listing, once they're corrected by a later one.
fn corrected(listing: [Sighting], later: [Sighting]) -> Text {
  var census = Census.of([listing])
  census.correct_names(Census.of([later]))
  census.folders.values().map(folder => folder.name).join(" ")
}

test "a shared name is corrected, and so is each that the correction runs into" {
  listing = [seen("a", 1), seen("a", 2), seen("b", 3), seen("c", 4)]
  expect corrected(listing, [seen("a", 1), seen("b", 2), seen("c", 3), seen("d", 4)]) == "a b c d"
}

test "correcting names doesn't split a copied case, even if one of its folders has gone" {
  listing = [seen("a", 1), seen("a", 2)]
  expect corrected(listing, [seen("a", 2)]) == "a a"
  expect corrected(listing, [seen("b", 1), seen("b", 2)]) == "b b"
}

test "a name that changes hands during the later sweep doesn't join two cases" {
  listing = [seen("a", 1), seen("a", 2), seen("b", 3), seen("c", 4)]
  expect corrected(listing, [seen("b", 3), seen("b", 4)]) == "a a b c"
}
