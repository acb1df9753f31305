// Turns sightings of folders into cases, and counts those. A stage here is its position in the
// plan.
import ./identity { Identity }

pub data Sighting { name: Text, identity: Identity }

// A folder's latest name, and the earliest and furthest stages in which it was seen.
pub data Folder { name: Text, earliest: Size, furthest: Size } where earliest <= furthest

pub type Census { pub readonly folders: Map<Identity, Folder> = Map() }

pub fn Census.of(listings: [List<Sighting>]) -> Census {
  claim every identity: Identity {
    result.folders.has(identity) == is_listed(listings, identity)
  }

  claim every stage, listing in listings { result.spans_all(stage, listing) }
  claim every identity, folder in result.folders {
    is_listed_in(listings, folder.earliest, identity)
      and is_listed_in(listings, folder.furthest, identity)
      and is_listed_as(listings, folder.name, identity)
  }

  var census = Census {}
  census.record(listings)
  census
}

pub spec fn Census.has_all(self, listing: [Sighting]) -> Bool {
  every sighting in listing { @folders.has(sighting.identity) }
}

// The folder counts toward this stage.
pub spec fn Census.spans(self, stage: Int, identity: Identity) -> Bool {
  @folders.get(identity) is some(folder) and folder.earliest <= stage <= folder.furthest
}

pub spec fn Census.spans_all(self, stage: Int, listing: [Sighting]) -> Bool {
  every sighting in listing { @spans(stage, sighting.identity) }
}

pub fn Census.includes(self, other: Census) -> Bool {
  other.folders.all((identity, _) => @folders.has(identity))
}

// Records one sweep, which has a listing for each stage.
pub fn Census.record(edit self, listings: [List<Sighting>]) {
  // It holds each folder that's ever been seen, and no other.
  claim every identity: Identity {
    @folders.has(identity) == ((old @folders).has(identity) or is_listed(listings, identity))
  }

  // A folder counts toward each stage that lists it, and each that it counted toward before.
  claim every stage, listing in listings { @spans_all(stage, listing) }
  claim every stage: Int, identity: Identity {
    if (old self).spans(stage, identity) { @spans(stage, identity) }
  }

  // Its stages and its name only change to ones that it's listed with.
  claim every identity, folder in @folders {
    known = (old @folders).get(identity)
    (known?.earliest == folder.earliest or is_listed_in(listings, folder.earliest, identity))
      and (known?.furthest == folder.furthest or is_listed_in(listings, folder.furthest, identity))
      and (known?.name == folder.name or is_listed_as(listings, folder.name, identity))
  }

  for stage, listing in listings { @record_listing(stage, listing) }
}

pub spec fn lists(listing: [Sighting], identity: Identity) -> Bool {
  any sighting in listing { sighting.identity == identity }
}

pub spec fn lists_as(listing: [Sighting], name: Str, identity: Identity) -> Bool {
  any sighting in listing { sighting.identity == identity and sighting.name == name }
}

pub spec fn is_listed(listings: [List<Sighting>], identity: Identity) -> Bool {
  any listing in listings { lists(listing, identity) }
}

pub spec fn is_listed_in(listings: [List<Sighting>], stage: Int, identity: Identity) -> Bool {
  0 <= stage < listings.size and lists(listings[stage], identity)
}

pub spec fn is_listed_as(listings: [List<Sighting>], name: Str, identity: Identity) -> Bool {
  any listing in listings { lists_as(listing, name, identity) }
}

fn Census.record_listing(edit self, stage: Size, listing: [Sighting]) {
  claim every identity: Identity {
    if lists(listing, identity) {
      known = (old @folders).get(identity)
      @folders.get(identity) is some(folder)
        and folder.earliest == min(stage, known?.earliest else stage)
        and folder.furthest == max(stage, known?.furthest else stage)
        and lists_as(listing, folder.name, identity)
    } else {
      @folders.get(identity) == (old @folders).get(identity)
    }
  }

  for sighting in listing {
    @folders[sighting.identity] = seen_in(stage, sighting.name, @folders.get(sighting.identity))
  }
}

fn seen_in(stage: Size, name: Str, known: Folder?) -> Folder {
  // No stage in which the folder was seen is forgotten.
  claim result.earliest <= stage <= result.furthest
  claim if known is some(folder) {
    result.earliest <= folder.earliest and folder.furthest <= result.furthest
  }

  folder = known else return Folder { name, earliest: stage, furthest: stage }
  Folder { name, earliest: min(folder.earliest, stage), furthest: max(folder.furthest, stage) }
}

// Returns each case's folders, by its name. A case has several if it's been copied.
pub fn Census.cases(self) -> Map<Text, List<Folder>> {
  // Each folder belongs to the case of its name, and to no other.
  claim every _, folder in @folders { result.get(folder.name) is some(case) and case.has(folder) }
  claim every name, case in result {
    case.size > 0 and every folder in case { folder.name == name and @folders.values().has(folder) }
  }

  claim every name, case in result { case.size == @folders_named(name) }

  // There are as many cases as names, however many folders have each.
  claim every names: List<Text> {
    if @is_roll_call(names) { result.size == names.size }
  }

  cases = @folders.values().group_by(folder => folder.name)

  // A case is the folders that have its name, so it has as many as they are.
  prove every name, case in cases { case.size == @folders_named(name) } by {
    prove case == @folders.values().filter(folder => folder.name == name)
  }

  prove @is_roll_call(cases.keys())
  prove every names: List<Text> {
    if @is_roll_call(names) { cases.size == names.size }
  } by {
    pigeonhole(names, name => name, cases.keys())
    pigeonhole(cases.keys(), name => name, names)
  }

  cases
}

// `names` has each folder's name once, and no others.
pub spec fn Census.is_roll_call(self, names: [Text]) -> Bool {
  names.all_distinct(name => name)
    and (every _, folder in @folders { names.has(folder.name) })
    and every name in names {
      any _, folder in @folders { folder.name == name }
    }
}

pub spec fn Census.folders_named(self, name: Str) -> Int {
  @folders.values().count(folder => folder.name == name)
}

// The names that several folders have.
pub fn Census.shared_names(self) -> List<Text> {
  claim every _, folder in @folders {
    if @folders_named(folder.name) >= 2 { result.has(folder.name) }
  }

  claim every identity, folder in @folders {
    if @shares_name(identity) { result.has(folder.name) }
  }

  @cases().filter((_, folders) => folders.size > 1).keys()
}

// The folder is counted as one case with another.
pub spec fn Census.shares_name(self, identity: Identity) -> Bool {
  @folders.get(identity) is some(folder)
    and any other, namesake in @folders { other != identity and namesake.name == folder.name }
}

pub spec fn Census.only_differs_in_names(self, other: Census) -> Bool {
  every identity: Identity {
    @folders.get(identity)?.earliest == other.folders.get(identity)?.earliest
      and @folders.get(identity)?.furthest == other.folders.get(identity)?.furthest
  }
}

// Gives folders that seem to share a name the ones that they had in a later sweep. The rest keep
// theirs, since a name may have changed hands during that sweep too.
pub fn Census.correct_names(edit self, later: Census) {
  claim @only_differs_in_names(old self)
  claim every identity, folder in @folders {
    (old @folders).get(identity)?.name == folder.name
      or later.folders.get(identity)?.name == folder.name
  }

  // No folder is counted as one case with another by a name that it's known to have given up.
  claim every identity, folder in later.folders {
    if @shares_name(identity) { @folders.get(identity)?.name == folder.name }
  }

  doubtful = @doubtful_names(later)
  for identity, newer in later.folders {
    invariant every key, folder in old @folders {
      is_due = not _rest.has(key) and doubtful.has(folder.name)
      @folders.get(key)?.name
        == if is_due and later.folders.get(key) is some(seen) { seen.name } else { folder.name }
    }

    edit folder = @folders.get(identity) else continue
    if doubtful.has(folder.name) { folder.name = newer.name }
  }
}

// The shared names, and those that correcting them would go on to share.
fn Census.doubtful_names(self, later: Census) -> Set<Text> {
  claim every identity, folder in @folders {
    if @shares_name(identity) { result.has(folder.name) }
  }

  claim every identity, folder in @folders {
    if result.has(folder.name) and later.folders.get(identity) is some(newer) {
      result.has(newer.name)
    }
  }

  var renamed_to = Map<Text, List<Text>>()
  for identity, folder in @folders {
    invariant every key, earlier in @folders {
      if not _rest.has(key) and later.folders.get(key) is some(seen) and seen.name != earlier.name {
        renamed_to.get(earlier.name) is some(names) and names.has(seen.name)
      }
    }

    newer = later.folders.get(identity) else continue
    if newer.name != folder.name { renamed_to.get_or_insert(folder.name, []).push(newer.name) }
  }

  var doubtful = Set<Text>(), pending = @shared_names()
  spec shared = pending
  while pending.pop() is some(name) {
    invariant every first in shared { doubtful.has(first) or pending.has(first) }
    invariant every from, names in renamed_to {
      if doubtful.has(from) {
        every next in names { doubtful.has(next) or pending.has(next) }
      }
    }

    if doubtful.add(name) and renamed_to.get(name) is some(names) { pending.extend(names) }
  }

  doubtful
}

// How many cases were certainly in a stage, or a group of them, and how many may have been there.
pub data Count { low: Size, high: Size }

pub fn count_in(stage: Size, cases: [List<Folder>]) -> Count {
  Count {
    low: cases.count(case => case.all(folder => folder.earliest == stage == folder.furthest)),
    high: cases.count(case => case.any(folder => folder.earliest <= stage <= folder.furthest)),
  }
}

// Wherever each case really was, among the places that one of its folders passed through, a stage's
// true count is in its range.
pub proof fn range_holds_the_truth(stage: Size, cases: [List<Folder>], places: [Size]) {
  require places.size == cases.size
  require every at, place in places {
    any folder in cases[at] { folder.earliest <= place <= folder.furthest }
  }

  claim count_in(stage, cases).low
    <= places.count(place => place == stage)
    <= count_in(stage, cases).high
}

// How many cases some stages hold between them. Adding up their ranges won't do, since a case that
// may be in either of two would count twice at the top of the range, and not at all at the bottom.
pub fn count_among(stages: Set<Size>, cases: [List<Folder>]) -> Count {
  // Each case counts once at most, and is only in doubt if it may be both inside and outside.
  claim result.low == cases.count(case => not may_be_outside(case, stages))
  claim result.high == cases.count(case => may_be_inside(case, stages))

  Count {
    low: cases.count(case => case.all(folder => folder.must_be_among(stages))),
    high: cases.count(case => case.any(folder => folder.may_be_among(stages))),
  }
}

spec fn may_be_inside(case: [Folder], stages: Set<Size>) -> Bool {
  any folder in case {
    any stage in folder.earliest..=folder.furthest { stages.has(stage) }
  }
}

spec fn may_be_outside(case: [Folder], stages: Set<Size>) -> Bool {
  any folder in case {
    any stage in folder.earliest..=folder.furthest { not stages.has(stage) }
  }
}

fn Folder.must_be_among(self, stages: Set<Size>) -> Bool {
  claim result == every stage in @earliest..=@furthest { stages.has(stage) }

  for stage in @earliest..=@furthest {
    if not stages.has(stage) { return false }
  }

  true
}

fn Folder.may_be_among(self, stages: Set<Size>) -> Bool {
  claim result == any stage in @earliest..=@furthest { stages.has(stage) }

  for stage in @earliest..=@furthest {
    if stages.has(stage) { return true }
  }

  false
}

// Wherever each case really was, the number in a group of stages is in the group's range.
pub proof fn group_range_holds_the_truth(stages: Set<Size>, cases: [List<Folder>], places: [Size]) {
  require places.size == cases.size
  require every at, place in places {
    any folder in cases[at] { folder.earliest <= place <= folder.furthest }
  }

  claim count_among(stages, cases).low
    <= places.count(place => stages.has(place))
    <= count_among(stages, cases).high

  prove every at, place in places {
    if stages.has(place) {
      may_be_inside(cases[at], stages)
    } else {
      may_be_outside(cases[at], stages)
    }
  }
}
