// Pairs the cases of an old roll with those of a new one. A case here is its position in its list.
import ./census { Identity }
import ./roll { Case }

// An old case and a new one.
pub type Pair = (Size, Size)

pub data Pairing { pairs: List<Pair>, gone: List<Size>, arrived: List<Size> }

// Both lists are in order of name, which decides between cases that only share a folder.
pub fn make(before: [Case], now: [Case]) -> Pairing {
  by_folder = sharing_a_folder(before, now)
  by_both = by_folder.filter(((was, became)) => before[was].name == now[became].name)
  choose(by_both + by_folder + sharing_a_name(before, now), before.size, now.size)
}

// A survey gives each folder one name, so just one new case has it.
fn sharing_a_folder(before: [Case], now: [Case]) -> List<Pair> {
  owners = Map.of_pairs(folders_of(now))
  folders_of(before).filter_map(((folder, was)) => (was, try owners.get(folder))).sorted()
}

fn folders_of(cases: [Case]) -> List<(Identity, Size)> {
  var folders = List<(Identity, Size)>()
  for at, case in cases {
    for row in case.rows {
      if row.folder is some(folder) { folders.push((folder, at)) }
    }
  }

  folders
}

fn sharing_a_name(before: [Case], now: [Case]) -> List<Pair> {
  var named = Map<Text, Size>(), pairs = List<Pair>()
  for at, case in now { named[case.name] = at }
  for at, case in before {
    if named.get(case.name) is some(namesake) { pairs.push((at, namesake)) }
  }

  pairs
}

// Takes each candidate in turn, unless one of its cases is already paired.
fn choose(candidates: [Pair], old_count: Size, new_count: Size) -> Pairing {
  var is_gone = List.filled(old_count, true), has_arrived = List.filled(new_count, true)
  var pairs = List<Pair>()
  for (was, became) in candidates {
    if is_gone[was] and has_arrived[became] {
      is_gone[was] = false
      has_arrived[became] = false
      pairs.push((was, became))
    }
  }

  Pairing { pairs, gone: marked(is_gone), arrived: marked(has_arrived) }
}

fn marked(flags: [Bool]) -> List<Size> {
  var positions = List<Size>()
  for at, is_set in flags {
    if is_set { positions.push(at) }
  }

  positions
}
