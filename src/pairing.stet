// Pairs the cases of an old roll with those of a new one. A case here is its position in its list.
import ./roll { Case, LastingIdentity }

// An old case and a new one.
pub type Pair = (Size, Size)

pub data Pairing { pairs: List<Pair>, gone: List<Size>, arrived: List<Size> }

// Both lists are in order of name, which decides between cases that only share a folder.
pub fn make(before: [Case], now: [Case]) -> Pairing {
  // Each old case is paired once or gone, and each new one is paired once or arrived.
  claim result.pairs.size + result.gone.size == before.size
  claim result.pairs.size + result.arrived.size == now.size
  claim every at in 0..before.size {
    result.pairs.count(pair => pair.0 == at) + result.gone.count(each => each == at) == 1
  }

  claim every at in 0..now.size {
    result.pairs.count(pair => pair.1 == at) + result.arrived.count(each => each == at) == 1
  }

  // Strangers are never paired.
  claim every pair in result.pairs {
    share_a_folder(before[pair.0], now[pair.1]) or before[pair.0].name == now[pair.1].name
  }

  // A case that keeps its folder to itself is never gone or arrived, whatever its name and stages.
  claim every was in 0..before.size {
    every became in 0..now.size {
      if only_share_with_each_other(before, now, was, became) {
        result.pairs.has((was, became))
          and not result.gone.has(was)
          and not result.arrived.has(became)
      }
    }
  }

  by_folder = sharing_a_folder(before, now)
  by_both = by_folder.filter(((was, became)) => before[was].name == now[became].name)
  spec start = by_both.size
  spec sharing = by_folder
  candidates = by_both + by_folder + sharing_a_name(before, now)
  pairing = choose(candidates, before.size, now.size)

  // Only a pair that shares a folder can get in the way of another that does.
  prove every at in 0..start + sharing.size { sharing.has(candidates[at]) }
  prove every at, candidate in sharing {
    any pair in pairing.pairs { sharing.has(pair) and overlap(pair, candidate) }
  } by {
    prove candidates[start + at] == candidate
  }

  pairing
}

spec fn share_a_folder(one: Case, other: Case) -> Bool {
  any row in one.rows { row.folder is some(folder) and other.has_folder(folder) }
}

spec fn only_share_with_each_other(before: [Case], now: [Case], was: Int, became: Int) -> Bool {
  (every at, case in before { share_a_folder(case, now[became]) == (at == was) })
    and every at, case in now { share_a_folder(before[was], case) == (at == became) }
}

// A survey gives each folder one name, so just one new case has it.
fn sharing_a_folder(before: [Case], now: [Case]) -> List<Pair> {
  claim every pair in result {
    pair.0 < before.size and pair.1 < now.size and share_a_folder(before[pair.0], now[pair.1])
  }

  claim every was, one in before {
    every other in now {
      if share_a_folder(one, other) {
        any pair in result { pair.0 == was }
      }
    }
  }

  owners = Map.of_pairs(folders_of(now))
  folders_of(before).filter_map(((folder, was)) => (was, try owners.get(folder))).sorted()
}

fn folders_of(cases: [Case]) -> List<(LastingIdentity, Size)> {
  claim every entry in result { entry.1 < cases.size and cases[entry.1].has_folder(entry.0) }
  claim every at, case in cases {
    every row in case.rows {
      if row.folder is some(folder) { result.has((folder, at)) }
    }
  }

  var folders = List<(LastingIdentity, Size)>()
  for at, case in cases {
    for row in case.rows {
      if row.folder is some(folder) { folders.push((folder, at)) }
    }
  }

  folders
}

fn sharing_a_name(before: [Case], now: [Case]) -> List<Pair> {
  claim every pair in result {
    pair.0 < before.size and pair.1 < now.size and before[pair.0].name == now[pair.1].name
  }

  var named = Map<Text, Size>(), pairs = List<Pair>()
  for at, case in now {
    invariant every name, position in named { position < now.size and now[position].name == name }

    named[case.name] = at
  }

  for at, case in before {
    if named.get(case.name) is some(namesake) { pairs.push((at, namesake)) }
  }

  pairs
}

spec fn overlap(one: Pair, other: Pair) -> Bool { one.0 == other.0 or one.1 == other.1 }

// The candidate was taken, or gave way to an earlier one.
spec fn is_decided(candidates: [Pair], pairs: [Pair], at: Int) -> Bool {
  at < candidates.size and any taken in 0..=at {
    pairs.has(candidates[taken]) and overlap(candidates[taken], candidates[at])
  }
}

// Takes each candidate in turn, unless one of its cases is already paired.
fn choose(candidates: [Pair], old_count: Size, new_count: Size) -> Pairing {
  claim result.pairs.size + result.gone.size == old_count
  claim result.pairs.size + result.arrived.size == new_count
  claim every at in 0..old_count {
    result.pairs.count(pair => pair.0 == at) + result.gone.count(each => each == at) == 1
  }

  claim every at in 0..new_count {
    result.pairs.count(pair => pair.1 == at) + result.arrived.count(each => each == at) == 1
  }

  claim every pair in result.pairs {
    candidates.has(pair) and not result.gone.has(pair.0) and not result.arrived.has(pair.1)
  }

  claim every at in 0..candidates.size { is_decided(candidates, result.pairs, at) }

  var is_gone = List.filled(old_count, true), has_arrived = List.filled(new_count, true)
  var pairs = List<Pair>()
  for turn, (was, became) in candidates {
    invariant every at, flag in is_gone {
      flag or any taken in 0..turn { pairs.has(candidates[taken]) and candidates[taken].0 == at }
    }

    invariant every at, flag in has_arrived {
      flag or any taken in 0..turn { pairs.has(candidates[taken]) and candidates[taken].1 == at }
    }

    invariant every at in 0..turn { is_decided(candidates, pairs, at) }
    invariant pairs.size + is_gone.count(flag => flag) == old_count
    invariant pairs.size + has_arrived.count(flag => flag) == new_count
    invariant every at, flag in is_gone { pairs.count(pair => pair.0 == at) + Int(flag) == 1 }
    invariant every at, flag in has_arrived { pairs.count(pair => pair.1 == at) + Int(flag) == 1 }

    if is_gone[was] and has_arrived[became] {
      is_gone[was] = false
      has_arrived[became] = false
      pairs.push((was, became))
    }
  }

  Pairing { pairs, gone: marked(is_gone), arrived: marked(has_arrived) }
}

fn marked(flags: [Bool]) -> List<Size> {
  claim result.size == flags.count(flag => flag)
  claim every at, flag in flags { result.count(each => each == at) == Int(flag) }

  var positions = List<Size>()
  for at, is_set in flags {
    invariant every position, flag in flags {
      positions.count(each => each == position) == Int(flag and position < at)
    }

    if is_set { positions.push(at) }
  }

  positions
}
