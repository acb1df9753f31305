import ./roll { Row }
import ./samples { on_roll }

// A name, and a folder's inode if it has an identity.
fn cases_of(folders: [(Str, Int?)]) -> List<Case> {
  roll.cases(folders.map(((name, inode)) => Row {
    name,
    stage: "received",
    folder: inode.map(on_roll),
  }))
}

test "a shared folder counts for more than a shared name" {
  expect make(cases_of([("a", 1), ("b", 2)]), cases_of([("a", 3), ("b", 1)]))
    == Pairing { pairs: [(0, 1)], gone: [1], arrived: [0] }
}

test "a copied case stays with the folder that kept its name" {
  expect make(cases_of([("b", 1), ("b", 2)]), cases_of([("a", 1), ("b", 2)]))
    == Pairing { pairs: [(0, 1)], gone: [], arrived: [0] }
}

test "two cases without identities don't share a folder" {
  expect make(cases_of([("a", none)]), cases_of([("b", none)]))
    == Pairing { pairs: [], gone: [0], arrived: [0] }
}

type Name = ada | bo | cy | di
type InodeNumber = Int where 0 <= it <= 5

// Pairs cases slowly, in README.md's three rounds: by folder and name, by folder, and by name.
fn slow_pairs(before: [Case], now: [Case]) -> List<Pair> {
  var pairs = List<Pair>()
  for (needs_folder, needs_name) in [(true, true), (true, false), (false, true)] {
    for was, one in before {
      for became, other in now {
        shares_folder = one.rows.any(row => {
          row.folder is not none and other.rows.any(each => each.folder == row.folder)
        })

        if needs_folder and not shares_folder { continue }
        if needs_name and one.name != other.name { continue }
        if pairs.all(pair => pair.0 != was and pair.1 != became) { pairs.push((was, became)) }
      }
    }
  }

  pairs
}

test "cases are paired as the slow rounds pair them, and the rest are gone or arrived" (
  old_folders: List<(Name, InodeNumber?)>,
  new_folders: List<(Name, Bool)>,
) {
  before = cases_of(old_folders.map(((name, inode)) => (name.name, inode.map(each => Int(each)))))
  now = cases_of(List.filled_by(new_folders.size, inode => {
    (name, has_birth) = new_folders[inode]
    (name.name, if has_birth { some(Int(inode)) } else { none })
  }))

  pairing = make(before, now)
  expect pairing.pairs == slow_pairs(before, now)
  expect (pairing.pairs.map(pair => pair.0) + pairing.gone).sorted()
    == List.filled_by(before.size, at => at)
  expect (pairing.pairs.map(pair => pair.1) + pairing.arrived).sorted()
    == List.filled_by(now.size, at => at)
}
