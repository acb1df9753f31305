// Finds the cases that were copied instead of moved. Two sightings of a name are only a suspicion,
// since the first folder may have gone before the second was made.
import ./census { Census }
import ./desk { Desk }
import ./identity { Identity }
import ./plan { Stage }

pub data Found { stage: Text, identity: Identity }

pub type Duplicate { pub readonly name: Text, pub readonly folders: List<Found> }
  claim @folders.size >= 2 and are_different(@folders)

spec fn are_different(folders: [Found]) -> Bool {
  every later in 0..folders.size {
    every earlier in 0..later {
      folders[earlier].identity.inode != folders[later].identity.inode
    }
  }
}

// Returns the confirmed duplicates, in order of name.
pub fn find(stages: [Stage], census: Census) -> List<Duplicate> {
  // Every name that two folders had is looked into.
  claim if succeeds {
    every _, folder in census.folders {
      if census.folders_named(folder.name) >= 2 { confirm(stages, folder.name) returned _ }
    }
  }

  // It reports all that it confirms, and nothing else.
  claim if succeeds {
    every confirm(_, _) returned outcome {
      if outcome is some(duplicate) { result.has(duplicate) }
    }
  }

  claim if succeeds {
    every duplicate in result {
      any confirm(_, _) returned outcome { outcome == duplicate }
    }
  }

  census.shared_names().sorted().filter_map(name => confirm(stages, name))
}

// Folders that are found in both of two searches all existed together, between the two.
fn confirm(stages: [Stage], name: Str) -> Duplicate? {
  claim if succeeds and result is some(duplicate) {
    duplicate.name == name and search.calls.size == 2 and every search(_, sought) returned found {
      sought == name and every folder in duplicate.folders { includes(found, folder.identity) }
    }
  }

  // Any two folders that both searches find are enough.
  claim every one: Identity, other: Identity {
    if succeeds and one.inode != other.inode and result is none {
      any search(searched, sought) returned found {
        searched == stages
          and sought == name
          and not (includes(found, one) and includes(found, other))
      }
    }
  }

  first = search(stages, name)
  second = search(stages, name)
  folders = in_both(first, second)
  if folders.size < 2 { return none }
  Duplicate { name, folders }
}

// It looks in every stage, in the plan's order, so that a folder that has moved on is still found.
// Then it looks again, for one that moved back meanwhile.
fn search(stages: [Stage], name: Str) -> List<Found> {
  claim if succeeds {
    every folder in result {
      any Desk.find(stage, sought) returned identity {
        stage == folder.stage and sought == name and identity == folder.identity
      }
    }
  }

  claim if succeeds {
    every stage in stages {
      any Desk.find(place, sought) returned answer {
        place == stage.name
          and sought == name
          and if answer is some(identity) { includes(result, identity) }
      }
    }
  }

  var folders = List<Found>()
  for _ in 0..2 {
    for stage in stages {
      identity = Desk.find(stage.name, name) else continue
      folders.push(Found { stage: stage.name, identity })
    }
  }

  folders
}

spec fn includes(folders: [Found], identity: Identity) -> Bool {
  any folder in folders { folder.identity == identity }
}

// One search may find a folder several times. Folders that exist together never share an inode.
fn in_both(first: [Found], second: [Found]) -> List<Found> {
  claim are_different(result)
  claim every folder in result { includes(first, folder.identity) and second.has(folder) }
  claim every folder in second {
    if includes(first, folder.identity) {
      any kept in result { kept.has_inode_of(folder) }
    }
  }

  var both = List<Found>()
  for folder in second {
    is_confirmed = first.any(earlier => earlier.identity == folder.identity)
    if is_confirmed and not both.any(kept => kept.has_inode_of(folder)) { both.push(folder) }
  }

  both
}

fn Found.has_inode_of(self, other: Found) -> Bool { @identity.inode == other.identity.inode }
