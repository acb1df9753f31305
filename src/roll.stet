// A roll says where a survey found each case.
import system
import ./census { Census, Folder }
import ./identity { Identity, Inode }
import ./plan { Stage }

// A folder, and one of the stages that it counts toward.
pub data Row { name: Text, stage: Text, folder: LastingIdentity? }

// What a folder is known by from one survey to the next. It needs a birth time, since an inode
// alone may be another folder's by then.
pub data LastingIdentity { inode: LastingInode, born: Int }

// A disk may get another device number each time it's mounted, so `disk` is 0 for the desk's own.
pub data LastingInode { disk: Int, number: Int }

pub fn lasting_identity(identity: Identity, desk_device: Int) -> LastingIdentity? {
  LastingIdentity { inode: lasting_inode(identity.inode, desk_device), born: try identity.born }
}

pub fn lasting_inode(inode: Inode, desk_device: Int) -> LastingInode {
  disk = if inode.device == desk_device { 0 } else { inode.device }
  LastingInode { disk, number: inode.number }
}

// Returns the rows by name, and then in the plan's order.
pub fn of_census(stages: [Stage], census: Census, desk_device: Int) -> List<Row> {
  // Each folder is on the roll in each stage that it counts toward, and nothing else is.
  claim every identity, seen in census.folders {
    every at in seen.earliest..=seen.furthest {
      at < stages.size and result.has(Row {
        name: seen.name,
        stage: stages[at].name,
        folder: lasting_identity(identity, desk_device),
      })
    }
  }

  claim every row in result {
    any identity, seen in census.folders {
      row.name == seen.name
        and row.folder == lasting_identity(identity, desk_device)
        and any at in seen.earliest..=seen.furthest { stages.get(at)?.name == row.stage }
    }
  }

  placements(census).map(placed => Row {
    name: placed.name,
    stage: stages[placed.at].name,
    folder: lasting_identity(placed.identity, desk_device),
  })
}

// `at` is a stage's position in the plan.
data Placement { name: Text, identity: Identity, at: Size }

fn placements(census: Census) -> List<Placement> {
  claim every identity, seen in census.folders { has_every_stage(result, identity, seen) }
  claim every placed in result {
    census.spans(placed.at, placed.identity)
      and census.folders.get(placed.identity)?.name == placed.name
  }

  var all = List<Placement>()
  for identity, seen in census.folders {
    for at in seen.earliest..seen.furthest + 1 {
      all.push(Placement { name: seen.name, identity, at })
    }
  }

  all.sort_by(placed => (system.raw_name_bytes(placed.name), placed.at))
  all
}

spec fn has_every_stage(all: [Placement], identity: Identity, seen: Folder) -> Bool {
  every at in seen.earliest..=seen.furthest { all.has(Placement { name: seen.name, identity, at }) }
}

pub data Case { name: Text, rows: List<Row> }

pub spec fn Case.has_folder(self, folder: LastingIdentity) -> Bool {
  any row in @rows { row.folder == folder }
}

// `names` has each row's name once, and no others.
pub spec fn is_roll_call(rows: [Row], names: [Text]) -> Bool {
  names.all_distinct(name => name)
    and (every row in rows { names.has(row.name) })
    and every name in names {
      any row in rows { row.name == name }
    }
}

// Returns a case for each name, in byte order.
pub fn cases(rows: [Row]) -> List<Case> {
  claim every names: List<Text> {
    if is_roll_call(rows, names) { result.size == names.size }
  }

  groups = rows.group_by(row => row.name)
  prove every names: List<Text> {
    if is_roll_call(rows, names) { groups.size == names.size }
  } by {
    pigeonhole(names, name => name, groups.keys())
    pigeonhole(groups.keys(), name => name, names)
  }

  var named = groups.map((name, group) => Case { name, rows: group })
  named.sort_by(case => system.raw_name_bytes(case.name))
  named
}
