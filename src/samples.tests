// Short ways to write the values that the tests of several modules start from.
import ./census { Sighting }
import ./identity { Identity, Inode }
import ./plan { Stage }
import ./roll { LastingIdentity, LastingInode }
import ./workflow

pub fn stages_of(moves: Str) -> List<Stage> { plan.make(workflow.parse(moves)) }

pub fn seen(name: Str, inode: Int, born: Int? = 9) -> Sighting {
  Sighting { name, identity: Identity { inode: Inode { device: 1, number: inode }, born } }
}

pub fn on_roll(inode: Int) -> LastingIdentity {
  LastingIdentity { inode: LastingInode { disk: 1, number: inode }, born: 9 }
}
