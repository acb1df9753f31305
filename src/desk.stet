// The one way that a survey looks at the desk, and its provider for a real folder.
import file_details
import io
import system { FileTime }
import unix { FileInfo, Metadata }
import ./census { Sighting }
import ./identity { Identity, Inode }

pub port Desk {
  // Returns a stage's case folders, by name. A listing takes time, and a folder that arrives,
  // leaves or is renamed meanwhile may or may not be in it. Every other folder of the stage is.
  list(stage: Str) -> List<Sighting> fails io.Error

  // Returns the identity of the folder that has this name in the stage now.
  find(stage: Str, name: Str) -> Identity? fails io.Error

  stamp(stage: Str) readonly -> Stamp fails io.Error
}

// The kernel sets a folder's change time whenever a name in it is added or removed, and no program
// can put that time back. The inode shows that the stage itself has been replaced.
pub data Stamp { inode: Inode, changed: FileTime }

pub fn stamp_of(folder: Metadata) -> Stamp {
  Stamp { inode: Inode.of(folder), changed: folder.changed }
}

// How long further changes may go on getting this same stamp. The kernel's coarsest clock ticks
// every 10 ms, and a disk that keeps whole seconds may round to two of them, as FAT does.
pub fn Stamp.blind_time(self) -> Duration {
  claim result > 10ms
  claim if @changed.subsecond_nanos == 0 { result > 2s + 10ms }

  if @changed.subsecond_nanos == 0 { 2s + 20ms } else { 20ms }
}

// Folders such as .Trash aren't cases, even in a stage.
pub fn may_name_a_case(name: Str) -> Bool { not name.starts_with(".") }

// A folder that has a subfolder for each stage.
pub type OnDisk { top: io.Folder, births: Map<Inode, Birth> = Map() }

// The birth time that an inode goes by. It's fixed once it couldn't be read, since a later reading
// can't tell whether the folder that was seen then was the old one or a new one.
data Birth { time: Int?, is_fixed: Bool = false }

pub fn open(path: Path) -> OnDisk { OnDisk { top: io.Folder.open_to_read(path) } }

pub OnDisk is Desk {
  fn list(edit self, stage: Str) -> List<Sighting> {
    folder = @top.subfolder(stage)
    entries = match FileInfo.read_folder(folder.handle) {
      :ok(all) => all
      :failed(reason) => fail @top.error(stage, reason)
    }

    var sightings = List<Sighting>()
    for entry in entries {
      name = entry.text()
      if not may_name_a_case(name) { continue }
      if @identify(folder, name) is some(identity) { sightings.push(Sighting { name, identity }) }
    }

    sightings.sort_by(sighting => sighting.name[..])
    sightings
  }

  fn find(edit self, stage: Str, name: Str) -> Identity? { @identify(@top.subfolder(stage), name) }

  fn stamp(self, stage: Str) -> Stamp { stamp_of(file_details.metadata_of(@top.subfolder(stage))) }
}

// A folder keeps its identity when the user gains or loses the right to read its birth time.
fn OnDisk.identify(edit self, stage: io.Folder, name: Str) -> Identity? {
  found = try read_identity(stage, name)
  edit birth = @births.get_or_insert(found.inode, Birth { time: found.born })
  if found.born is none { birth.is_fixed = true }
  if not birth.is_fixed { birth.time = found.born }
  Identity { ..found, born: birth.time }
}

// Returns none if the name has gone, or isn't a folder's.
fn read_identity(stage: io.Folder, name: Str) -> Identity? {
  folder = stage.subfolder(name) catch e {
    if means_gone(e) { return none }
    if e.reason is :denied { return identify_unopened(stage, name) }
    fail e
  }

  Identity.of(folder)
}

// Whether the failure only says that no folder has that name any more.
pub fn means_gone(failure: io.Error) -> Bool { failure.reason is :missing | :not_folder | :link }

// Whoever counts the applicants needn't be allowed to read their papers.
fn identify_unopened(stage: io.Folder, name: Str) -> Identity? {
  stat = try stage.stat(name)
  if stat.kind is not :folder { return none }
  Identity { inode: Inode { device: stat.device, number: stat.inode }, born: none }
}
