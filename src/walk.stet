// Visits the folders of a desk, at any depth, while cases move between its stages.
//
// `file_trees.walk` won't do. It goes in byte order, so a case can move forward and get behind it,
// and it gives up on a folder that changes while it's far below.
import file_details
import io
import unix { FileInfo, Metadata }
import ./desk { Stamp }
import ./identity { Inode }
import ./plan { Stage }

// `parent_path` is from the top of the desk, and is empty or ends with a slash.
pub data Entry { parent: read io.Folder, parent_path: Str, name: Str, metadata: Metadata }

type Walk {
  started: Moment,
  is_complete: Bool = true,

  // A stage or a case is still if no folder of it has been seen to change or go since the walk
  // started. These are about the ones that it's in now.
  is_stage_still: Bool = true,
  is_case_still: Bool = true,

  // These were still when they were walked, so the second round may skip them.
  still_stages: List<Stamp> = [],
  still_cases: Set<Inode> = Set(),
}

data Subfolder { name: Text, inode: Inode }

// `visit` may be given a folder more than once, and says whether to look inside it. The walk goes
// on past a folder that it can't open or read, and then returns false.
//
// As in a sweep, a case that moves forward can't get behind a round of the stages, and one move
// back can only dodge one round. So can one move inside a case, since a case that changed is walked
// again. Once a case is open, its own moves make no difference.
pub fn through(top: io.Folder, stages: [Stage], visit: fn(Entry) -> Bool) -> Bool {
  var walk = Walk { started: Clock.now() }
  walk.go_round(top, stages, visit)

  // The rest of the desk comes after the stages, so that a case that leaves them is still ahead.
  stage_names = Set.of(stages.map(stage => stage.name))
  for other in walk.list(top, "", visit) {
    if stage_names.has(other.name) { continue }
    if walk.open(top, other.name) is some(folder) { walk.descend(folder, "{other.name}/", visit) }
  }

  walk.go_round(top, stages, visit)
  walk.is_complete
}

fn Walk.go_round(edit self, top: io.Folder, stages: [Stage], visit: fn(Entry) -> Bool) {
  for stage in stages {
    if @open(top, stage.name) is some(folder) { @walk_stage(folder, stage, visit) }
  }
}

fn Walk.walk_stage(edit self, folder: io.Folder, stage: Stage, visit: fn(Entry) -> Bool) {
  stamp = @read_stamp(folder)

  // As in a revisit, a stamp isn't trusted where a move back is to be expected.
  if not stage.can_hide and @still_stages.any(still => still == stamp) { return }

  @is_stage_still = true
  for case in @list(folder, "{stage.name}/", visit) {
    if @still_cases.has(case.inode) { continue }
    @walk_case(folder, case.name, "{stage.name}/{case.name}/", visit)
  }

  if @is_stage_still and stamp is some(still) and not @is_recent(still) {
    @still_stages.push(still)
  }
}

fn Walk.walk_case(edit self, stage: io.Folder, name: Str, path: Str, visit: fn(Entry) -> Bool) {
  case = @open(stage, name) else return
  @is_case_still = true
  @descend(case, path, visit)

  // Another case may have taken the name since it was listed, so this asks which one was opened.
  opened = @read_stamp(case) else return
  if @is_recent(opened) { @note_change() }
  if @is_case_still { @still_cases.add(opened.inode) }
}

// Keeping every level open could use up the process's descriptors, and opening each folder by its
// whole path would be slow.
const levels_per_handle = 64

fn Walk.descend(edit self, base: io.Folder, base_path: Str, visit: fn(Entry) -> Bool) {
  var pending = @list(base, base_path, visit).map(subfolder => subfolder.name)
  while pending.pop() is some(below) {
    folder = @open(base, below) else continue
    path = "{base_path}{below}/"
    if below.count("/") < levels_per_handle {
      for subfolder in @list(folder, path, visit) { pending.push("{below}/{subfolder.name}") }
    } else {
      @descend(folder, path, visit)
    }

    // Something may have left it while it was being listed.
    if @read_stamp(folder) is some(stamp) and @is_recent(stamp) { @note_change() }
  }
}

// Visits each subfolder, and returns those to look inside.
fn Walk.list(
  edit self,
  parent: io.Folder,
  parent_path: Str,
  visit: fn(Entry) -> Bool,
) -> List<Subfolder> {
  names = @attempt(() => possible_folders(parent)) else return []

  var wanted = List<Subfolder>()
  for name in names {
    some(some(metadata)) = @attempt(() => file_details.metadata_in(parent, name)) else continue
    if metadata.kind is not :folder { continue }
    if @is_recent(desk.stamp_of(metadata)) { @note_change() }
    if visit(Entry { parent, parent_path, name, metadata }) {
      wanted.push(Subfolder { name, inode: Inode.of(metadata) })
    }
  }

  wanted
}

fn Walk.open(edit self, parent: io.Folder, path: Str) -> io.Folder? {
  @attempt(() => parent.subfolder(path))
}

fn Walk.read_stamp(edit self, folder: io.Folder) -> Stamp? {
  @attempt(() => desk.stamp_of(file_details.metadata_of(folder)))
}

// Every look at the disk goes through this, so that no failure is lost. A folder that has gone is a
// change, and any other failure leaves the walk incomplete.
fn Walk.attempt<T: Owned>(edit self, look: fn() -> T fails io.Error) -> T? {
  some(look()) catch e {
    if desk.means_gone(e) { @note_change() } else { @is_complete = false }
    none
  }
}

// Whether the folder may have changed since the walk started.
fn Walk.is_recent(self, stamp: Stamp) -> Bool {
  stamp.changed.moment() + stamp.blind_time() >= @started
}

fn Walk.note_change(edit self) {
  @is_stage_still = false
  @is_case_still = false
}

// `read_folder` would open the folder again, which slows the whole walk. So would the disk's order.
fn possible_folders(parent: io.Folder) -> List<Text> {
  var names = List<Text>(), is_first = true
  loop {
    batch = match FileInfo.read_names(parent.handle, replace(edit is_first, false)) {
      :ok(entries) => entries
      :failed(reason) => fail parent.error("", reason)
    }

    if batch.is_empty() { return names.sorted() }
    for entry in batch {
      if entry.kind is :folder | :unknown { names.push(entry.text()) }
    }
  }
}
