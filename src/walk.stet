// Visits the folders of a desk, at any depth, while cases move between its stages.
//
// `file_trees.walk` won't do. It goes in byte order, so a case can move forward and get behind it,
// and it gives up on a folder that changes while it's far below.
import file_details
import io
import unix { FileInfo, Metadata }
import ./desk
import ./plan { Stage }

// `parent_path` is from the top of the desk, and is empty or ends with a slash.
pub data Entry { parent: read io.Folder, parent_path: Str, name: Str, metadata: Metadata }

type Walk {
  started: Moment,
  doubts: Int = 0,  // how often it has met a folder that has changed or gone since then
  walked: Set<(Int, Int)> = Set(),  // the cases that raised none, by device and inode
}

data Subfolder { name: Text, device: Int, inode: Int }

// `visit` may be given a folder more than once, and says whether to look inside it.
//
// As in a sweep, a case that moves forward can't get behind a round of the stages, and one move
// back can only dodge one round. So can one move inside a case, since a case that changed is walked
// again. Once a case is open, its own moves make no difference.
pub fn through(top: io.Folder, stages: [Stage], visit: fn(Entry) -> Bool) {
  var walk = Walk { started: Clock.now() }
  walk.go_round(top, stages, visit)

  // The rest of the desk comes after the stages, so that a case that leaves them is still ahead.
  stage_names = Set.of(stages.map(stage => stage.name))
  for other in walk.list(top, "", visit) {
    if stage_names.has(other.name) { continue }
    if walk.open(top, other.name) is some(folder) { walk.descend(folder, "{other.name}/", visit) }
  }

  walk.go_round(top, stages, visit)
}

fn Walk.go_round(edit self, top: io.Folder, stages: [Stage], visit: fn(Entry) -> Bool) {
  for stage in stages {
    folder = @open(top, stage.name) else continue
    for case in @list(folder, "{stage.name}/", visit) {
      if @walked.has((case.device, case.inode)) { continue }
      @walk_case(folder, case.name, "{stage.name}/{case.name}/", visit)
    }
  }
}

fn Walk.walk_case(edit self, stage: io.Folder, name: Str, path: Str, visit: fn(Entry) -> Bool) {
  case = @open(stage, name) else return
  earlier_doubts = @doubts
  @descend(case, path, visit)

  // Another case may have taken the name since it was listed, so this asks which one was opened.
  opened = @look_back_at(case) else return
  if @doubts == earlier_doubts { @walked.add((opened.device, opened.inode)) }
}

// Keeping every level open could use up the process's descriptors, and opening each folder by its
// whole path would be slow.
const levels_per_handle = 64

fn Walk.descend(edit self, base: io.Folder, base_path: Str, visit: fn(Entry) -> Bool) {
  var pending = @list(base, base_path, visit).map(subfolder => subfolder.name)
  while pending.pop() is some(below) {
    folder = @open(base, below) else continue
    path = "{base_path}{below}/"
    if below.count("/") < levels_per_handle {
      for subfolder in @list(folder, path, visit) { pending.push("{below}/{subfolder.name}") }
    } else {
      @descend(folder, path, visit)
    }

    _ = @look_back_at(folder)
  }
}

// Visits each subfolder, and returns those to look inside.
fn Walk.list(
  edit self,
  parent: io.Folder,
  parent_path: Str,
  visit: fn(Entry) -> Bool,
) -> List<Subfolder> {
  names = possible_folders(parent) catch _ { return [] }

  var wanted = List<Subfolder>()
  for name in names {
    metadata = (file_details.metadata_in(parent, name) catch _ { none }) else continue
    if metadata.kind is not :folder { continue }
    @note_change_time(metadata)
    if visit(Entry { parent, parent_path, name, metadata }) {
      wanted.push(Subfolder { name, device: metadata.device, inode: metadata.inode })
    }
  }

  wanted
}

fn Walk.open(edit self, parent: io.Folder, path: Str) -> io.Folder? {
  parent.subfolder(path) catch _ {
    @doubts += 1
    none
  }
}

// Something may have left a folder while it was being listed.
fn Walk.look_back_at(edit self, folder: io.Folder) -> Metadata? {
  metadata = file_details.metadata_of(folder) catch _ { return none }
  @note_change_time(metadata)
  metadata
}

fn Walk.note_change_time(edit self, folder: Metadata) {
  if folder.changed.moment() + desk.stamp_of(folder).blind_time() >= @started { @doubts += 1 }
}

// `read_folder` would open the folder again, which slows the whole walk. So would the disk's order.
fn possible_folders(parent: io.Folder) -> List<Text> {
  var names = List<Text>(), is_first = true
  loop {
    batch = match FileInfo.read_names(parent.handle, replace(edit is_first, false)) {
      :ok(entries) => entries
      :failed(reason) => fail parent.error("", reason)
    }

    if batch.is_empty() { return names.sorted() }
    for entry in batch {
      if entry.kind is :folder | :unknown { names.push(entry.text()) }
    }
  }
}
