// Visits the folders of a desk, at any depth, while cases move between its stages.
//
// `file_trees.walk` won't do. It goes in byte order, so a case can move forward and get behind it,
// and it gives up on a folder that changes while it's far below.
import file_details
import io
import unix { FileInfo, Metadata }
import ./plan { Stage }

// `parent_path` is from the top of the desk, and is empty or ends with a slash.
pub data Entry { parent: read io.Folder, parent_path: Str, name: Str, metadata: Metadata }

// The cases that have been walked, by device and inode.
type Walk { walked: Set<(Int, Int)> = Set() }

data Subfolder { name: Text, device: Int, inode: Int }

// `visit` may be given a folder more than once, and says whether to look inside it.
//
// As in a sweep, a case that moves forward can't get behind a round of the stages, and one move
// back can only dodge one round. Once a case is open, its moves make no difference.
pub fn through(top: io.Folder, stages: [Stage], visit: fn(Entry) -> Bool) {
  var walk = Walk {}
  walk.go_round(top, stages, visit)

  // The rest of the desk comes after the stages, so that a case that leaves them is still ahead.
  stage_names = Set.of(stages.map(stage => stage.name))
  for other in list(top, "", visit) {
    if stage_names.has(other.name) { continue }
    if open(top, other.name) is some(folder) { descend(folder, "{other.name}/", visit) }
  }

  walk.go_round(top, stages, visit)
}

fn Walk.go_round(edit self, top: io.Folder, stages: [Stage], visit: fn(Entry) -> Bool) {
  for stage in stages {
    folder = open(top, stage.name) else continue
    for listed in list(folder, "{stage.name}/", visit) {
      if @walked.has((listed.device, listed.inode)) { continue }

      // Another case may have taken the name since it was listed.
      case = open(folder, listed.name) else continue
      opened = file_details.metadata_of(case) catch _ { continue }
      descend(case, "{stage.name}/{listed.name}/", visit)
      @walked.add((opened.device, opened.inode))
    }
  }
}

// Keeping every level open could use up the process's descriptors, and opening each folder by its
// whole path would be slow.
const levels_per_handle = 64

fn descend(base: io.Folder, base_path: Str, visit: fn(Entry) -> Bool) {
  var pending = list(base, base_path, visit).map(subfolder => subfolder.name)
  while pending.pop() is some(below) {
    folder = open(base, below) else continue
    path = "{base_path}{below}/"
    if below.count("/") < levels_per_handle {
      for subfolder in list(folder, path, visit) { pending.push("{below}/{subfolder.name}") }
    } else {
      descend(folder, path, visit)
    }
  }
}

// Visits each subfolder, and returns those to look inside.
fn list(parent: io.Folder, parent_path: Str, visit: fn(Entry) -> Bool) -> List<Subfolder> {
  names = possible_folders(parent) catch _ { return [] }

  var wanted = List<Subfolder>()
  for name in names {
    metadata = (file_details.metadata_in(parent, name) catch _ { none }) else continue
    if metadata.kind is :folder and visit(Entry { parent, parent_path, name, metadata }) {
      wanted.push(Subfolder { name, device: metadata.device, inode: metadata.inode })
    }
  }

  wanted
}

// `read_folder` would open the folder again, which slows the whole walk. So would the disk's order.
fn possible_folders(parent: io.Folder) -> List<Text> {
  var names = List<Text>(), is_first = true
  loop {
    batch = match FileInfo.read_names(parent.handle, replace(edit is_first, false)) {
      :ok(entries) => entries
      :failed(reason) => fail parent.error("", reason)
    }

    if batch.is_empty() { return names.sorted() }
    for entry in batch {
      if entry.kind is :folder | :unknown { names.push(entry.text()) }
    }
  }
}

fn open(parent: io.Folder, path: Str) -> io.Folder? {
  parent.subfolder(path) catch _ { none }
}
