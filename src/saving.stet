// Saves a roll, which is the only change that this program makes to any file. The path has to lead
// outside the desk, and any file that's already there has to be empty or a roll.
import file_details
import io
import sockets
import system { OpenFile }
import unix { FileInfo }
import ./plan { Stage }
import ./roll { Row }
import ./roll_csv
import ./walk

pub table Obstacle | message: LogLine {
  inside_desk      | "is inside the desk"
  not_a_roll       | "isn't a roll"
}

pub data Refused { path: Text, obstacle: Obstacle }

pub Refused is Shown {
  fn text(self) -> LogLine {
    "the roll can't be saved to {@path}, which {@obstacle.message}"
  }
}

pub fn save(path: Path, rows: [Row], top: Path, stages: [Stage]) {
  contents = roll_csv.encode(rows)

  // A save follows a link, even to a file that doesn't exist yet.
  target = file_details.resolve_link(path)
  if is_inside_desk(target, top, stages) {
    fail Refused { path: path.display(), obstacle: :inside_desk }
  }

  if not may_replace(target) { fail Refused { path: path.display(), obstacle: :not_a_roll } }

  // A signal would leave the temporary file behind. And `io.save` would write to a device in place,
  // which `save_with` refuses.
  sockets.ignore_signals([:int, :term, :hup], () => io.save_with(target, add => add(contents)))
}

// Whether a file at `path` would be inside the desk. Its last name mustn't be a link.
fn is_inside_desk(path: Path, top: Path, stages: [Stage]) -> Bool {
  io.is_within(path, top) or is_inside_by_another_mount(path, io.Folder.open_to_read(top), stages)
}

// A folder that's mounted in a second place has a path there that says nothing of the desk.
fn is_inside_by_another_mount(path: Path, top: io.Folder, stages: [Stage]) -> Bool {
  parent = match FileInfo.open_parent(path, :read) {
    :ok(handle) => handle
    :failed(reason) => fail io.error(path, reason)
  }

  (sought, own) = (file_details.metadata_of(parent), file_details.metadata_of(top))
  if sought.device != own.device or mount_of(parent) == mount_of(top.handle) { return false }

  var is_found = sought.is_same_file(own)

  // A desk may have locked cases, and those mustn't stop every save to another mount.
  _ = walk.through(top, stages, entry => {
    if entry.metadata.is_same_file(sought) { is_found = true }
    not is_found
  })

  is_found
}

fn mount_of(folder: OpenFile) -> Int? {
  if FileInfo.id_of(folder) is :ok(id) { id.mount } else { none }
}

// Whether a save would destroy nothing but an empty file or a roll, which may be damaged.
fn may_replace(path: Path) -> Bool {
  file = file_details.open_regular_file(path) catch e {
    // `save_with` refuses a folder, a pipe and every device but /dev/null.
    if e.reason is :missing | :is_folder | :not_file { return true }
    fail e
  }

  // The file may be huge, and any number of blank lines may come before a header.
  var start = List<u8>(), at: Size = 0, text_size = 0
  while text_size <= roll_csv.longest_header.size and file.next_at(edit at) is some(chunk) {
    start.extend(chunk)
    text_size += chunk.count(byte => byte is not '\r' | '\n')
  }

  start.is_empty() or roll_csv.begins_with_header(start)
}
