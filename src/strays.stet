// Looks throughout the desk for cases that are gone.
import file_details
import io
import system
import unix { Metadata }
import ./census { Identity }
import ./desk
import ./plan { Stage }
import ./roll { Case }
import ./walk

// Where a gone case's folder is, from the top of the desk.
pub data Stray { path: Text, is_inside_a_case: Bool }

// What a gone case's folder is known by.
type Clue = folder(Identity) | name(Text)

// Returns each case's first path in byte order, if it has any.
pub fn find(top: Path, stages: [Stage], gone: [Case]) -> List<Stray?> {
  if gone.is_empty() { return [] }

  paths = first_paths(top, stages, Set.of(gone.flat_map(clues_to)))
  stage_names = Set.of(stages.map(stage => stage.name))
  gone.map(case => {
    path = system.decode_file_name(try clues_to(case).filter_map(clue => paths.get(clue)).min())
    Stray { path, is_inside_a_case: is_inside_a_case(path, stage_names) }
  })
}

fn clues_to(case: Case) -> List<Clue> {
  folders = case.rows.filter_map(row => Clue.folder(try row.folder))
  if folders.is_empty() { [:name(case.name)] } else { folders }
}

fn is_inside_a_case(path: Str, stage_names: Set<Text>) -> Bool {
  [stage, folder, _, ..] = path.split('/').list() else return false
  stage_names.has(stage) and not folder.starts_with(".")
}

fn first_paths(top: Path, stages: [Stage], sought: Set<Clue>) -> Map<Clue, List<u8>> {
  var inodes = Set<Int>(), paths = Map<Clue, List<u8>>()
  for clue in sought {
    if clue is :folder(identity) { inodes.add(identity.inode) }
  }

  top_folder = io.Folder.open_to_read(top)
  top_metadata = file_details.metadata_of(top_folder)
  walk.through(top_folder, stages, entry => {
    // It takes several system calls to read a birth time. What can't be read is skipped.
    var clues: List<Clue> = [:name(entry.name)]
    if inodes.has(entry.metadata.inode) {
      folder = identify(entry, top_metadata.device) catch _ { none }
      if folder is some(identity) { clues.push(:folder(identity)) }
    }

    for clue in clues {
      if not sought.has(clue) { continue }
      path = system.raw_name_bytes("{entry.parent_path}{entry.name}")
      edit first = paths.get_or_insert(clue, path)
      if path < first { first = path }
    }

    may_have_subfolders(entry.metadata, top_metadata)
  })

  paths
}

fn identify(entry: walk.Entry, desk_device: Int) -> Identity? {
  folder = entry.parent.subfolder(entry.name)
  identity = desk.identity_of(folder.handle, file_details.metadata_of(folder))
  roll.lasting_identity(identity, desk_device)
}

// Listing every case's papers would take most of the search's time. On many disks a folder has two
// links, and one more for each subfolder. Others always report one or two, which shows at the top
// of the desk, since that has the stages in it.
fn may_have_subfolders(folder: Metadata, top: Metadata) -> Bool {
  counts_subfolders = folder.device == top.device and top.links > 2
  not counts_subfolders or folder.links != 2
}
