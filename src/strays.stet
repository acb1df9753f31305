// Looks throughout the desk for cases that are gone.
import file_details
import file_trees { WalkEntry }
import io
import system
import ./census { Identity }
import ./desk
import ./plan { Stage }
import ./roll { Case }

// Where a gone case's folder is, from the top of the desk.
pub data Stray { path: Text, is_inside_a_case: Bool }

// What a gone case's folder is known by.
type Clue = folder(Identity) | name(Text)

// Returns each case's first path in byte order, if it has any.
pub fn find(top: Path, stages: [Stage], gone: [Case]) -> List<Stray?> {
  if gone.is_empty() { return [] }

  paths = first_paths(top, Set.of(gone.flat_map(clues_to)))
  stage_names = Set.of(stages.map(stage => stage.name))
  gone.map(case => {
    path = system.decode_file_name(try clues_to(case).filter_map(clue => paths.get(clue)).min())
    Stray { path, is_inside_a_case: is_inside_a_case(path, stage_names) }
  })
}

fn clues_to(case: Case) -> List<Clue> {
  folders = case.rows.filter_map(row => Clue.folder(try row.folder))
  if folders.is_empty() { [:name(case.name)] } else { folders }
}

fn is_inside_a_case(path: Str, stage_names: Set<Text>) -> Bool {
  [stage, folder, _, ..] = path.split('/').list() else return false
  stage_names.has(stage) and not folder.starts_with(".")
}

// The walk's own order won't do, since it reaches `a/x` before `a b/x`.
fn first_paths(top: Path, sought: Set<Clue>) -> Map<Clue, List<u8>> {
  var inodes = Set<Int>(), paths = Map<Clue, List<u8>>()
  for clue in sought {
    if clue is :folder(identity) { inodes.add(identity.inode) }
  }

  file_trees.walk_in(io.Folder.open_to_read(top), entry => {
    if entry.event is not :found(:folder) { return :skip }
    for clue in clues_from(entry, inodes) {
      if not sought.has(clue) { continue }
      edit first = paths.get_or_insert(clue, entry.relative_path)
      if entry.relative_path < first { first = entry.relative_path }
    }

    :enter
  })

  paths
}

// Only a folder with one of these inodes is opened for its birth time, to save time.
fn clues_from(entry: WalkEntry, inodes: Set<Int>) -> List<Clue> {
  name = Clue.name(system.decode_file_name(entry.name))
  identity = identify(entry, inodes) catch _ { none }  // What can't be read is skipped.
  if identity is some(folder) { [name, :folder(folder)] } else { [name] }
}

fn identify(entry: WalkEntry, inodes: Set<Int>) -> Identity? {
  if not inodes.has(try file_trees.metadata_of(entry)?.inode) { return none }
  folder = try file_trees.open_entry(entry)
  desk.identity_of(folder.handle, file_details.metadata_of(folder))
}
