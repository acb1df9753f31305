// Looks throughout the desk for cases that are gone.
import file_details
import io
import system
import unix { Metadata }
import ./desk
import ./identity { Inode }
import ./plan { Stage }
import ./roll { Case, LastingIdentity, LastingInode }
import ./walk

// Where a gone case's folder is, from the top of the desk.
pub data Stray { path: Text, is_inside_a_case: Bool }

// It's `incomplete` if a folder that might be or hold the case couldn't be opened or read.
pub type Outcome = found(Stray) | nowhere | incomplete

// What a gone case's folder is known by.
type Clue = folder(LastingIdentity) | name(Text)

data Findings {
  paths: Map<Clue, List<u8>> = Map(),       // the first of each in byte order
  unidentified: Set<LastingInode> = Set(),  // the folders whose identities couldn't be read
  is_complete: Bool = false,
}

// A case that's found has its first path in byte order.
pub fn find(top: Path, stages: [Stage], gone: [Case]) -> List<Outcome> {
  if gone.is_empty() { return [] }

  findings = search(top, stages, Set.of(gone.flat_map(clues_to))) catch _ { Findings {} }
  stage_names = Set.of(stages.map(stage => stage.name))
  gone.map(case => findings.outcome(clues_to(case), stage_names))
}

fn Findings.outcome(self, clues: [Clue], stage_names: Set<Text>) -> Outcome {
  if clues.filter_map(clue => @paths.get(clue)).min() is some(first) {
    path = system.decode_file_name(first)
    return :found(Stray { path, is_inside_a_case: is_inside_a_case(path, stage_names) })
  }

  may_be_unidentified =
    clues.any(clue => clue is :folder(folder) and @unidentified.has(folder.inode))
  if @is_complete and not may_be_unidentified { :nowhere } else { :incomplete }
}

fn clues_to(case: Case) -> List<Clue> {
  folders = case.rows.filter_map(row => Clue.folder(try row.folder))
  if folders.is_empty() { [:name(case.name)] } else { folders }
}

fn is_inside_a_case(path: Str, stage_names: Set<Text>) -> Bool {
  [stage, folder, _, ..] = path.split('/').list() else return false
  stage_names.has(stage) and not folder.starts_with(".")
}

// It only fails if the desk itself can't be opened.
fn search(top: Path, stages: [Stage], sought: Set<Clue>) -> Findings {
  var inodes = Set<Int>(), paths = Map<Clue, List<u8>>(), unidentified = Set<LastingInode>()
  for clue in sought {
    if clue is :folder(identity) { inodes.add(identity.inode.number) }
  }

  top_folder = io.Folder.open_to_read(top)
  top_metadata = file_details.metadata_of(top_folder)
  is_complete = walk.through(top_folder, stages, entry => {
    // It takes several system calls to read a birth time.
    var clues: List<Clue> = [:name(entry.name)]
    if inodes.has(entry.metadata.inode) {
      folder = identify(entry, top_metadata.device) catch e {
        inode = roll.lasting_inode(Inode.of(entry.metadata), top_metadata.device)
        if not desk.means_gone(e) { unidentified.add(inode) }
        none
      }

      if folder is some(identity) { clues.push(:folder(identity)) }
    }

    for clue in clues {
      if not sought.has(clue) { continue }
      path = system.raw_name_bytes("{entry.parent_path}{entry.name}")
      edit first = paths.get_or_insert(clue, path)
      if path < first { first = path }
    }

    may_have_subfolders(entry.metadata, top_metadata)
  })

  Findings { paths, unidentified, is_complete }
}

fn identify(entry: walk.Entry, desk_device: Int) -> LastingIdentity? {
  folder = entry.parent.subfolder(entry.name)
  metadata = file_details.metadata_of(folder)
  identity = desk.identity_of(folder.handle, metadata) catch reason {
    fail folder.error("", reason)
  }

  roll.lasting_identity(identity, desk_device)
}

// Listing every case's papers would take most of the search's time. On many disks a folder has two
// links, and one more for each subfolder. Others always report one or two, which shows at the top
// of the desk, since that has the stages in it.
fn may_have_subfolders(folder: Metadata, top: Metadata) -> Bool {
  counts_subfolders = folder.device == top.device and top.links > 2
  not counts_subfolders or folder.links != 2
}
