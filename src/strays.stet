// Looks throughout the desk for cases that are gone.
import file_details
import io
import system
import unix { Metadata }
import ./desk
import ./identity { Identity, Inode }
import ./plan { Stage }
import ./roll { Case, LastingIdentity, LastingInode }
import ./walk { Entry }

// Where a gone case's folder is, from the top of the desk.
pub data Stray { path: Text, is_inside_a_case: Bool }

// It's `incomplete` if a folder that might be or hold the case couldn't be opened or read.
pub type Outcome = found(Stray) | nowhere | incomplete

// What a gone case's folder is known by.
type Clue = folder(LastingIdentity) | name(Text)

type Search {
  top: Metadata,
  sought: Set<Clue>,
  sought_inode_numbers: Set<Int>,
  paths: Map<Clue, List<u8>> = Map(),       // the first of each in byte order
  unidentified: Set<LastingInode> = Set(),  // the folders whose identities couldn't be read
}

// A case that's found has its first path in byte order.
pub fn find(top: Path, stages: [Stage], gone: [Case]) -> List<Outcome> {
  if gone.is_empty() { return [] }

  // A search only fails if the desk itself can't be opened, and then any case may be there.
  search_desk(top, stages, gone) catch _ { gone.map(_ => :incomplete) }
}

fn search_desk(top: Path, stages: [Stage], gone: [Case]) -> List<Outcome> {
  top_folder = io.Folder.open_to_read(top)
  var search = Search(file_details.metadata_of(top_folder), gone)
  is_complete = walk.through(top_folder, stages, entry => {
    search.examine(entry)
    may_have_subfolders(entry.metadata, search.top)
  })

  stage_names = Set.of(stages.map(stage => stage.name))
  gone.map(case => search.outcome(clues_to(case), stage_names, is_complete))
}

fn clues_to(case: Case) -> List<Clue> {
  folders = case.rows.filter_map(row => Clue.folder(try row.folder))
  if folders.is_empty() { [:name(case.name)] } else { folders }
}

fn Search.new(top: Metadata, gone: [Case]) -> Search {
  sought = Set.of(gone.flat_map(clues_to))
  var sought_inode_numbers = Set<Int>()
  for clue in sought {
    if clue is :folder(folder) { sought_inode_numbers.add(folder.inode.number) }
  }

  Search { top, sought, sought_inode_numbers }
}

fn Search.examine(edit self, entry: Entry) {
  @note_path(:name(entry.name), entry)

  // It takes several system calls to read a birth time.
  if not @sought_inode_numbers.has(entry.metadata.inode) { return }
  if @identify(entry) is some(folder) { @note_path(:folder(folder), entry) }
}

// Returns none if the folder has gone or has no birth time, or if it couldn't be read, which leaves
// its inode in doubt.
fn Search.identify(edit self, entry: Entry) -> LastingIdentity? {
  identity = Identity.of(entry.parent.subfolder(entry.name)) catch e {
    inode = roll.lasting_inode(Inode.of(entry.metadata), @top.device)
    if not desk.means_gone(e) { @unidentified.add(inode) }
    return none
  }

  roll.lasting_identity(identity, @top.device)
}

fn Search.note_path(edit self, clue: Clue, entry: Entry) {
  if not @sought.has(clue) { return }
  path = system.raw_name_bytes("{entry.parent_path}{entry.name}")
  edit first = @paths.get_or_insert(clue, path)
  if path < first { first = path }
}

fn Search.outcome(self, clues: [Clue], stage_names: Set<Text>, is_walk_complete: Bool) -> Outcome {
  if clues.filter_map(clue => @paths.get(clue)).min() is some(first) {
    path = system.decode_file_name(first)
    return :found(Stray { path, is_inside_a_case: is_inside_a_case(path, stage_names) })
  }

  may_be_unidentified =
    clues.any(clue => clue is :folder(folder) and @unidentified.has(folder.inode))
  if is_walk_complete and not may_be_unidentified { :nowhere } else { :incomplete }
}

fn is_inside_a_case(path: Str, stage_names: Set<Text>) -> Bool {
  [stage, folder, _, ..] = path.split('/').list() else return false
  stage_names.has(stage) and desk.may_name_a_case(folder)
}

// Listing every case's papers would take most of the search's time. On many disks a folder has two
// links, and one more for each subfolder. Others always report one or two, which shows at the top
// of the desk, since that has the stages in it.
fn may_have_subfolders(folder: Metadata, top: Metadata) -> Bool {
  counts_subfolders = folder.device == top.device and top.links > 2
  not counts_subfolders or folder.links != 2
}
