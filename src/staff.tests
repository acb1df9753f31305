// Staff who move folders on the fake disk, just before and just after the program looks at one.
import file_details
import io
import system { At, Fs, OpenFile }
import unix { FileControl, FileIdentity, FileInfo }
import ./roll { LastingIdentity, LastingInode }

// Its paths are from the top of the desk.
pub type Deed = move(from: Text, to: Text) | make(Text) | delete(Text)

pub type Staff {
  script: List<(Int, Deed)>,  // each deed that's still to come, after the turn at which it's due
  pub readonly turns: Int = 0,
}

pub fn Staff.new(script: [(Int, Deed)]) -> Staff { Staff { script } }

pub fn add_folders(paths: [Str]) {
  top = io.Folder.open_or_create("desk")
  for path in paths { top.make_folders(path, durable: false) }
}

// What a roll would know the folder by, while Staff give each folder a birth time.
pub fn identity_at(path: Str) -> LastingIdentity {
  folder = io.Folder.open_to_read("desk").subfolder(path)
  inode = LastingInode { disk: 0, number: file_details.metadata_of(folder).inode }
  LastingIdentity { inode, born: 100 }
}

pub Staff is FileInfo {
  forward open_parent, read_link_in, disk_space, get_attribute, read_attributes, check_access
  forward has_writer_in, real_path_of, take_cause, forget_causes, are_new_files_private

  fn stat(edit self, at: At, follow: Bool) -> FileInfo.stat {
    @between_turns(() => FileInfo.stat(at, follow))
  }

  fn stat_of(edit self, f: OpenFile) -> FileInfo.stat_of {
    @between_turns(() => FileInfo.stat_of(f))
  }

  fn read_folder(edit self, folder: OpenFile) -> FileInfo.read_folder {
    @between_turns(() => FileInfo.read_folder(folder))
  }

  fn read_names(edit self, folder: OpenFile, start: Bool) -> FileInfo.read_names {
    @between_turns(() => FileInfo.read_names(folder, start))
  }

  fn id_of(edit self, f: OpenFile) -> FileInfo.id_of {
    mount = if @between_turns(() => FileInfo.id_of(f)) is :ok(id) { id.mount } else { 1 }
    :ok(FileIdentity { mount, created: 100 })
  }
}

fn Staff.between_turns<T: Owned>(edit self, look: fn() -> T) -> T {
  @take_turn()
  answer = look()
  @take_turn()
  answer
}

fn Staff.take_turn(edit self) {
  while @script.first() is some((turn, _)) and turn <= @turns {
    if not carry_out(@script.remove(0).1) { panic("a script only has what's possible") }
  }

  @turns += 1
}

// It calls the ports directly, since `io`'s changes may wait, and `FileInfo`'s operations can't.
fn carry_out(deed: Deed) -> Bool {
  match deed {
    :move(from, to) => Fs.rename(:path(on_desk(from)), :path(on_desk(to))) is :done
    :make(path) => Fs.mkdir(:path(on_desk(path)), :default) is :done
    :delete(path) => {
      :ok(parent) = FileInfo.open_parent(on_desk(path), :manage) else return false
      FileControl.remove_folder_in(parent, path.cut_last('/').1 else path) is :done
    }
  }
}

fn on_desk(path: Str) -> Path {
  top: Path = "desk"
  top.inside(path) else panic("it's a plain path")
}
