import file_details
import io
import system { FakeDisk }
import tasks
import unix { FileIdentity }
import ./census { Census }

with Fs, Disk, FileInfo, FileControl = FakeDisk.new()

// A desk whose one case, ada, is in the first of the stages a and b.
fn small_desk() -> OnDisk {
  io.make_folders("desk/a/ada")
  io.make_folders("desk/b")
  open("desk")
}

test "a folder keeps its identity when it's moved and renamed, and a new one has another" {
  with Desk = small_desk() {
    identity = Desk.list("a")[0].identity
    io.rename("desk/a/ada", "desk/b/Ada")
    expect Desk.list("b") == [Sighting { name: "Ada", identity }]
    expect Desk.find("b", "Ada") == identity
    expect Desk.find("a", "ada") is none

    io.make_folders("desk/a/ada")
    expect Desk.find("a", "ada") is some(other) and other != identity
  }
}

test "a folder that has a deleted one's inode is told from it by its birth time" {
  with Desk = small_desk() {
    next_is_born(100)
    deleted = Desk.list("a")[0].identity
    expect deleted.born == 100

    next_is_born(200)
    expect Desk.find("a", "ada") == Identity { ..deleted, born: 200 }
  }
}

test "where there are no birth times, a folder is known by its device and inode" {
  with Desk = small_desk() {
    stat = file_details.metadata_of(io.Folder.open_to_read("desk/a/ada"))
    FileInfo.id_of.answer_next(each(:unsupported, :ok(FileIdentity { mount: 1, created: none })))
    inode = Inode { device: stat.device, number: stat.inode }
    expect Desk.find("a", "ada") == Identity { inode, born: none }
  }
}

test "a listing is in order of name, so that two of one stage can be compared" {
  with Desk = small_desk() {
    for name in ["cy", "bo"] { io.make_folders("desk/a/{name}") }
    expect Desk.list("a").map(sighting => sighting.name) == ["ada", "bo", "cy"]
  }
}

test "files, links and hidden folders aren't cases" {
  with Desk = small_desk() {
    io.save("desk/b/notes.txt", "")
    io.make_folders("desk/b/.Trash")
    file_details.make_symlink("../a/ada", "desk/b/ada")
    expect Desk.list("b").is_empty()
    expect Desk.find("b", "ada") is none
  }
}

test "a case that may not be read is still listed, by its device and inode" {
  with Desk = small_desk() {
    identity = Identity { ..Desk.list("a")[0].identity, born: none }
    file_details.chmod("desk/a/ada", 0)
    expect Desk.list("a") == [Sighting { name: "ada", identity }]
  }
}

test "a stage that can't be read isn't taken to be empty" {
  with Desk = small_desk() {
    expect Desk.list("c") fails io.Error { reason: :missing, .. }
    file_details.chmod("desk/a", each(0, 0o400, 0o100))
    expect Desk.list("a") fails io.Error { reason: :denied, .. }
  }
}

test "a stage that's a link isn't followed, so no case is listed under two stages" {
  with Desk = small_desk() {
    file_details.make_symlink("a", "desk/c")
    expect Desk.list("c") fails io.Error { reason: :link, .. }
  }
}

test "a birth time that fails to be read isn't taken to be missing" {
  with Desk = small_desk() {
    FileInfo.id_of.answer_next(:failed(:busy))
    expect Desk.list("a") fails io.Error { reason: :busy, path: "desk/a/ada", .. }
  }
}

test "a stage's stamp says which folder it is, in case it's replaced" {
  with Desk = small_desk() {
    stat = file_details.metadata_of(io.Folder.open_to_read("desk/b"))
    inode = Inode { device: stat.device, number: stat.inode }
    expect Desk.stamp("b") == Stamp { inode, changed: stat.changed }
  }
}

test "a move changes the stamps of both stages, and work inside a case changes neither" {
  with Desk = small_desk() {
    (a, b) = (Desk.stamp("a"), Desk.stamp("b"))
    _ = tasks.sleep(a.blind_time())
    io.save("desk/a/ada/cv.txt", "")
    expect Desk.stamp("a") == a and Desk.stamp("b") == b

    io.rename("desk/a/ada", "desk/b/ada")
    expect Desk.stamp("a") != a and Desk.stamp("b") != b
  }
}

test "putting a stage's modification time back, as rsync does, doesn't hide a move" {
  with Desk = small_desk() {
    (stamp, stat) = (Desk.stamp("b"), file_details.metadata_of(io.Folder.open_to_read("desk/b")))
    _ = tasks.sleep(stamp.blind_time())
    io.rename("desk/a/ada", "desk/b/ada")
    file_details.set_times("desk/b", stat.modified, stat.accessed)
    expect Desk.stamp("b") != stamp
  }
}

test "a failing disk never gives a listing that's short" {
  with Desk = small_desk() {
    calls_before_failure = each(0..=20)
    Fs.failing_calls = [calls_before_failure]
    listing = Desk.list("a") catch _ {
      expect calls_before_failure < 20  // So no call was left out.
      return
    }

    expect listing.size == 1
  }
}

// The fake disk keeps no birth times, so this gives one to the next folder that's opened.
fn next_is_born(time: Int) {
  FileInfo.id_of.answer_next(:ok(FileIdentity { mount: 1, created: time }))
}

test "a case that's locked and renamed between two sweeps counts once" {
  with Desk = small_desk() {
    next_is_born(100)
    var seen = Census.of([Desk.list("a"), Desk.list("b")])
    io.rename("desk/a/ada", "desk/b/ada (sealed)")
    file_details.chmod("desk/b/ada (sealed)", 0)
    seen.record([Desk.list("a"), Desk.list("b")])
    expect seen.cases().keys() == ["ada (sealed)"]
  }
}

type StageName = a | b
type Name = ada | bo

// How a folder is when it's next looked at. If `is_new`, it has replaced one that had its inode.
data Look { stage: StageName, name: Name, is_locked: Bool, is_new: Bool, is_by_name: Bool }

test "whatever is done to a folder, it keeps the identity that it was first seen with" (
  looks: List<Look>,
) {
  with Desk = small_desk() {
    var path: Path = "desk/a/ada", born = 100, first: Identity? = none
    for look in looks {
      (stage, name) = (look.stage.name, look.name.name)
      file_details.chmod(path, 0o700)
      io.rename(replace(edit path, "desk/{stage}/{name}"), "desk/{stage}/{name}")
      if look.is_new {
        born += 1
        first = none
      }

      if look.is_locked { file_details.chmod(path, 0) } else { next_is_born(born) }

      identity = if look.is_by_name { Desk.find(stage, name) } else { Desk.list(stage)[0].identity }
      if first is none { first = identity }
      expect identity is not none and identity == first
    }
  }
}
