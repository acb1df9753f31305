import system { FakeDisk }
import unix { FileIdentity, FileInfo }
import ./busy_desk { stages_of }
import ./roll { Row }
import ./staff { Deed, Staff, add_folders, identity_at }

with Fs, Disk, FileInfo, FileControl = FakeDisk.new()

fn find_bo(folder: Identity? = none) -> Stray? {
  gone = roll.cases([Row { name: "bo", stage: "received", folder }])
  find("desk", stages_of("received -> screened <-> offered"), gone)[0]
}

test "the first path in byte order is shown, however deep it is" {
  add_folders(["bo", "a/bo", "a b/c/d/bo", "a-b/bo"])
  expect find_bo()?.path == "a b/c/d/bo"
}

test "a stray is only inside a case if that's a case in a stage" {
  (path, is_inside_a_case) = each(
    ("received/cy/bo", true),
    ("received/cy/.old/papers/bo", true),
    ("received/bo", false),
    ("received/.Trash/bo", false),
    ("archive/cy/bo", false),
    ("archive/received/cy/bo", false),
  )

  add_folders([path])
  expect find_bo() == Stray { path, is_inside_a_case }
}

test "files, links and what can't be read are passed over" {
  add_folders(["file", "link", "locked/bo"])
  io.make_folders("outside/bo")
  io.save("desk/file/bo", "")
  file_details.make_symlink("../../outside", "desk/link/bo")
  file_details.chmod("desk/locked", each(0, 0o100))
  expect find_bo() is none

  add_folders(["open/bo"])
  expect find_bo()?.path == "open/bo"
}

test "a locked folder is still found by its name" {
  add_folders(["archive/bo"])
  file_details.chmod("desk/archive/bo", 0)
  expect find_bo()?.path == "archive/bo"
}

test "a case with an identity is known by that alone" {
  add_folders(["a/bo", "z/renamed"])
  stat = file_details.metadata_of(io.Folder.open_to_read("desk/z/renamed"))
  identity = Identity { device: 0, inode: stat.inode, born: 100 }
  FileInfo.id_of.answer_next(:ok(FileIdentity { mount: 1, created: 100 }))
  expect find_bo(identity)?.path == "z/renamed"

  // This is a new folder, which was given bo's inode.
  FileInfo.id_of.answer_next(:ok(FileIdentity { mount: 1, created: 200 }))
  expect find_bo(identity) is none
}

test "a folder is only left unlisted on a disk that's been seen to count subfolders" {
  add_folders(["received"])
  top = Metadata { ..file_details.metadata_of(io.Folder.open_to_read("desk")), links: 3 }
  leaf = Metadata { ..top, links: 2 }
  expect not may_have_subfolders(leaf, top)
  expect may_have_subfolders(Metadata { ..leaf, links: each(1, 3) }, top)
  expect may_have_subfolders(Metadata { ..leaf, device: top.device + 1 }, top)
  expect may_have_subfolders(leaf, Metadata { ..top, links: each(1, 2) })
}

// Returns what's found, and how many turns staff had.
fn find_bo_during(script: [(Int, Deed)], folder: Identity? = none) -> (Stray?, Int) {
  var staff = Staff(script)
  found = with FileInfo = edit staff { find_bo(folder) }
  (found, staff.turns)
}

test "bo is found if cy moves forward or back, at any moment" {
  add_folders(["received/ada/papers", "screened/cy/bo", "offered"])
  stage = each("offered", "received")
  folder = each(none, some(identity_at("screened/cy/bo")))
  turn = each(0..find_bo_during([], folder).1)
  (found, _) = find_bo_during([(turn, :move("screened/cy", "{stage}/cy"))], folder)
  expect found?.path == "screened/cy/bo" or found?.path == "{stage}/cy/bo"
}

test "bo is found past another case's deep folders, while a third case moves" {
  add_folders(["received/ada", "screened/al" + "/old".repeat(70), "screened/cy/bo", "offered"])
  turn = find_bo_during([]).1 * each(0..20) / 20
  expect find_bo_during([(turn, :move("received/ada", "screened/ada"))]).0?.path == "screened/cy/bo"
}
