import system { FakeDisk }
import unix { FileIdentity }
import ./samples { stages_of }
import ./staff { Staff, add_folders }

with Fs, Disk, FileInfo, FileControl = FakeDisk.new()

// The fake disk has one mount, so this gives different ones to the next two folders.
fn imitate_second_mount() {
  for mount in [1, 2] {
    FileInfo.id_of.answer_next(:ok(FileIdentity { mount, created: none }))
  }
}

test "a folder of the desk is known for one when it's reached through another mount" {
  add_folders(["a/ada", "b"])
  io.make_folders("rolls")
  (top, stages) = (io.Folder.open_to_read("desk"), stages_of("a -> b"))
  (folder, is_inside) = each(("desk", true), ("desk/a/ada", true), ("rolls", false))
  here: Path = "."
  path = here.inside("{folder}/roll.csv") else panic("it's a plain path")
  imitate_second_mount()
  expect is_inside_by_another_mount(path, top, stages) == is_inside
}

test "so is a case's folder, if the case moves at any moment" {
  add_folders(["received", "screened/cy/papers", "offered"])
  (top, stages) = (io.Folder.open_to_read("desk"), stages_of("received -> screened -> offered"))
  (turn, stage) = (each(0..=60), each("offered", "received"))
  var staff = Staff([(turn, :move("screened/cy", "{stage}/cy"))])
  with FileInfo = edit staff {
    imitate_second_mount()
    expect is_inside_by_another_mount("desk/screened/cy/papers/roll.csv", top, stages)
  }

  if turn == 60 { expect io.exists("desk/screened/cy") }  // So no moment was left out.
}
