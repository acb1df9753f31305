import system { FakeDisk }
import tasks
import ./samples { stages_of }
import ./staff { add_folders }

with Fs, Disk, FileInfo, FileControl = FakeDisk.new()

fn visited(moves: Str) -> List<Text> {
  var paths = List<Text>()
  is_complete = through(io.Folder.open_to_read("desk"), stages_of(moves), entry => {
    paths.push("{entry.parent_path}{entry.name}")
    true
  })

  expect is_complete
  paths
}

test "a quiet desk is walked once, and only a stage that can hide a case is listed again" {
  add_folders(["z/ada/papers", "y/bo/papers", "old/cy"])
  _ = tasks.sleep(1m)
  once: List<Text> = ["z/ada", "z/ada/papers", "y/bo", "y/bo/papers", "old", "y", "z", "old/cy"]
  expect visited("z -> y") == once
  expect visited("z <-> y") == once + ["z/ada", "y/bo"]
}

test "a change time is no sign of quiet until the disk's clock has ticked" {
  add_folders(["z/ada/papers"])
  expect visited("z") == ["z/ada", "z/ada/papers", "z", "z/ada", "z/ada/papers"]
}
