import system { FakeDisk }
import tasks
import unix { FileIdentity, FileInfo }
import ./roll { Row }
import ./samples { stages_of }
import ./staff { Deed, Staff, add_folders, identity_at }

with Fs, Disk, FileInfo, FileControl = FakeDisk.new()

// They aren't in byte order.
const stage_names: List<Text> = ["received", "screened", "offered", "hired"]

fn find_bo(folder: LastingIdentity? = none) -> Outcome {
  gone = roll.cases([Row { name: "bo", stage: "received", folder }])
  find("desk", stages_of(stage_names.join(" -> ")), gone)[0]
}

fn Outcome.path(self) -> Text? {
  if self is :found(stray) { stray.path } else { none }
}

test "the first path in byte order is shown, however deep it is" {
  add_folders(["bo", "a/bo", "a b/c/d/bo", "a-b/bo"])
  expect find_bo().path() == "a b/c/d/bo"
}

test "a stray is only inside a case if that's a case in a stage" {
  (path, is_inside_a_case) = each(
    ("received/cy/bo", true),
    ("received/cy/.old/papers/bo", true),
    ("received/bo", false),
    ("received/.Trash/bo", false),
    ("archive/cy/bo", false),
    ("archive/received/cy/bo", false),
  )

  add_folders([path])
  expect find_bo() == :found(Stray { path, is_inside_a_case })
}

test "files and links are passed over, and the search goes on past what can't be read" {
  add_folders(["file", "link"])
  io.make_folders("outside/bo")
  io.save("desk/file/bo", "")
  file_details.make_symlink("../../outside", "desk/link/bo")
  expect find_bo() is :nowhere

  add_folders(["locked/bo"])
  file_details.chmod("desk/locked", each(0, 0o100))
  expect find_bo() is :incomplete

  add_folders(["open/bo"])
  expect find_bo().path() == "open/bo"
}

test "if the desk itself can't be opened, the search is incomplete" {
  expect find_bo() is :incomplete
}

test "a locked folder is still found by its name" {
  add_folders(["archive/bo"])
  file_details.chmod("desk/archive/bo", 0)
  expect find_bo().path() == "archive/bo"
}

test "a case with an identity is known by that alone" {
  add_folders(["a/bo", "z/renamed"])
  identity = identity_at("z/renamed")
  FileInfo.id_of.answer_next(:ok(FileIdentity { mount: 1, created: 100 }))
  expect find_bo(identity).path() == "z/renamed"

  // This is a new folder, which was given bo's inode.
  FileInfo.id_of.answer_next(:ok(FileIdentity { mount: 1, created: 200 }))
  expect find_bo(identity) is :nowhere
}

test "a locked folder without subfolders only leaves in doubt the case that has its inode" {
  add_folders(["screened/cy/bo", "screened/cy/di"])
  (bo, di) = (identity_at("screened/cy/bo"), identity_at("screened/cy/di"))
  file_details.chmod("desk/screened/cy/bo", 0)
  expect find_bo_during([], bo).0 is :incomplete
  expect find_bo_during([], di).0.path() == "screened/cy/di"
  expect find_bo_during([], LastingIdentity { ..di, born: 99 }).0 is :nowhere
  on_another_disk = LastingIdentity { ..bo, inode: LastingInode { ..bo.inode, disk: 77 } }
  expect find_bo_during([], on_another_disk).0 is :nowhere
}

test "a folder is only left unlisted on a disk that's been seen to count subfolders" {
  add_folders(["received"])
  top = Metadata { ..file_details.metadata_of(io.Folder.open_to_read("desk")), links: 3 }
  leaf = Metadata { ..top, links: 2 }
  expect not may_have_subfolders(leaf, top)
  expect may_have_subfolders(Metadata { ..leaf, links: each(1, 3) }, top)
  expect may_have_subfolders(Metadata { ..leaf, device: top.device + 1 }, top)
  expect may_have_subfolders(leaf, Metadata { ..top, links: each(1, 2) })
}

// Returns what's found, and how many turns staff had.
fn find_bo_during(script: [(Int, Deed)], folder: LastingIdentity? = none) -> (Outcome, Int) {
  _ = tasks.sleep(1m)  // So that nothing has only just been changed.
  var staff = Staff(script)
  found = with FileInfo = edit staff { find_bo(folder) }
  (found, staff.turns)
}

test "bo is found if cy moves forward, moves back or leaves, at any moment" {
  add_folders(["received/ada/papers", "screened/cy/bo", "offered", "archive"])
  stage = each("offered", "received", "archive")
  folder = each(none, some(identity_at("screened/cy/bo")))
  turn = each(0..find_bo_during([], folder).1)
  (found, _) = find_bo_during([(turn, :move("screened/cy", "{stage}/cy"))], folder)
  expect found.path() == "screened/cy/bo" or found.path() == "{stage}/cy/bo"
}

test "a folder that's moved or deleted, at any moment, doesn't make the search incomplete" {
  add_folders(["received", "screened/cy/papers/new", "offered", "hired"])
  deeds: List<Deed> = each(
    [:move("screened/cy", "offered/cy")],
    [:move("screened/cy/papers", "screened/cy/old")],
    [:move("screened", "renamed")],
    [:delete("screened/cy/papers/new"), :delete("screened/cy/papers"), :delete("screened/cy")],
  )

  // The folder has bo's inode, so that the search opens it too.
  bo = LastingIdentity { ..identity_at("screened/cy/papers/new"), born: 99 }
  turn = each(0..find_bo_during([], bo).1)
  expect find_bo_during(deeds.map(deed => (turn, deed)), bo).0 is :nowhere
}

test "bo is found past another case's deep folders, while a third case moves" {
  add_folders(["received/ada", "screened/al" + "/old".repeat(70), "screened/cy/bo", "offered"])
  turn = find_bo_during([]).1 * each(0..20) / 20
  expect find_bo_during([(turn, :move("received/ada", "screened/ada"))]).0.path()
    == "screened/cy/bo"
}

test "bo is found if it's moved once inside cy, or a folder that it's in is, while cy moves on" {
  add_folders(["received", "offered", "hired"])
  for path in ["a", "b/c", "m/papers/bo", "y/z", "z"] { add_folders(["screened/cy/{path}"]) }
  (from, to, path) = each(
    ("m/papers/bo", "a/bo", "a/bo"),
    ("m/papers/bo", "b/c/bo", "b/c/bo"),
    ("m/papers/bo", "y/bo", "y/bo"),
    ("m/papers/bo", "bo", "bo"),
    ("m/papers", "z/papers", "z/papers/bo"),
    ("m", "n", "n/papers/bo"),
  )

  folder = each(none, some(identity_at("screened/cy/m/papers/bo")))
  turn = each(0..find_bo_during([], folder).1)
  var script: List<(Int, Deed)> = [(turn, :move("screened/cy/{from}", "screened/cy/{to}"))]
  if each(false, true) { script.push((turn, :move("screened/cy", "offered/cy"))) }

  found = find_bo_during(script, folder).0.path() else ""
  expect found.ends_with("/cy/m/papers/bo") or found.ends_with("/cy/{path}")
}

type StageNumber = Int where 0 <= it <= 3
type Name = al | cy | di
data Spot { stage: StageNumber, name: Name }

fn Spot.path(self) -> Text { "{stage_names[@stage]}/{@name.name}" }

// bo is in the first of three cases. `work` makes or deletes a folder on the way to it.
type Chore = drag_host(to: Spot) | drag_other(is_last: Bool, to: Spot) | delete_last | work
type Pause = Int where 0 <= it <= 12

data Day { script: List<(Int, Deed)> = [], host_paths: List<Text> }

// It leaves out what's impossible, and lets the host move back or be renamed just once.
fn day_of(take spots: List<Spot>, start: Int, chores: [(Pause, Chore)]) -> Day {
  var day = Day { host_paths: [spots[0].path()] }, turn = start
  var has_dodged = false, has_draft = false
  for (pause, chore) in chores {
    turn += pause
    match chore {
      :drag_host(to) => {
        is_dodge = to.stage <= spots[0].stage
        if spots.has(to) or (is_dodge and has_dodged) { continue }
        if is_dodge { has_dodged = true }
        day.script.push((turn, :move(replace(edit spots[0], to).path(), to.path())))
        day.host_paths.push(to.path())
      }
      :drag_other(is_last, to) => {
        if spots.has(to) { continue }
        at = if is_last { spots.size - 1 } else { 1 }
        day.script.push((turn, :move(replace(edit spots[at], to).path(), to.path())))
      }
      :delete_last => if spots.size == 3 {
        path = spots.remove(2).path()
        day.script.extend([(turn, :delete("{path}/papers")), (turn, :delete(path))])
      }
      :work => {
        draft = "{spots[0].path()}/papers/draft"
        day.script.push((turn, if has_draft { :delete(draft) } else { :make(draft) }))
        has_draft = not has_draft
      }
    }
  }

  day
}

test "a case inside one that moves forward, or back once, is found, whatever else goes on" (
  stages: [StageNumber; 3],
  chores: List<(Pause, Chore)>,
  is_known_by_name: Bool,
) {
  spots: List<Spot> = [
    Spot { stage: stages[0], name: :cy },
    Spot { stage: stages[1], name: :al },
    Spot { stage: stages[2], name: :di },
  ]
  bo = "{spots[0].path()}/papers/bo"
  for path in stage_names + spots.map(spot => "{spot.path()}/papers") + [bo] { add_folders([path]) }
  folder = if is_known_by_name { none } else { some(identity_at(bo)) }

  day = day_of(spots, find_bo_during([], folder).1 * each(0..8) / 8, chores)
  (found, _) = find_bo_during(day.script, folder)
  expect day.host_paths.any(
    host => found == :found(Stray { path: "{host}/papers/bo", is_inside_a_case: true })
  )
}

test "bo is found beyond deep folders, on a desk that's never still for a moment" {
  deep = "/old".repeat(70)
  bo = each("screened/cy/papers/z/bo", "screened/cy/papers{deep}/bo")
  add_folders(["received/al/papers", "screened/cy/papers{deep}", bo, "offered", "hired"])

  var script = List<(Int, Deed)>()
  for turn in 0..3000 by 2 {
    script.extend([
      (turn, :move("received/al", "screened/al")),
      (turn, :make("screened/cy/papers/draft")),
      (turn + 1, :move("screened/al", "received/al")),
      (turn + 1, :delete("screened/cy/papers/draft")),
    ])
  }

  (found, turns) = find_bo_during(script)
  expect found.path() == bo and turns < 3000
}
