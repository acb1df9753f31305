// Where --since finds the cases that are gone.
import file_details
import io
import server/scenarios { CommandResult, read_file, run_command, write_file }
import /src/main { add_cases, header, run_with_each_disk_error, since, with_tool }

// bo was in received, and has been dropped into cy.
fn with_bo_lost(scene: fn()) {
  with_tool(() => {
    add_cases(["received/ada", "screened/cy/bo", "offered/di"])
    write_file("roll.csv", "{header}ada,received,\nbo,received,\ncy,screened,\ndi,offered,\n")
    scene()
  })
}

test "a gone case is looked for throughout the desk" with scenarios {
  with_tool(() => {
    add_cases(["archive/2026/ada", "received/cy", "received/cy/bo", ".Trash/gus"])
    add_cases(["screened/ed", "offered/flo"])
    rows = "ada,offered,\nbo,screened,\ncy,received,\ndi,received,\n"
      + "ed,screened,\nflo,offered,\ngus,received,\n"
    expected = """
      Since the roll: 7 before, 0 arrived, 4 gone, 3 now
        ada: gone from offered, found at archive/2026/ada
        bo: gone from screened, found at received/cy/bo
        di: gone from received
        gus: gone from received, found at .Trash/gus

      """
    expect since(rows) == (1, expected)
  })
}

test "a case that's found inside one that has left needs no attention" with scenarios {
  with_tool(() => {
    add_cases(["received/ada", "screened/di", "offered/ed", "archive/cy/bo"])
    expected = """
      Since the roll: 5 before, 0 arrived, 2 gone, 3 now
        bo: gone from received, found at archive/cy/bo
        cy: gone from received, found at archive/cy

      """
    expect since("ada,received,\nbo,received,\ncy,received,\ndi,screened,\ned,offered,\n")
      == (0, expected)
  })
}

test "only a gone case's first path is shown and judged" with scenarios {
  with_tool(() => {
    add_cases(["received/ada", "screened/di", "offered/ed", "archive/cy/bo"])
    rows = "ada,received,\nbo,received,\ncy,screened,\ndi,screened,\ned,offered,\n"
    expected = """
      Since the roll: 5 before, 0 arrived, 2 gone, 3 now
        bo: gone from received, found at archive/cy/bo
        cy: gone from screened, found at archive/cy

      """
    expect since(rows) == (0, expected)

    add_cases(["screened/di/papers/bo"])
    expect since(rows) == (0, expected)
  })
}

test "a case whose stage is no longer named is gone, and is found there" with scenarios {
  with_tool(() => {
    add_cases(["received/ada", "received/King, Bo", "received/ed", "screened/cy", "offered/cy"])
    add_cases(["offered/di"])
    expect run_command("count moves desk --save roll.csv").exit_code == 1

    write_file("fewer", "received -> screened\n")
    stdout = """
      received  3
      screened  1
      Total     4

      Since the roll: 5 before, 0 arrived, 1 gone, 4 now
        di: gone from offered, found at offered/di

      """
    expect run_command("count fewer desk --since roll.csv") == CommandResult { stdout }
  })
}

test "a search that may not open a case says so, and the roll is still saved" with scenarios {
  with_bo_lost(() => {
    file_details.chmod("desk/screened/cy", 0)
    stdout = """
      received  1
      screened  1
      offered   1
      Total     3

      Since the roll: 4 before, 0 arrived, 1 gone, 3 now
        bo: gone from received, search incomplete

      """
    expect run_command("count moves desk --since roll.csv --save roll.csv")
      == CommandResult { exit_code: 1, stdout }
    expect read_file("roll.csv") == "{header}ada,received,\ncy,screened,\ndi,offered,\n"
  })
}

test "whichever call to the disk fails, bo is never called plainly gone" with scenarios {
  with_bo_lost(() => {
    result = run_with_each_disk_error("count moves desk --since roll.csv", 200)
    if result.exit_code == 2 {
      expect result.stdout == ""
    } else {
      expect result.exit_code == 1
      expect result.stdout.ends_with("bo: gone from received, found at screened/cy/bo\n")
        or result.stdout.ends_with("bo: gone from received, search incomplete\n")
    }
  })
}

table Rights | mode: Int {
  full       | 0o700
  list_only  | 0o400
  enter_only | 0o100
  locked     | 0
}

// Each comes before the one that it's in.
const lockable: [Str; 7] = [
  "screened/cy/papers/old", "screened/cy/papers", "screened/cy", "offered/di",
  "received/.Trash", "archive/2026", "archive",
]

test "whatever is locked, a case is found, or plainly gone just if nothing could hide it" (
  locks: List<(Int, Rights)>,
) with scenarios {
  set_time_limit(120s)
  with_tool(() => {
    add_cases(lockable)
    host = each(0..lockable.size)
    bo = "{lockable[host]}/bo"
    add_cases([bo])

    var closed = Map<Text, Rights>()
    for (at, rights) in locks { closed[lockable[at.floor_mod(lockable.size)]] = rights }
    closed.retain((_, rights) => rights != :full)
    top = io.Folder.open_to_edit("desk")
    for path in lockable {
      if closed.get(path) is some(rights) { file_details.set_metadata(top, path, rights.mode) }
    }

    // zed is nowhere. A folder without subfolders can't hide it.
    folders = lockable.map(path => "{path}") + [bo]
    may_hide = closed.any((path, _) => folders.any(folder => folder.starts_with("{path}/")))
    is_hidden = closed.any((path, _) => bo.starts_with("{path}/"))
    expected = """
      Since the roll: 4 before, 0 arrived, 2 gone, 2 now
        bo: gone from received, {if is_hidden { "search incomplete" } else { "found at {bo}" }}
        zed: gone from offered{if may_hide { ", search incomplete" } else { "" }}

      """
    expect since("bo,received,\ncy,screened,\ndi,offered,\nzed,offered,\n")
      == (Int(may_hide or host < 4), expected)
  })
}
