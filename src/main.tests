// These tests run the real main on a simulated machine.
import file_details
import io
import server/scenarios {
  CommandResult, main_host, read_file, read_file_bytes, run_command, start_command, wait,
  write_file,
}

fn with_tool(scene: fn()) {
  moves = "received -> screened <-> offered\n"
  scenarios.run(main, autostart: false, files: [("moves", moves)], scene)
}

fn refusal(message: Str) -> CommandResult {
  CommandResult { exit_code: 2, stderr: "headcount: {message}\n" }
}

fn add_cases(paths: [Str]) {
  for path in paths { write_file("desk/{path}/cv.txt", "") }
}

const four_cases: List<Str> = ["received/ada", "received/bo", "screened/cy", "offered/di"]
const four_counted = "received  2\nscreened  1\noffered   1\nTotal     4\n"

const header = "case,stage,folder\n"

// The exit code, and what follows the usual report.
fn since(rows: Str) -> (Int, Text) {
  write_file("roll.csv", header + rows)
  usual = run_command("count moves desk").stdout
  result = run_command("count moves desk --since roll.csv")
  expect result.stderr == ""
  (
    result.exit_code,
    result.stdout.strip_prefix("{usual}\n") else panic("the usual report is first"),
  )
}

// The test runs once for each of the command's calls to the disk, with that call failing. The
// command mustn't make more than `max_calls`, or some would be left out.
fn run_with_each_disk_error(command: Str, max_calls: Int) -> CommandResult {
  calls_before_failure = each(0..=max_calls)
  main_host().edit_disk(disk => { disk.failing_calls = [calls_before_failure] })
  result = run_command(command)
  main_host().edit_disk(disk => {
    if calls_before_failure == max_calls { expect disk.failing_calls.size == 1 }
    disk.failing_calls = []
  })

  result
}

test "plan shows the order and the revisits" with scenarios {
  with_tool(() => {
    expect run_command("plan moves")
      == CommandResult { stdout: "1  received\n2  screened  revisited\n3  offered   revisited\n" }
  })
}

test "moves that can't be used are refused" with scenarios {
  with_tool(() => {
    expect run_command("plan lost") == refusal("\"lost\": no such file or folder")

    write_file("moves", "a -> b\nb => c")
    expect run_command("plan moves")
      == refusal("line 2 of the moves: the arrows are ->, <- and <->")

    write_file("moves", "a -> b -> a")
    expect run_command("plan moves") == refusal(
      `the forward moves "b -> a -> b" go in a circle, so write one of them as a move back, with <-`
    )
  })
}

test "count shows each stage and the total" with scenarios {
  with_tool(() => {
    add_cases(four_cases)
    expect run_command("count moves desk") == CommandResult { stdout: four_counted }
  })
}

test "a folder that the moves don't name isn't a stage" with scenarios {
  with_tool(() => {
    add_cases(["received/ada", "screened/bo", "offered/cy", "archive/ada", "archive/di"])
    expect run_command("count moves desk")
      == CommandResult { stdout: "received  1\nscreened  1\noffered   1\nTotal     3\n" }
  })
}

test "there's no count if a stage is missing" with scenarios {
  with_tool(() => {
    add_cases(["received/ada", "offered/di"])
    expect run_command("count moves desk") == refusal(`"desk/screened": no such file or folder`)
  })
}

test "six sweeps are allowed, unless the user says otherwise" {
  options = CountOptions {}
  expect options.sweeps == 6
}

test "one sweep isn't enough" with scenarios {
  with_tool(() => {
    result = run_command("count moves desk --sweeps 1")
    expect result.exit_code == 2 and result.stderr.contains("has to be at least 2")
  })
}

test "a copied case counts once, and is named safely" with scenarios {
  with_tool(() => {
    add_cases(["received/ada", "screened/bo", "received/c\ny", "offered/c\ny"])
    stdout = """
      received  1 to 2
      screened       1
      offered   0 to 1
      Total          3

      Copied instead of moved:
        c\u{fffd}y: received, offered

      """
    expect run_command("count moves desk") == CommandResult { exit_code: 1, stdout }
  })
}

test "a desk that doesn't settle gets a warning, and its copies are still reported" with scenarios {
  with_tool(() => {
    add_cases(["received/ada", "screened/bo", "offered/cy"])
    tool = start_command("count moves desk --sweeps 2")
    wait(30ms)  // The sweeps come after 20 and 40 ms.
    add_cases(["offered/ada"])

    expect tool.wait_for_exit(10s) == 1
    expect tool.stdout() == """
      received  0 to 1
      screened       1
      offered   1 to 2
      Total          3

      Cases were still moving when the survey ended. One that kept moving back or
      being renamed, or that came or went, may be missed, or counted where it no
      longer is. One that was both renamed and copied may be counted twice.

      Copied instead of moved:
        ada: received, offered

      """
  })
}

test "--save writes the roll, and nothing else" with scenarios {
  with_tool(() => {
    add_cases(["received/ada", "received/King, Bo", "screened/cy", "offered/di"])
    names = io.list_names(".")
    expect run_command("count moves desk --save desk.csv") == CommandResult { stdout: four_counted }
    expect read_file("desk.csv")
      == "{header}\"King, Bo\",received,\nada,received,\ncy,screened,\ndi,offered,\n"
    expect io.list_names(".").filter(name => name != "desk.csv") == names
  })
}

test "a roll isn't saved inside the desk, however the path gets there" with scenarios {
  with_tool(() => {
    add_cases(["received/ada", "screened/bo", "offered/cy"])
    file_details.make_symlink("desk/received", "inbox")
    file_details.make_symlink("desk/new.csv", "dangling")
    file_details.make_symlink("desk", "alias")
    path =
      each("desk/received/ada/roll.csv", "desk", "inbox/ada/cv.txt", "inbox/../new", "dangling")
    top = each("desk", "alias")
    result = run_command("count moves {top} --save {path}")
    expect result.exit_code == 2 and result.stdout == ""
    expect result.stderr.contains("inside the desk")
    expect io.list_names("desk") == ["offered", "received", "screened"]
    expect io.list_names("desk/received/ada") == ["cv.txt"]
    expect read_file("desk/received/ada/cv.txt") == ""
  })
}

test "if the roll can't be saved, there's no report, and the old one is untouched" with scenarios {
  with_tool(() => {
    add_cases(["received/ada", "screened/bo", "offered/cy"])
    expect run_command("count moves desk --save lost/roll.csv")
      == refusal(`"lost/roll.csv": no such file or folder`)

    write_file("roll.csv", header)
    names = io.list_names(".")
    main_host().edit_disk(disk => { disk.free_bytes = 5 })
    expect run_command("count moves desk --save roll.csv")
      == refusal(`"roll.csv": the disk is full`)
    expect read_file("roll.csv") == header
    expect io.list_names(".") == names
  })
}

test "the roll is replaced whole or not at all" with scenarios {
  with_tool(() => {
    write_file("moves", "received")
    add_cases(["received/ada"])
    write_file("roll.csv", header)
    scenarios.check_all_or_nothing("count moves desk --save roll.csv")
  })
}

test "two surveys can save to one roll at the same time" with scenarios {
  with_tool(() => {
    write_file("moves", "received")
    write_file("others", "screened")
    add_cases(["received/ada", "screened/bo"])
    scenarios.check_concurrent("count moves desk --save roll", "count others desk --save roll")
  })
}

test "one file is read and then saved, even with exit code 1" with scenarios {
  with_tool(() => {
    add_cases(["received/ada", "received/King, Bo", "screened/cy", "offered/di"])
    expect run_command("count moves desk --save roll.csv").exit_code == 0

    add_cases(["received/ed", "offered/cy"])
    stdout = """
      received       3
      screened  0 to 1
      offered   1 to 2
      Total          5

      Copied instead of moved:
        cy: screened, offered

      Since the roll: 4 before, 1 arrived, 0 gone, 5 now
        ed: arrived in received

      """
    expect run_command("count moves desk --since roll.csv --save roll.csv")
      == CommandResult { exit_code: 1, stdout }
    expect run_command("count moves desk --since roll.csv").stdout
      .ends_with("Since the roll: 5 before, 0 arrived, 0 gone, 5 now\n")
  })
}

test "a move is allowed if any chain of moves makes it" with scenarios {
  with_tool(() => {
    write_file("moves", "received -> screened <-> offered -> hired\nscreened -> rejected\n")
    add_cases(["hired/ada", "rejected/bo", "received/cy", "screened/di", "screened/ed"])
    add_cases(["offered/flo"])
    expected = """
      Since the roll: 5 before, 1 arrived, 0 gone, 6 now
        ada: moved from received to hired
        bo: moved from offered to rejected
        cy: moved from hired to received, which isn't allowed
        ed: moved from offered to screened
        flo: arrived in offered

      """
    expect since("ada,received,\nbo,offered,\ncy,hired,\ndi,screened,\ned,offered,\n")
      == (1, expected)
  })
}

test "a spreadsheet's roll may be in any order, and have stages that aren't named" with scenarios {
  with_tool(() => {
    add_cases(["received/ada", "screened/cy", `offered/King, "Bo"`])
    bo = `"King, ""Bo"""`
    rows = "cy,offered,\r\n{bo},screened,\r\nada,on hold,\r\ncy,screened,\r\n{bo},received,\r\n"
    write_file("roll.csv", "\u{feff}case,stage,folder\r\n{rows}")
    stdout = """
      received  1
      screened  1
      offered   1
      Total     3

      Since the roll: 3 before, 0 arrived, 0 gone, 3 now
        King, "Bo": moved from received or screened to offered
        ada: moved from on hold to received

      """
    expect run_command("count moves desk --since roll.csv") == CommandResult { stdout }
  })
}

test "changes are named safely" with scenarios {
  with_tool(() => {
    add_cases(["received/a\nda", "screened/bo", "offered/cy"])
    expected = """
      Since the roll: 2 before, 1 arrived, 0 gone, 3 now
        a\u{fffd}da: arrived in received
        bo: moved from on\u{fffd}hold to screened

      """
    expect since("bo,on\thold,\ncy,offered,\ncy,offered,\n") == (0, expected)
  })
}

test "a missing or malformed roll gives no report, and nothing is saved" with scenarios {
  with_tool(() => {
    add_cases(["received/ada", "screened/bo", "offered/cy"])
    command = "count moves desk --since roll.csv --save roll.csv"
    expect run_command(command) == refusal(`"roll.csv": no such file or folder`)
    expect read_file("roll.csv") is none

    write_file("roll.csv", "{header}ada,received,\nbo\n")
    expect run_command(command) == refusal("line 3 of the roll: a row has to have three cells")
    expect read_file("roll.csv") == "{header}ada,received,\nbo\n"
  })
}

test "an unsettled survey is compared and saved, under its warning" with scenarios {
  with_tool(() => {
    add_cases(["received/ada", "screened/bo", "offered/cy"])
    write_file("roll.csv", "{header}bo,received,\ncy,offered,\nada,screened,\n")
    tool = start_command("count moves desk --sweeps 2 --since roll.csv --save roll.csv")
    wait(30ms)  // The sweeps come after 20 and 40 ms.
    io.rename("desk/screened/bo", "desk/offered/bo", durable: false)
    io.rename("desk/received/ada", "desk/offered/ada", durable: false)

    expect tool.wait_for_exit(10s) == 0
    ending = """
      may be counted twice.

      Since the roll: 3 before, 0 arrived, 0 gone, 3 now
        bo: moved from received to screened or offered

      """
    expect tool.stdout().ends_with(ending)
    expect read_file("roll.csv")
      == "{header}ada,received,\nada,screened,\nada,offered,\nbo,screened,\nbo,offered,\ncy,offered,\n"
  })
}

test "a gone case is looked for throughout the desk" with scenarios {
  with_tool(() => {
    add_cases(["archive/2026/ada", "received/cy", "received/cy/bo", ".Trash/gus"])
    add_cases(["screened/ed", "offered/flo"])
    rows = "ada,offered,\nbo,screened,\ncy,received,\ndi,received,\n"
      + "ed,screened,\nflo,offered,\ngus,received,\n"
    expected = """
      Since the roll: 7 before, 0 arrived, 4 gone, 3 now
        ada: gone from offered, found at archive/2026/ada
        bo: gone from screened, found at received/cy/bo
        di: gone from received
        gus: gone from received, found at .Trash/gus

      """
    expect since(rows) == (1, expected)
  })
}

test "a case that's found inside one that has left needs no attention" with scenarios {
  with_tool(() => {
    add_cases(["received/ada", "screened/di", "offered/ed", "archive/cy/bo"])
    expected = """
      Since the roll: 5 before, 0 arrived, 2 gone, 3 now
        bo: gone from received, found at archive/cy/bo
        cy: gone from received, found at archive/cy

      """
    expect since("ada,received,\nbo,received,\ncy,received,\ndi,screened,\ned,offered,\n")
      == (0, expected)
  })
}

test "a case whose stage is no longer named is gone, and is found there" with scenarios {
  with_tool(() => {
    add_cases(["received/ada", "received/King, Bo", "received/ed", "screened/cy", "offered/cy"])
    add_cases(["offered/di"])
    expect run_command("count moves desk --save roll.csv").exit_code == 1

    write_file("fewer", "received -> screened\n")
    stdout = """
      received  3
      screened  1
      Total     4

      Since the roll: 5 before, 0 arrived, 1 gone, 4 now
        di: gone from offered, found at offered/di

      """
    expect run_command("count fewer desk --since roll.csv") == CommandResult { stdout }
  })
}

const hiring = "received -> screened <-> offered -> hired\n"

fn with_six_cases(scene: fn()) {
  with_tool(() => {
    write_file("moves", hiring)
    add_cases(["received/ada", "received/bo", "screened/cy"])
    add_cases(["offered/di", "offered/ed", "hired/flo"])
    scene()
  })
}

test "a subtotal is one more row, after Total" with scenarios {
  with_six_cases(() => {
    stdout = """
      received     2
      screened     1
      offered      2
      hired        1
      Total        6
      in progress  3

      """
    expect run_command("count moves desk --subtotal 'in progress=screened,offered'")
      == CommandResult { stdout }
  })
}

test "subtotals come in the order given, and may overlap" with scenarios {
  with_tool(() => {
    write_file("moves", "{hiring}screened -> rejected\n")
    add_cases(["received/ada", "received/bo", "screened/cy", "offered/di", "offered/ed"])
    add_cases(["rejected/gus", "rejected/hal"])
    write_file("desk/hired/notes.txt", "")
    options = "--subtotal ' open = offered , received,screened ' --subtotal closed=rejected,hired"
      + " --subtotal ends=received,rejected --subtotal won=hired"
    stdout = """
      received  2
      screened  1
      offered   2
      hired     0
      rejected  2
      Total     7
      open      5
      closed    2
      ends      4
      won       0

      """
    expect run_command("count moves desk {options}") == CommandResult { stdout }
  })
}

test "a copied case counts once in a subtotal, and widens one that it may be outside"
    with scenarios {
  with_six_cases(() => {
    add_cases(["hired/di"])
    (request, row) = each(
      ("early=received,screened", "early          3"),
      ("late=offered,hired", "late           3"),
      ("open=screened,offered", "open      2 to 3"),
      ("all=received,screened,offered,hired", "all            6"),
    )

    stdout = """
      received       2
      screened       1
      offered   1 to 2
      hired     1 to 2
      Total          6
      {row}

      Copied instead of moved:
        di: offered, hired

      """
    expect run_command("count moves desk --subtotal {request}")
      == CommandResult { exit_code: 1, stdout }
  })
}

test "a moving case counts once in a subtotal, which comes before the warning" with scenarios {
  with_six_cases(() => {
    options = "--subtotal open=received,screened,offered --subtotal ends=received,offered"
    tool = start_command("count moves desk --sweeps 2 {options}")
    wait(30ms)  // The sweeps come after 20 and 40 ms.
    io.rename("desk/received/ada", "desk/offered/ada", durable: false)

    expect tool.wait_for_exit(10s) == 0
    expect tool.stdout() == """
      received  1 to 2
      screened  1 to 2
      offered   2 to 3
      hired          1
      Total          6
      open           5
      ends      3 to 4

      Cases were still moving when the survey ended. One that kept moving back or
      being renamed, or that came or went, may be missed, or counted where it no
      longer is. One that was both renamed and copied may be counted twice.

      """
  })
}

test "a subtotal changes neither the comparison nor the roll" with scenarios {
  with_six_cases(() => {
    write_file(
      "roll.csv",
      "{header}ada,received,\ncy,received,\ndi,offered,\ned,offered,\nflo,hired,\n",
    )
    options = "--since roll.csv --subtotal 'in progress=screened,offered' --save roll.csv"
    stdout = """
      received     2
      screened     1
      offered      2
      hired        1
      Total        6
      in progress  3

      Since the roll: 5 before, 1 arrived, 0 gone, 6 now
        bo: arrived in received
        cy: moved from received to screened

      """
    expect run_command("count moves desk {options}") == CommandResult { stdout }
    expect run_command("count moves desk --save plain.csv").exit_code == 0
    expect read_file("roll.csv") == read_file("plain.csv")
  })
}

test "a label may be any text, and is shown safely" with scenarios {
  with_six_cases(() => {
    (label, row) = each(
      ("a\nb\u{1b}", "a\u{fffd}b\u{fffd}      1"),
      ("a\u{200e}b", "a\u{fffd}b       1"),
      ("採用", "採用      1"),
      ("-won-", "-won-     1"),
    )

    expect run_command("count moves desk --subtotal '{label}=hired'").stdout
      .ends_with("Total     6\n{row}\n")
  })
}

test "a faulty subtotal gives no report, and nothing is saved" with scenarios {
  with_six_cases(() => {
    add_cases(["interviewed/gus"])
    (request, problem) = each(
      ("screened,offered", "it has to be LABEL=STAGE,STAGE"),
      ("=hired", "the label is empty"),
      ("open=screened,", "a stage is empty"),
      ("in progress=screened,interviewed", "the moves don't name the stage interviewed"),
      ("in progress=screened,offered,screened", "the stage screened is listed twice"),
      ("Total=hired", "another row is already called Total"),
      ("hired=offered,hired", "another row is already called hired"),
      ("won=offered", "another row is already called won"),
    )

    expect run_command(
      "count moves desk --save roll.csv --subtotal won=hired --subtotal '{request}'"
    ) == refusal("the subtotal \"{request}\": {problem}")
    expect read_file("roll.csv") is none
  })
}

test "a roll with CR line ends may have a line feed in a name" with scenarios {
  with_tool(() => {
    write_file("moves", "received\n")
    add_cases(["received/a\nb"])
    write_file("roll.csv", "case,stage,folder\r\"a\nb\",received,\r")
    stdout = "received  1\nTotal     1\n\nSince the roll: 1 before, 0 arrived, 0 gone, 1 now\n"
    expect run_command("count moves desk --since roll.csv") == CommandResult { stdout }
  })
}

test "a stage that would make a line a comment is refused" with scenarios {
  with_tool(() => {
    write_file("moves", "received -> screened\nscreened -> #2 interview\n#2 interview -> offered\n")
    add_cases(four_cases)
    add_cases(["#2 interview/ed"])
    expect run_command("count moves desk") == refusal(
      "line 2 of the moves: a stage can't begin with #, and a comment takes a whole line"
    )
  })
}

test "a slip in an arrow is refused" with scenarios {
  with_tool(() => {
    write_file("moves", "# Hiring\nreceived -> screened\nscreened --> offered\n")
    expect run_command("plan moves")
      == refusal("line 3 of the moves: the arrows are ->, <- and <->")

    write_file("moves", "received → screened\n")
    expect run_command("plan moves")
      == refusal("line 1 of the moves: the arrows are ->, <- and <->")
  })
}

test "a name may have a dash or a later #, and a comment may have anything" with scenarios {
  with_tool(() => {
    comment = "# Hiring --> 2027 → onward\n"
    write_file("moves", "{comment}received->x-ray -> interview #2 -> grade A- -> offered\n")
    stdout = "1  received\n2  x-ray\n3  interview #2\n4  grade A-\n5  offered\n"
    expect run_command("plan moves") == CommandResult { stdout }
  })
}

fn not_a_roll(path: Str) -> CommandResult {
  refusal("the roll can't be saved to {path}, which isn't a roll")
}

test "--save doesn't replace the moves" with scenarios {
  with_tool(() => {
    add_cases(four_cases)
    moves = read_file("moves")
    expect run_command("count moves desk --save moves") == not_a_roll("moves")
    expect read_file("moves") == moves
  })
}

test "--save replaces a damaged roll, or an empty file" with scenarios {
  with_tool(() => {
    add_cases(four_cases)
    write_file("roll.csv", "\u{feff}case,stage,folder\r\nzed,received,\r\n\"broken")
    expect run_command("count moves desk --save roll.csv") == CommandResult { stdout: four_counted }

    write_file("empty.csv", "")
    add_cases(["offered/ed"])
    stdout = """
      received  2
      screened  1
      offered   2
      Total     5

      Since the roll: 4 before, 1 arrived, 0 gone, 5 now
        ed: arrived in offered

      """
    expect run_command("count moves desk --since roll.csv --save empty.csv")
      == CommandResult { stdout }
    expect read_file("empty.csv")
      == "{header}ada,received,\nbo,received,\ncy,screened,\ndi,offered,\ned,offered,\n"
  })
}

test "--save takes /dev/null, and says first that a file is inside the desk" with scenarios {
  with_tool(() => {
    add_cases(four_cases)
    expect run_command("count moves desk --save /dev/null")
      == CommandResult { stdout: four_counted }

    write_file("desk/notes", "Call bo.")
    expect run_command("count moves desk --save desk/notes")
      == refusal("the roll can't be saved to desk/notes, which is inside the desk")
  })
}

// How a file may begin.
table FirstLine | text: Str                  | is_header: Bool {
  saved         | "case,stage,folder"        | true
  quoted        | `"case","stage","folder"`  | true
  blank         | ""                         | false
  cut_short     | "case,stage,folde"         | false
  longer        | "case,stage,folders"       | false
  wider         | `"case","stage","folder",` | false
  capital       | "Case,stage,folder"        | false
  indented      | " case,stage,folder"       | false
  unclosed      | `case,stage,"folder`       | false
  second        | "notes\ncase,stage,folder" | false
}

table LineEnd | text: Str {
  lf          | "\n"
  cr_lf       | "\r\n"
  cr          | "\r"
}

// The most blank lines put the header across the end of the first read.
table Margin | blank_lines: Size {
  bare       | 0
  one        | 1
  wide       | 65_530
}

data OldFile { has_bom: Bool, margin: Margin, ending: LineEnd, rest: List<u8>? }

test "a file is replaced just if it's empty or begins with a roll's header" (file: OldFile)
    with scenarios {
  set_time_limit(120s)
  with_tool(() => {
    add_cases(four_cases)
    first = each(FirstLine.all)
    var contents = concat([
      if file.has_bom { "\u{feff}" } else { "" },
      file.ending.text.repeat(file.margin.blank_lines),
      first.text,
    ])
    if file.rest is some(rest) { contents.extend(concat([file.ending.text, "x", rest])) }
    write_file("old", contents)
    file_details.make_symlink("old", "link")

    path = each("old", "link")
    result = run_command("count moves desk --save {path}")
    if first.is_header or contents.is_empty() {
      expect result == CommandResult { stdout: four_counted }
      expect read_file("old") == "{header}ada,received,\nbo,received,\ncy,screened,\ndi,offered,\n"
    } else {
      expect result == not_a_roll(path)
      expect read_file_bytes("old") == contents
    }
  })
}

test "a file that may be written, but not read, isn't replaced" with scenarios {
  with_tool(() => {
    add_cases(four_cases)
    contents = each(header, "Call bo.")
    write_file("old", contents)
    file_details.chmod("old", 0o200)
    expect run_command("count moves desk --save old") == refusal(`"./old": access is denied`)
    expect read_file("old") == contents
  })
}

test "a disk error at any point doesn't get another file replaced" with scenarios {
  with_tool(() => {
    write_file("moves", "received")
    add_cases(["received/ada"])
    write_file("notes", "Call bo.")
    result = run_with_each_disk_error("count moves desk --save notes", 80)
    expect result.exit_code == 2 and result.stdout == ""
    expect read_file("notes") == "Call bo."
  })
}

// bo was in received, and has been dropped into cy.
fn with_bo_lost(scene: fn()) {
  with_tool(() => {
    add_cases(["received/ada", "screened/cy/bo", "offered/di"])
    write_file("roll.csv", "{header}ada,received,\nbo,received,\ncy,screened,\ndi,offered,\n")
    scene()
  })
}

test "a search that may not open a case says so, and the roll is still saved" with scenarios {
  with_bo_lost(() => {
    file_details.chmod("desk/screened/cy", 0)
    stdout = """
      received  1
      screened  1
      offered   1
      Total     3

      Since the roll: 4 before, 0 arrived, 1 gone, 3 now
        bo: gone from received, search incomplete

      """
    expect run_command("count moves desk --since roll.csv --save roll.csv")
      == CommandResult { exit_code: 1, stdout }
    expect read_file("roll.csv") == "{header}ada,received,\ncy,screened,\ndi,offered,\n"
  })
}

test "whichever call to the disk fails, bo is never called plainly gone" with scenarios {
  with_bo_lost(() => {
    result = run_with_each_disk_error("count moves desk --since roll.csv", 200)
    if result.exit_code == 2 {
      expect result.stdout == ""
    } else {
      expect result.exit_code == 1
      expect result.stdout.ends_with("bo: gone from received, found at screened/cy/bo\n")
        or result.stdout.ends_with("bo: gone from received, search incomplete\n")
    }
  })
}

table Rights | mode: Int {
  full       | 0o700
  list_only  | 0o400
  enter_only | 0o100
  locked     | 0
}

// Each comes before the one that it's in.
const lockable: [Str; 7] = [
  "screened/cy/papers/old", "screened/cy/papers", "screened/cy", "offered/di",
  "received/.Trash", "archive/2026", "archive",
]

test "whatever is locked, a case is found, or plainly gone just if nothing could hide it" (
  locks: List<(Int, Rights)>,
) with scenarios {
  set_time_limit(120s)
  with_tool(() => {
    add_cases(lockable)
    host = each(0..lockable.size)
    bo = "{lockable[host]}/bo"
    add_cases([bo])

    var closed = Map<Text, Rights>()
    for (at, rights) in locks { closed[lockable[at.floor_mod(lockable.size)]] = rights }
    closed.retain((_, rights) => rights != :full)
    top = io.Folder.open_to_edit("desk")
    for path in lockable {
      if closed.get(path) is some(rights) { file_details.set_metadata(top, path, rights.mode) }
    }

    // zed is nowhere. A folder without subfolders can't hide it.
    folders = lockable.map(path => "{path}") + [bo]
    may_hide = closed.any((path, _) => folders.any(folder => folder.starts_with("{path}/")))
    is_hidden = closed.any((path, _) => bo.starts_with("{path}/"))
    expected = """
      Since the roll: 4 before, 0 arrived, 2 gone, 2 now
        bo: gone from received, {if is_hidden { "search incomplete" } else { "found at {bo}" }}
        zed: gone from offered{if may_hide { ", search incomplete" } else { "" }}

      """
    expect since("bo,received,\ncy,screened,\ndi,offered,\nzed,offered,\n")
      == (Int(may_hide or host < 4), expected)
  })
}
