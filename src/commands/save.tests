// What --save writes, and what it may replace.
import file_details
import io
import server/scenarios {
  CommandResult, main_host, read_file, read_file_bytes, run_command, write_file,
}
import /src/main {
  add_cases, four_cases, four_counted, header, refusal, run_with_each_disk_error, with_tool,
}

fn not_a_roll(path: Str) -> CommandResult {
  refusal("the roll can't be saved to {path}, which isn't a roll")
}

test "--save writes the roll, and nothing else" with scenarios {
  with_tool(() => {
    add_cases(["received/ada", "received/King, Bo", "screened/cy", "offered/di"])
    names = io.list_names(".")
    expect run_command("count moves desk --save desk.csv") == CommandResult { stdout: four_counted }
    expect read_file("desk.csv")
      == "{header}\"King, Bo\",received,\nada,received,\ncy,screened,\ndi,offered,\n"
    expect io.list_names(".").filter(name => name != "desk.csv") == names
  })
}

test "if the roll can't be saved, there's no report, and the old one is untouched" with scenarios {
  with_tool(() => {
    add_cases(["received/ada", "screened/bo", "offered/cy"])
    expect run_command("count moves desk --save lost/roll.csv")
      == refusal(`"lost/roll.csv": no such file or folder`)

    write_file("roll.csv", header)
    names = io.list_names(".")
    main_host().edit_disk(disk => { disk.free_bytes = 5 })
    expect run_command("count moves desk --save roll.csv")
      == refusal(`"roll.csv": the disk is full`)
    expect read_file("roll.csv") == header
    expect io.list_names(".") == names
  })
}

test "the roll is replaced whole or not at all" with scenarios {
  with_tool(() => {
    write_file("moves", "received")
    add_cases(["received/ada"])
    write_file("roll.csv", header)
    scenarios.check_all_or_nothing("count moves desk --save roll.csv")
  })
}

test "two surveys can save to one roll at the same time" with scenarios {
  with_tool(() => {
    write_file("moves", "received")
    write_file("others", "screened")
    add_cases(["received/ada", "screened/bo"])
    scenarios.check_concurrent("count moves desk --save roll", "count others desk --save roll")
  })
}

test "a roll isn't saved inside the desk, however the path gets there" with scenarios {
  with_tool(() => {
    add_cases(["received/ada", "screened/bo", "offered/cy"])
    file_details.make_symlink("desk/received", "inbox")
    file_details.make_symlink("desk/new.csv", "dangling")
    file_details.make_symlink("desk", "alias")
    path =
      each("desk/received/ada/roll.csv", "desk", "inbox/ada/cv.txt", "inbox/../new", "dangling")
    top = each("desk", "alias")
    result = run_command("count moves {top} --save {path}")
    expect result.exit_code == 2 and result.stdout == ""
    expect result.stderr.contains("inside the desk")
    expect io.list_names("desk") == ["offered", "received", "screened"]
    expect io.list_names("desk/received/ada") == ["cv.txt"]
    expect read_file("desk/received/ada/cv.txt") == ""
  })
}

test "--save takes /dev/null, and says first that a file is inside the desk" with scenarios {
  with_tool(() => {
    add_cases(four_cases)
    expect run_command("count moves desk --save /dev/null")
      == CommandResult { stdout: four_counted }

    write_file("desk/notes", "Call bo.")
    expect run_command("count moves desk --save desk/notes")
      == refusal("the roll can't be saved to desk/notes, which is inside the desk")
  })
}

test "--save doesn't replace the moves" with scenarios {
  with_tool(() => {
    add_cases(four_cases)
    moves = read_file("moves")
    expect run_command("count moves desk --save moves") == not_a_roll("moves")
    expect read_file("moves") == moves
  })
}

test "a file of blank lines isn't empty, and isn't a roll" with scenarios {
  with_tool(() => {
    add_cases(four_cases)
    write_file("blank.csv", "\n\n")
    expect run_command("count moves desk --save blank.csv") == not_a_roll("blank.csv")
    expect read_file("blank.csv") == "\n\n"
  })
}

test "--save replaces a damaged roll, or an empty file" with scenarios {
  with_tool(() => {
    add_cases(four_cases)
    write_file("roll.csv", "\u{feff}case,stage,folder\r\nzed,received,\r\n\"broken")
    expect run_command("count moves desk --save roll.csv") == CommandResult { stdout: four_counted }

    write_file("empty.csv", "")
    add_cases(["offered/ed"])
    stdout = """
      received  2
      screened  1
      offered   2
      Total     5

      Since the roll: 4 before, 1 arrived, 0 gone, 5 now
        ed: arrived in offered

      """
    expect run_command("count moves desk --since roll.csv --save empty.csv")
      == CommandResult { stdout }
    expect read_file("empty.csv")
      == "{header}ada,received,\nbo,received,\ncy,screened,\ndi,offered,\ned,offered,\n"
  })
}

test "a file that may be written, but not read, isn't replaced" with scenarios {
  with_tool(() => {
    add_cases(four_cases)
    contents = each(header, "Call bo.")
    write_file("old", contents)
    file_details.chmod("old", 0o200)
    expect run_command("count moves desk --save old") == refusal(`"./old": access is denied`)
    expect read_file("old") == contents
  })
}

test "a disk error at any point doesn't get another file replaced" with scenarios {
  with_tool(() => {
    write_file("moves", "received")
    add_cases(["received/ada"])
    write_file("notes", "Call bo.")
    result = run_with_each_disk_error("count moves desk --save notes", 80)
    expect result.exit_code == 2 and result.stdout == ""
    expect read_file("notes") == "Call bo."
  })
}

// How a file may begin.
table FirstLine | text: Str                  | is_header: Bool {
  saved         | "case,stage,folder"        | true
  quoted        | `"case","stage","folder"`  | true
  blank         | ""                         | false
  cut_short     | "case,stage,folde"         | false
  longer        | "case,stage,folders"       | false
  wider         | `"case","stage","folder",` | false
  capital       | "Case,stage,folder"        | false
  indented      | " case,stage,folder"       | false
  unclosed      | `case,stage,"folder`       | false
  second        | "notes\ncase,stage,folder" | false
}

table LineEnd | text: Str {
  lf          | "\n"
  cr_lf       | "\r\n"
  cr          | "\r"
}

// The most blank lines put the header across the end of the first read.
table Margin | blank_lines: Size {
  bare       | 0
  one        | 1
  wide       | 65_530
}

data OldFile { has_bom: Bool, margin: Margin, ending: LineEnd, rest: List<u8>? }

test "a file is replaced just if it's empty or begins with a roll's header" (file: OldFile)
    with scenarios {
  set_time_limit(120s)
  with_tool(() => {
    add_cases(four_cases)
    first = each(FirstLine.all)
    var contents = concat([
      if file.has_bom { "\u{feff}" } else { "" },
      file.ending.text.repeat(file.margin.blank_lines),
      first.text,
    ])
    if file.rest is some(rest) { contents.extend(concat([file.ending.text, "x", rest])) }
    write_file("old", contents)
    file_details.make_symlink("old", "link")

    path = each("old", "link")
    result = run_command("count moves desk --save {path}")
    if first.is_header or contents.is_empty() {
      expect result == CommandResult { stdout: four_counted }
      expect read_file("old") == "{header}ada,received,\nbo,received,\ncy,screened,\ndi,offered,\n"
    } else {
      expect result == not_a_roll(path)
      expect read_file_bytes("old") == contents
    }
  })
}
