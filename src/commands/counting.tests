// The table of counts, its warning and the list of copies.
import server/scenarios { CommandResult, run_command, start_command, wait, write_file }
import /src/main { add_cases, four_cases, four_counted, refusal, with_tool }

test "count shows each stage and the total" with scenarios {
  with_tool(() => {
    add_cases(four_cases)
    expect run_command("count moves desk") == CommandResult { stdout: four_counted }
  })
}

test "a folder that the moves don't name isn't a stage" with scenarios {
  with_tool(() => {
    add_cases(["received/ada", "screened/bo", "offered/cy", "archive/ada", "archive/di"])
    expect run_command("count moves desk")
      == CommandResult { stdout: "received  1\nscreened  1\noffered   1\nTotal     3\n" }
  })
}

test "a copy under another name is a case, and a hidden folder or a file isn't" with scenarios {
  with_tool(() => {
    add_cases(["received/ada", "received/ada (copy)", "received/.Trash/bo", "offered/cy"])
    add_cases(["archive/ada"])
    write_file("desk/screened/notes.txt", "")
    expect run_command("count moves desk")
      == CommandResult { stdout: "received  2\nscreened  0\noffered   1\nTotal     3\n" }
  })
}

test "there's no count if a stage is missing" with scenarios {
  with_tool(() => {
    add_cases(["received/ada", "offered/di"])
    expect run_command("count moves desk") == refusal(`"desk/screened": no such file or folder`)

    add_cases(["screened/bo"])
    write_file("more", "received -> screened <-> offered -> hired\n")
    expect run_command("count more desk") == refusal(`"desk/hired": no such file or folder`)
  })
}

test "one sweep isn't enough" with scenarios {
  with_tool(() => {
    result = run_command("count moves desk --sweeps 1")
    expect result.exit_code == 2 and result.stderr.contains("has to be at least 2")
  })
}

test "a copied case counts once, and is named safely" with scenarios {
  with_tool(() => {
    add_cases(["received/ada", "screened/bo", "received/c\ny", "offered/c\ny"])
    stdout = """
      received  1 to 2
      screened       1
      offered   0 to 1
      Total          3

      Copied instead of moved:
        c\u{fffd}y: received, offered

      """
    expect run_command("count moves desk") == CommandResult { exit_code: 1, stdout }
  })
}

test "a desk that doesn't settle gets a warning, and its copies are still reported" with scenarios {
  with_tool(() => {
    add_cases(["received/ada", "screened/bo", "offered/cy"])
    tool = start_command("count moves desk --sweeps 2")
    wait(30ms)  // The sweeps come after 20 and 40 ms.
    add_cases(["offered/ada"])

    expect tool.wait_for_exit(10s) == 1
    expect tool.stdout() == """
      received  0 to 1
      screened       1
      offered   1 to 2
      Total          3

      Cases were still moving when the survey ended. One that kept moving back or
      being renamed, or that came or went, may be missed, or counted where it no
      longer is. One that was both renamed and copied may be counted twice.

      Copied instead of moved:
        ada: received, offered

      """
  })
}
