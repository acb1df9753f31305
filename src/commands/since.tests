// What --since says has changed, and the rolls that it reads.
import io
import server/scenarios { CommandResult, read_file, run_command, start_command, wait, write_file }
import /src/main { add_cases, header, refusal, since, with_tool }

test "one file is read and then saved, even with exit code 1" with scenarios {
  with_tool(() => {
    add_cases(["received/ada", "received/King, Bo", "screened/cy", "offered/di"])
    expect run_command("count moves desk --save roll.csv").exit_code == 0

    add_cases(["received/ed", "offered/cy"])
    stdout = """
      received       3
      screened  0 to 1
      offered   1 to 2
      Total          5

      Copied instead of moved:
        cy: screened, offered

      Since the roll: 4 before, 1 arrived, 0 gone, 5 now
        ed: arrived in received

      """
    expect run_command("count moves desk --since roll.csv --save roll.csv")
      == CommandResult { exit_code: 1, stdout }
    expect run_command("count moves desk --since roll.csv").stdout
      .ends_with("Since the roll: 5 before, 0 arrived, 0 gone, 5 now\n")
  })
}

test "a move is allowed if any chain of moves makes it" with scenarios {
  with_tool(() => {
    write_file("moves", "received -> screened <-> offered -> hired\nscreened -> rejected\n")
    add_cases(["hired/ada", "rejected/bo", "received/cy", "screened/di", "screened/ed"])
    add_cases(["offered/flo"])
    expected = """
      Since the roll: 5 before, 1 arrived, 0 gone, 6 now
        ada: moved from received to hired
        bo: moved from offered to rejected
        cy: moved from hired to received, which isn't allowed
        ed: moved from offered to screened
        flo: arrived in offered

      """
    expect since("ada,received,\nbo,offered,\ncy,hired,\ndi,screened,\ned,offered,\n")
      == (1, expected)
  })
}

test "changes are named safely" with scenarios {
  with_tool(() => {
    add_cases(["received/a\nda", "screened/bo", "offered/cy"])
    expected = """
      Since the roll: 2 before, 1 arrived, 0 gone, 3 now
        a\u{fffd}da: arrived in received
        bo: moved from on\u{fffd}hold to screened

      """
    expect since("bo,on\thold,\ncy,offered,\ncy,offered,\n") == (0, expected)
  })
}

test "an unsettled survey is compared and saved, under its warning" with scenarios {
  with_tool(() => {
    add_cases(["received/ada", "screened/bo", "offered/cy"])
    write_file("roll.csv", "{header}bo,received,\ncy,offered,\nada,screened,\n")
    tool = start_command("count moves desk --sweeps 2 --since roll.csv --save roll.csv")
    wait(30ms)  // The sweeps come after 20 and 40 ms.
    io.rename("desk/screened/bo", "desk/offered/bo", durable: false)
    io.rename("desk/received/ada", "desk/offered/ada", durable: false)

    expect tool.wait_for_exit(10s) == 0
    ending = """
      may be counted twice.

      Since the roll: 3 before, 0 arrived, 0 gone, 3 now
        bo: moved from received to screened or offered

      """
    expect tool.stdout().ends_with(ending)
    expect read_file("roll.csv")
      == "{header}ada,received,\nada,screened,\nada,offered,\nbo,screened,\nbo,offered,\ncy,offered,\n"
  })
}

test "a spreadsheet's roll may be in any order, and have stages that aren't named" with scenarios {
  with_tool(() => {
    add_cases(["received/ada", "screened/cy", `offered/King, "Bo"`])
    bo = `"King, ""Bo"""`
    rows = "cy,offered,\r\n{bo},screened,\r\nada,on hold,\r\ncy,screened,\r\n{bo},received,\r\n"
    write_file("roll.csv", "\u{feff}case,stage,folder\r\n{rows}")
    stdout = """
      received  1
      screened  1
      offered   1
      Total     3

      Since the roll: 3 before, 0 arrived, 0 gone, 3 now
        King, "Bo": moved from received or screened to offered
        ada: moved from on hold to received

      """
    expect run_command("count moves desk --since roll.csv") == CommandResult { stdout }
  })
}

test "a roll with CR line ends may have a line feed in a name" with scenarios {
  with_tool(() => {
    write_file("moves", "received\n")
    add_cases(["received/a\nb"])
    write_file("roll.csv", "case,stage,folder\r\"a\nb\",received,\r")
    stdout = "received  1\nTotal     1\n\nSince the roll: 1 before, 0 arrived, 0 gone, 1 now\n"
    expect run_command("count moves desk --since roll.csv") == CommandResult { stdout }
  })
}

test "a missing or malformed roll gives no report, and nothing is saved" with scenarios {
  with_tool(() => {
    add_cases(["received/ada", "screened/bo", "offered/cy"])
    command = "count moves desk --since roll.csv --save roll.csv"
    expect run_command(command) == refusal(`"roll.csv": no such file or folder`)
    expect read_file("roll.csv") is none

    write_file("roll.csv", "{header}ada,received,\nbo\n")
    expect run_command(command) == refusal("line 3 of the roll: a row has to have three cells")
    expect read_file("roll.csv") == "{header}ada,received,\nbo\n"
  })
}
