// The rows that --subtotal adds.
import io
import server/scenarios { CommandResult, read_file, run_command, start_command, wait, write_file }
import /src/main { add_cases, header, refusal, with_tool }

const hiring = "received -> screened <-> offered -> hired\n"

fn with_six_cases(scene: fn()) {
  with_tool(() => {
    write_file("moves", hiring)
    add_cases(["received/ada", "received/bo", "screened/cy"])
    add_cases(["offered/di", "offered/ed", "hired/flo"])
    scene()
  })
}

test "a subtotal is one more row, after Total" with scenarios {
  with_six_cases(() => {
    stdout = """
      received     2
      screened     1
      offered      2
      hired        1
      Total        6
      in progress  3

      """
    expect run_command("count moves desk --subtotal 'in progress=screened,offered'")
      == CommandResult { stdout }
  })
}

test "subtotals come in the order given, and may overlap" with scenarios {
  with_tool(() => {
    write_file("moves", "{hiring}screened -> rejected\n")
    add_cases(["received/ada", "received/bo", "screened/cy", "offered/di", "offered/ed"])
    add_cases(["rejected/gus", "rejected/hal"])
    write_file("desk/hired/notes.txt", "")
    options = "--subtotal ' open = offered , received,screened ' --subtotal closed=rejected,hired"
      + " --subtotal ends=received,rejected --subtotal won=hired"
    stdout = """
      received  2
      screened  1
      offered   2
      hired     0
      rejected  2
      Total     7
      open      5
      closed    2
      ends      4
      won       0

      """
    expect run_command("count moves desk {options}") == CommandResult { stdout }
  })
}

test "a copied case counts once in a subtotal, and widens one that it may be outside"
    with scenarios {
  with_six_cases(() => {
    add_cases(["hired/di"])
    (request, row) = each(
      ("early=received,screened", "early          3"),
      ("late=offered,hired", "late           3"),
      ("open=screened,offered", "open      2 to 3"),
      ("all=received,screened,offered,hired", "all            6"),
    )

    stdout = """
      received       2
      screened       1
      offered   1 to 2
      hired     1 to 2
      Total          6
      {row}

      Copied instead of moved:
        di: offered, hired

      """
    expect run_command("count moves desk --subtotal {request}")
      == CommandResult { exit_code: 1, stdout }
  })
}

test "a copied case may be certain in one subtotal, and in doubt in the next" with scenarios {
  with_tool(() => {
    add_cases(["received/ada", "received/bo", "screened/cy", "offered/cy", "offered/di"])
    options = "--subtotal open=screened,offered --subtotal early=received,screened"
    stdout = """
      received       2
      screened  0 to 1
      offered   1 to 2
      Total          4
      open           2
      early     2 to 3

      Copied instead of moved:
        cy: screened, offered

      """
    expect run_command("count moves desk {options}") == CommandResult { exit_code: 1, stdout }
  })
}

test "a moving case counts once in a subtotal, which comes before the warning" with scenarios {
  with_six_cases(() => {
    options = "--subtotal open=received,screened,offered --subtotal ends=received,offered"
    tool = start_command("count moves desk --sweeps 2 {options}")
    wait(30ms)  // The sweeps come after 20 and 40 ms.
    io.rename("desk/received/ada", "desk/offered/ada", durable: false)

    expect tool.wait_for_exit(10s) == 0
    expect tool.stdout() == """
      received  1 to 2
      screened  1 to 2
      offered   2 to 3
      hired          1
      Total          6
      open           5
      ends      3 to 4

      Cases were still moving when the survey ended. One that kept moving back or
      being renamed, or that came or went, may be missed, or counted where it no
      longer is. One that was both renamed and copied may be counted twice.

      """
  })
}

test "a subtotal changes neither the comparison nor the roll" with scenarios {
  with_six_cases(() => {
    write_file(
      "roll.csv",
      "{header}ada,received,\ncy,received,\ndi,offered,\ned,offered,\nflo,hired,\n",
    )
    options = "--since roll.csv --subtotal 'in progress=screened,offered' --save roll.csv"
    stdout = """
      received     2
      screened     1
      offered      2
      hired        1
      Total        6
      in progress  3

      Since the roll: 5 before, 1 arrived, 0 gone, 6 now
        bo: arrived in received
        cy: moved from received to screened

      """
    expect run_command("count moves desk {options}") == CommandResult { stdout }
    expect run_command("count moves desk --save plain.csv").exit_code == 0
    expect read_file("roll.csv") == read_file("plain.csv")
  })
}

test "a label may be any text, and is shown safely" with scenarios {
  with_six_cases(() => {
    (label, row) = each(
      ("a\nb\u{1b}", "a\u{fffd}b\u{fffd}      1"),
      ("a\u{200e}b", "a\u{fffd}b       1"),
      ("採用", "採用      1"),
      ("-won-", "-won-     1"),
    )

    expect run_command("count moves desk --subtotal '{label}=hired'").stdout
      .ends_with("Total     6\n{row}\n")
  })
}

test "a faulty subtotal gives no report, and nothing is saved" with scenarios {
  with_six_cases(() => {
    add_cases(["interviewed/gus"])
    (request, problem) = each(
      ("screened,offered", "it has to be LABEL=STAGE,STAGE"),
      ("=hired", "the label is empty"),
      ("open=screened,", "a stage is empty"),
      ("in progress=screened,interviewed", "the moves don't name the stage interviewed"),
      ("in progress=screened,offered,screened", "the stage screened is listed twice"),
      ("Total=hired", "another row is already called Total"),
      ("hired=offered,hired", "another row is already called hired"),
      ("won=offered", "another row is already called won"),
    )

    expect run_command(
      "count moves desk --save roll.csv --subtotal won=hired --subtotal '{request}'"
    ) == refusal("the subtotal \"{request}\": {problem}")
    expect read_file("roll.csv") is none
  })
}
