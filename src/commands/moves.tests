// Reading the moves, and the plan that they give.
import server/scenarios { CommandResult, run_command, write_file }
import /src/main { add_cases, four_cases, refusal, with_tool }

test "plan shows the order and the revisits" with scenarios {
  with_tool(() => {
    expect run_command("plan moves")
      == CommandResult { stdout: "1  received\n2  screened  revisited\n3  offered   revisited\n" }
  })
}

test "the moves may branch, and have CR LF, an indented comment and a lone stage" with scenarios {
  with_tool(() => {
    chains = "received -> screened <-> offered -> hired\r\nreceived -> rejected\r\n"
    write_file("moves", "{chains}  # Not in use yet\r\non hold\r\n")
    stdout = """
      1  received
      2  screened  revisited
      3  offered   revisited
      4  hired     revisited
      5  rejected
      6  on hold

      """
    expect run_command("plan moves") == CommandResult { stdout }
  })
}

test "a name may have a dash or a later #, and a comment may have anything" with scenarios {
  with_tool(() => {
    comment = "# Hiring --> 2027 → onward\n"
    write_file("moves", "{comment}received->x-ray -> interview #2 -> grade A- -> offered\n")
    stdout = "1  received\n2  x-ray\n3  interview #2\n4  grade A-\n5  offered\n"
    expect run_command("plan moves") == CommandResult { stdout }
  })
}

test "moves that can't be used are refused" with scenarios {
  with_tool(() => {
    expect run_command("plan lost") == refusal("\"lost\": no such file or folder")

    write_file("moves", "a -> b\nb => c")
    expect run_command("plan moves")
      == refusal("line 2 of the moves: the arrows are ->, <- and <->")

    write_file("moves", "a -> b -> a")
    expect run_command("plan moves") == refusal(
      `the forward moves "b -> a -> b" go in a circle, so write one of them as a move back, with <-`
    )
  })
}

test "a move back that's written as a forward one is refused" with scenarios {
  with_tool(() => {
    write_file("moves", "received -> screened -> offered\noffered -> screened\n")
    result = run_command("plan moves")
    expect result.exit_code == 2 and result.stdout == "" and result.stderr.contains("circle")
  })
}

test "a slip in an arrow is refused" with scenarios {
  with_tool(() => {
    write_file("moves", "# Hiring\nreceived -> screened\nscreened --> offered\n")
    expect run_command("plan moves")
      == refusal("line 3 of the moves: the arrows are ->, <- and <->")

    write_file("moves", "received → screened\n")
    expect run_command("plan moves")
      == refusal("line 1 of the moves: the arrows are ->, <- and <->")
  })
}

test "a stage that would make a line a comment is refused" with scenarios {
  with_tool(() => {
    write_file("moves", "received -> screened\nscreened -> #2 interview\n#2 interview -> offered\n")
    add_cases(four_cases)
    add_cases(["#2 interview/ed"])
    expect run_command("count moves desk") == refusal(
      "line 2 of the moves: a stage can't begin with #, and a comment takes a whole line"
    )
  })
}
