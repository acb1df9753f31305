// The tests in commands/ use these helpers to run the real main on a simulated machine.
import server/scenarios { CommandResult, main_host, run_command, write_file }

pub fn with_tool(scene: fn()) {
  moves = "received -> screened <-> offered\n"
  scenarios.run(main, autostart: false, files: [("moves", moves)], scene)
}

pub fn refusal(message: Str) -> CommandResult {
  CommandResult { exit_code: 2, stderr: "headcount: {message}\n" }
}

pub fn add_cases(paths: [Str]) {
  for path in paths { write_file("desk/{path}/cv.txt", "") }
}

pub const four_cases: List<Str> = ["received/ada", "received/bo", "screened/cy", "offered/di"]
pub const four_counted = "received  2\nscreened  1\noffered   1\nTotal     4\n"

pub const header = "case,stage,folder\n"

// The exit code, and what follows the usual report.
pub fn since(rows: Str) -> (Int, Text) {
  write_file("roll.csv", header + rows)
  usual = run_command("count moves desk").stdout
  result = run_command("count moves desk --since roll.csv")
  expect result.stderr == ""
  (
    result.exit_code,
    result.stdout.strip_prefix("{usual}\n") else panic("the usual report is first"),
  )
}

// The test runs once for each of the command's calls to the disk, with that call failing. The
// command mustn't make more than `max_calls`, or some would be left out.
pub fn run_with_each_disk_error(command: Str, max_calls: Int) -> CommandResult {
  calls_before_failure = each(0..=max_calls)
  main_host().edit_disk(disk => { disk.failing_calls = [calls_before_failure] })
  result = run_command(command)
  main_host().edit_disk(disk => {
    if calls_before_failure == max_calls { expect disk.failing_calls.size == 1 }
    disk.failing_calls = []
  })

  result
}

test "six sweeps are allowed, unless the user says otherwise" {
  options = CountOptions {}
  expect options.sweeps == 6
}
