import ./identity { Identity, Inode }
import ./plan
import ./report
import ./samples { on_roll }
import ./workflow

fn row(name: Str, stage: Str, inode: Int) -> Row { Row { name, stage, folder: on_roll(inode) } }

fn compared(before: [Row], now: [Row]) -> Comparison {
  moves = workflow.parse("received -> hired")
  compare(before, now, Routes(moves, plan.make(moves)), gone => gone.map(_ => :nowhere))
}

fn lines_of(comparison: Comparison) -> List<Text> {
  report.of_comparison(comparison).lines()[2..].map(line => "{line.trim()}")
}

test "a rename and a move share a line, and only a move can be disallowed" {
  renamed = compared([row("ada", "hired", 1)], [row("ada king", "hired", 1)])
  expect lines_of(renamed) == ["ada king: renamed from ada"]
  expect not renamed.needs_attention()

  moved = compared([row("flo", "hired", 1)], [row("flo b", "received", 1)])
  expect lines_of(moved)
    == ["flo b: renamed from flo, moved from hired to received, which isn't allowed"]
  expect moved.needs_attention()
}

test "a case that's renamed, and may no longer be opened, is gone and arrived" {
  folder = roll.lasting_identity(Identity { inode: Inode { device: 1, number: 1 }, born: none }, 2)
  expect lines_of(compared([row("ada", "hired", 1)], [Row { name: "bo", stage: "hired", folder }]))
    == ["ada: gone from hired", "bo: arrived in hired"]
}

test "the lines are in byte order of name, with gone first on a tie" {
  odd = system.decode_file_name([0x80])
  before = [row("é", "hired", 1), row("bo", "hired", 2), row("ada", "hired", 3)]
  now = [row("bo", "hired", 3), row(odd, "hired", 4), row("Cy", "hired", 5)]
  expect lines_of(compared(before, now)) == [
    "Cy: arrived in hired",
    "bo: gone from hired",
    "bo: renamed from ada",
    "\u{fffd}: arrived in hired",
    "é: gone from hired",
  ]
}
