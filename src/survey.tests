import ./busy_desk { Action, BusyDesk, Placed }
import ./plan
import ./workflow

fn stages_of(moves: Str) -> List<Stage> { plan.make(workflow.parse(moves)) }

fn ada_in(stage: Int) -> Placed { Placed { name: "ada", inode: 1, stage } }

test "a case that moves on during every listing is caught at the end" {
  with Desk = BusyDesk([ada_in(0)], [[:put(ada_in(1))], [:put(ada_in(2))]]) {
    expect run(stages_of("0 -> 1 -> 2")).cases.keys() == ["ada"]
  }
}

test "a case that's seen in two stages is counted once" {
  with Desk = BusyDesk([ada_in(0)], [[], [:put(ada_in(2))]]) {
    expect run(stages_of("0 -> 1 -> 2")).cases.values()
      == [[Folder { name: "ada", earliest: 0, furthest: 2 }]]
  }
}
