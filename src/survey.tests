import system { FileTime }
import ./busy_desk { BusyDesk, DiskClock, Placed, during }
import ./census { Folder }
import ./identity { Inode }
import ./samples { stages_of }

fn ada_in(stage: Int) -> Placed { Placed { name: "ada", inode: 1, stage } }

fn Survey.folders(self) -> List<Folder> { @census.folders.values() }

fn ada_between(earliest: Size, furthest: Size) -> Folder {
  Folder { name: "ada", earliest, furthest }
}

test "on a quiet desk, only the stages that could hide a case are listed again" {
  with Desk = BusyDesk([ada_in(0)], []) {
    expect run(stages_of("0 -> 1 <-> 2"), 6).is_settled
    expect Desk.list.calls.map(call => call.args.stage).join(" ") == "0 1 2 1 2"
  }
}

test "a quiet stage isn't listed again just because a case has moved elsewhere" {
  with Desk = BusyDesk([ada_in(0)], during([(4, :put(ada_in(2)))])) {
    expect run(stages_of("0 -> 1 -> 2"), 6).is_settled
    expect Desk.list.calls.map(call => call.args.stage).join(" ") == "0 1 2 0 2"
  }
}

test "a case that moves on during every listing is caught at the end" {
  with Desk = BusyDesk([ada_in(0)], during([(3, :put(ada_in(1))), (4, :put(ada_in(2)))])) {
    expect run(stages_of("0 -> 1 -> 2"), 2).folders() == [ada_between(2, 2)]
  }
}

test "a case that's seen in two stages has a range, until the desk settles" {
  (sweeps, earliest) = each((2, 0), (3, 2))
  with Desk = BusyDesk([ada_in(0)], during([(4, :put(ada_in(2)))])) {
    survey = run(stages_of("0 -> 1 -> 2"), sweeps)
    expect survey.folders() == [ada_between(earliest, 2)]
    expect survey.is_settled == (sweeps == 3)
  }
}

test "a case that moves back is found, whenever it moves, and even if no stamp shows it" {
  var desk = BusyDesk([ada_in(1)], during([(each(0..12), :put(ada_in(0)))]))
  if each(false, true) { desk.stuck_stamps = [0, 1] }
  with Desk = edit desk {
    expect run(stages_of("0 <-> 1"), each(2, 6)).census.cases().keys() == ["ada"]
  }
}

test "a case that moves on to a stage whose stamp lags isn't taken to have left" {
  var desk = BusyDesk([ada_in(0)], during([(each(0..12), :put(ada_in(1)))]))
  desk.stuck_stamps = [1]
  with Desk = edit desk {
    survey = run(stages_of("0 -> 1"), 6)
    expect survey.is_settled
    expect survey.census.cases().keys() == ["ada"]
  }
}

test "two sweeps that a case has dodged alike don't settle the desk" {
  script = during([(3, :put(ada_in(0))), (6, :put(ada_in(1))), (7, :put(ada_in(0)))])
  with Desk = BusyDesk([ada_in(1)], script) {
    expect run(stages_of("0 <-> 1"), 6).folders() == [ada_between(0, 0)]
    expect Desk.list.calls[..4].all(call => call.result == [])
  }
}

test "a move that isn't allowed is noticed by the stamps" {
  with Desk = BusyDesk([ada_in(1)], during([(3, :put(ada_in(0)))])) {
    expect run(stages_of("0 -> 1"), 6).folders() == [ada_between(0, 0)]
  }
}

test "a change just after another isn't lost in the same tick of the clock" {
  script = during([(0, :put(Placed { ..ada_in(0), name: "new" })), (1, :put(ada_in(0)))])
  var desk = BusyDesk([], script)
  desk.clock = each(DiskClock.all)
  with Desk = edit desk {
    expect run(stages_of("0"), 6).folders() == [ada_between(0, 0)]
  }
}

test "a revisit also waits for the clock to tick" {
  // She's renamed during both sweeps, so only the stamps tell them apart.
  script = during([(1, :put(Placed { ..ada_in(0), name: "new" })), (4, :put(ada_in(0)))])
  var desk = BusyDesk([ada_in(0)], script)
  desk.clock = each(DiskClock.all)
  with Desk = edit desk {
    expect run(stages_of("0"), 6).folders() == [ada_between(0, 0)]
    expect Desk.list.calls[..2].all(call => call.result == [])
  }
}

// How long the survey waits for stamps that have these fractions of a second.
fn wait_for(nanos: [Int]) -> Duration {
  start = Clock.monotonic()
  wait_out_blind_time(nanos.map(part => Stamp {
    inode: Inode { device: 1, number: 1 },
    changed: FileTime.from_seconds(7, part),
  }))

  Clock.monotonic() - start
}

test "the wait is for the coarsest of the stages' clocks" {
  expect wait_for([1, 500_000_000]) == 20ms
  expect wait_for([1, 0, 1]) == 2020ms
}

test "a case that's deleted isn't counted once the desk settles" {
  with Desk = BusyDesk([ada_in(0)], during([(2, :delete(1))])) {
    survey = run(stages_of("0"), 6)
    expect survey.is_settled and survey.folders().is_empty()
  }
}

test "a case that takes the name that another has given up is still a case of its own" {
  bo = Placed { name: "bo", inode: 2, stage: 1 }
  call = each(0..12)
  script = during([
    (call, :put(Placed { ..ada_in(0), name: "ada king" })),
    (call, :put(Placed { ..bo, name: "ada" })),
  ])

  with Desk = BusyDesk([ada_in(0), bo], script) {
    expect run(stages_of("0 -> 1"), 2).census.cases().size == 2
  }
}
