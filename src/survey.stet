// Lists the stages, in the plan's order, while cases move between them.
import tasks
import ./census { Census, Identity, Sighting }
import ./desk { Desk, Stamp }
import ./plan { Stage }

// The most sweeps to make. One alone could miss a case that moves back, and could never settle.
pub type Sweeps = Int where it >= 2, "has to be at least 2"

// If the desk settled, the census is of that one moment. Otherwise it has all that any sweep saw.
pub data Survey { census: Census, is_settled: Bool }

pub fn run(stages: [Stage], max_sweeps: Sweeps) -> Survey {
  // However quiet the desk seems, there's a full sweep and a revisit.
  claim if succeeds {
    sweep(stages) returned _ and revisit(stages, _, _) returned _
  }

  // Unless the desk settles, no folder that any listing had is left out.
  claim if succeeds and not result.is_settled {
    every Desk.list(_) returned listing { result.census.has_all(listing) }
  }

  // No stage is listed until the disk's clock has moved on from the stamps that were last read.
  claim before Desk.list(_) {
    last read_stamps(stages) returned newest and last wait_out_blind_time(newest) returned _
  }

  var stamps = read_stamps(stages)
  wait_out_blind_time(stamps)
  var listings = sweep(stages)
  var seen = Census.of(listings)

  for _ in 1..max_sweeps {
    invariant every listing in listings { seen.has_all(listing) }
    invariant every Desk.list(_) returned listing { seen.has_all(listing) }

    earlier_stamps = replace(edit stamps, read_stamps(stages))
    wait_out_blind_time(stamps)
    var latest = revisit(stages, listings, earlier_stamps)

    // It takes both tests, since a case can dodge two sweeps in a row, and a network disk's stamps
    // may lag.
    if latest == listings and read_stamps(stages) == stamps {
      settled = Survey { census: Census.of(latest), is_settled: true }
      if settled.census.includes(seen) { return settled }

      // A folder seems to have left, but it may be in a stage whose stamp doesn't show it yet.
      latest = sweep(stages)
      if latest == listings { return settled }
    }

    seen.record(latest)
    listings = latest
  }

  Survey { census: seen, is_settled: false }
}

fn read_stamps(stages: [Stage]) -> List<Stamp> { stages.map(stage => Desk.stamp(stage.name)) }

// After this wait, any change to a stage gives it another stamp than it has here.
fn wait_out_blind_time(stamps: [Stamp]) {
  longest = stamps.map(stamp => stamp.blind_time()).max() else return
  if tasks.sleep(longest) is not :woke { panic("nothing cancels a survey") }
}

// Sweeps again, but keeps the listing of a stage that can't hide a case and still has the stamp
// that it had before that listing.
fn revisit(stages: [Stage], listings: [List<Sighting>], stamps: [Stamp]) -> List<List<Sighting>> {
  // Every stage that could hide a case is listed again, and nothing that's seen is thrown away.
  claim if succeeds {
    every stage in stages {
      if stage.can_hide {
        any Desk.list(name) returned _ { name == stage.name }
      }
    }
  }

  claim if succeeds {
    every Desk.list(_) returned listing { result.has(listing) }
  }

  var latest = List<List<Sighting>>()
  for at, stage in stages {
    is_due = stage.can_hide or Desk.stamp(stage.name) != stamps[at]
    latest.push(if is_due { Desk.list(stage.name) } else { listings[at] })
  }

  latest
}

fn sweep(stages: [Stage]) -> List<List<Sighting>> {
  // It lists each stage once, in order, and returns all that it saw.
  claim if succeeds {
    result.size == stages.size == Desk.list.calls.size and every at, call in Desk.list.calls {
      call.args.stage == stages[at].name and call.result == result[at]
    }
  }

  claim if succeeds {
    every Desk.list(_) returned listing { result.has(listing) }
  }

  stages.map(stage => Desk.list(stage.name))
}

// A folder that only moves forward can't get behind a sweep, and can't run past the last stage, so
// it has to sit through one stage's listing. `track[at]` is the stage that it's in once `at` stages
// have been listed.
pub proof fn sweep_catches_forward_movers(
  listings: [List<Sighting>],
  identity: Identity,
  track: [Size],
) {
  require track.size == listings.size + 1
  require every stage in track { stage < listings.size }
  require every at in 0..listings.size { track[at] <= track[at + 1] }

  // This is what `Desk.list` promises.
  require every at, listing in listings {
    if track[at] == at == track[at + 1] {
      any sighting in listing { sighting.identity == identity }
    }
  }

  claim census.is_listed(listings, identity)

  prove every at in 0..=listings.size { census.is_listed(listings, identity) or track[at] >= at }
}
