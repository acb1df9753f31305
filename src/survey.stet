// Lists the stages, in the plan's order, while cases move between them.
part forward_proof

import tasks
import ./census { Census, Sighting, is_listed, is_listed_as, lists, lists_as }
import ./desk { Desk, Stamp }
import ./identity { Identity }
import ./plan { Stage }

// How many sweeps the desk has to settle in. One alone could miss a case that moves back.
pub type Sweeps = Int where it >= 2, "has to be at least 2"

// If the desk settled, the census is of that one moment. Otherwise it has all that any sweep saw.
pub data Survey { census: Census, is_settled: Bool }

pub fn run(stages: [Stage], max_sweeps: Sweeps) -> Survey {
  // It has the folders that the sweeps found, in the stages where they found them.
  claim if succeeds {
    last sweep_until_settled(stages, max_sweeps) returned swept
      and result.is_settled == swept.is_settled
      and result.census.only_differs_in_names(swept.census)
      and if swept.is_settled { identical(result, swept) }
  }

  // No folder is given a name that no listing showed.
  claim if succeeds { is_as_listed(stages, result.census) }

  // On a moving desk, folders are only one case if the last full sweep has no other name for them.
  claim if succeeds and not result.is_settled {
    every identity, folder in result.census.folders {
      if result.census.shares_name(identity) {
        last sweep(stages) returned listings
          and if is_listed(listings, identity) { is_listed_as(listings, folder.name, identity) }
      }
    }
  }

  var survey = sweep_until_settled(stages, max_sweeps)

  // These names were seen at different times, so one folder may just have taken over another's.
  if not survey.is_settled and not survey.census.shared_names().is_empty() {
    survey.census.correct_names(Census.of(sweep(stages)))
  }

  survey
}

pub fn sweep_until_settled(stages: [Stage], max_sweeps: Sweeps) -> Survey {
  // However quiet the desk seems, there's a full sweep and a revisit.
  claim if succeeds {
    sweep(stages) returned _ and revisit(stages, _, _) returned _
  }

  // Settled or not, a folder that's there throughout and only moves forward is never missed.
  claim every identity: Identity, track: List<Size> {
    if succeeds and moves_forward(stages, Desk.list.calls, identity, track) {
      result.census.folders.has(identity)
    }
  }

  // A settled survey has just what its last revisit returned.
  claim if succeeds and result.is_settled {
    last revisit(stages, _, _) returned newest and identical(result.census, Census.of(newest))
  }

  // Unless the desk settles, no folder that any listing had is left out.
  claim if succeeds and not result.is_settled {
    every Desk.list(_) returned listing { result.census.has_all(listing) }
  }

  // And each of those counts toward the stage that listed it.
  claim if succeeds and not result.is_settled { spans_every_listing(stages, result.census) }

  // Settled or not, no folder is put in a stage, or given a name, that no listing showed.
  claim if succeeds { is_as_listed(stages, result.census) }

  // No stage is listed before the wait for the stamps that were last read.
  claim before Desk.list(_) {
    last read_stamps(stages) returned newest and last wait_out_blind_time(newest) returned _
  }

  var stamps = read_stamps(stages)
  wait_out_blind_time(stamps)
  var listings = sweep(stages)
  var seen = Census.of(listings)
  spec first = listings

  for _ in 1..max_sweeps {
    // The first sweep caught every forward mover, and `seen` never loses a folder.
    invariant has_sweep_at(0, stages, Desk.list.calls, first)
    invariant every identity: Identity {
      if is_listed(first, identity) { seen.folders.has(identity) }
    }

    invariant are_listings_of(stages, listings)
    invariant every at, listing in listings { seen.spans_all(at, listing) }

    // `seen` has all that the listings showed, and no more.
    invariant spans_every_listing(stages, seen)
    invariant is_as_listed(stages, seen)

    earlier_stamps = replace(edit stamps, read_stamps(stages))
    wait_out_blind_time(stamps)
    var latest = revisit(stages, listings, earlier_stamps)

    // It takes both tests, since a case can dodge two sweeps in a row, and a network disk's stamps
    // may lag.
    if latest == listings and read_stamps(stages) == stamps {
      settled = Survey { census: Census.of(latest), is_settled: true }
      proof forward_movers_are_listed(0, stages, Desk.list.calls, first)
      if settled.census.includes(seen) { return settled }

      // A folder seems to have left, but it may be in a stage whose stamp doesn't show it yet.
      spec start = Desk.list.calls.size
      latest = sweep(stages)
      proof forward_movers_are_listed(start, stages, Desk.list.calls, latest)
      if latest == listings { return settled }
    }

    prove every Desk.list(name) returned listing {
      any at, stage in stages {
        stage.name == name and (seen.spans_all(at, listing) or latest[at] == listing)
      }
    }

    spec earlier = seen
    seen.record(latest)
    prove every at in 0..stages.size {
      every listing: List<Sighting> {
        if earlier.spans_all(at, listing) { seen.spans_all(at, listing) }
      }
    }

    listings = latest
  }

  proof forward_movers_are_listed(0, stages, Desk.list.calls, first)
  Survey { census: seen, is_settled: false }
}

// The folder is on the desk for all of these listings, and never moves to an earlier stage.
// `track[at]` is the stage that it's in once `at` of them have ended.
spec fn moves_forward(
  stages: [Stage],
  calls: [CallOf<Desk.list>],
  identity: Identity,
  track: [Size],
) -> Bool {
  track.size == calls.size + 1
    and (every stage in track { stage < stages.size })
    and (every at in 0..calls.size { track[at] <= track[at + 1] })
    // This is what `Desk.list` promises, and all that's assumed of the disk.
    and every at, call in calls {
      if track[at] == track[at + 1] and stages[track[at]].name == call.args.stage {
        call.result is some(listing) and lists(listing, identity)
      }
    }
}

spec fn spans_every_listing(stages: [Stage], seen: Census) -> Bool {
  every Desk.list(name) returned listing {
    any at, stage in stages { stage.name == name and seen.spans_all(at, listing) }
  }
}

spec fn is_as_listed(stages: [Stage], seen: Census) -> Bool {
  every identity, folder in seen.folders {
    was_seen_in(stages, folder.earliest, identity)
      and was_seen_in(stages, folder.furthest, identity)
      and any Desk.list(_) returned listing { lists_as(listing, folder.name, identity) }
  }
}

spec fn was_seen_in(stages: [Stage], at: Size, identity: Identity) -> Bool {
  at < stages.size
    and any Desk.list(name) returned listing {
      name == stages[at].name and lists(listing, identity)
    }
}

// Each listing is one that the desk gave for the stage at its position.
spec fn are_listings_of(stages: [Stage], listings: [List<Sighting>]) -> Bool {
  listings.size == stages.size and every at, stage in stages {
    any Desk.list(name) returned listing { name == stage.name and listing == listings[at] }
  }
}

// Each listing that the desk gave is at its stage's position.
spec fn holds_every_listing(stages: [Stage], listings: [List<Sighting>]) -> Bool {
  listings.size == stages.size
    and every Desk.list(name) returned listing {
      any at, stage in stages { stage.name == name and listings[at] == listing }
    }
}

fn read_stamps(stages: [Stage]) -> List<Stamp> { stages.map(stage => Desk.stamp(stage.name)) }

// After this wait, any change to a stage gives it another stamp than it has here.
fn wait_out_blind_time(stamps: [Stamp]) {
  longest = stamps.map(stamp => stamp.blind_time()).max() else return
  if tasks.sleep(longest) is not :woke { panic("nothing cancels a survey") }
}

// Sweeps again, but keeps the listing of a stage that can't hide a case and still has the stamp
// that it had before that listing.
fn revisit(stages: [Stage], listings: [List<Sighting>], stamps: [Stamp]) -> List<List<Sighting>> {
  // Every stage that could hide a case is listed again, and nothing that's seen is thrown away.
  claim if succeeds {
    every stage in stages {
      if stage.can_hide {
        any Desk.list(name) returned _ { name == stage.name }
      }
    }
  }

  claim if succeeds { holds_every_listing(stages, result) }

  // Each stage has a new listing, or else its own old one.
  claim if succeeds {
    every at, stage in stages {
      listings.get(at) == result[at]
        or any Desk.list(name) returned listing { name == stage.name and listing == result[at] }
    }
  }

  var latest = List<List<Sighting>>()
  for at, stage in stages {
    is_due = stage.can_hide or Desk.stamp(stage.name) != stamps[at]
    latest.push(if is_due { Desk.list(stage.name) } else { listings[at] })
  }

  latest
}

fn sweep(stages: [Stage]) -> List<List<Sighting>> {
  // It lists each stage once, in order, and returns all that it saw.
  claim if succeeds {
    result.size == stages.size == Desk.list.calls.size and every at, call in Desk.list.calls {
      call.args.stage == stages[at].name and call.result == result[at]
    }
  }

  claim if succeeds {
    holds_every_listing(stages, result) and are_listings_of(stages, result)
  }

  stages.map(stage => Desk.list(stage.name))
}
