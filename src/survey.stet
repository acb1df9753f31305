// Lists the stages, in the plan's order, while cases move between them.
import ./census { Census, Folder, Identity, Sighting }
import ./desk { Desk }
import ./plan { Stage }

// `cases` has each case's folders, by its name.
pub data Survey { cases: Map<Text, List<Folder>> }

pub fn run(stages: [Stage]) -> Survey {
  var seen = Census()
  seen.record(sweep(stages))
  Survey { cases: seen.cases() }
}

fn sweep(stages: [Stage]) -> List<List<Sighting>> {
  // It lists each stage once, in order, and returns all that it saw.
  claim if succeeds {
    result.size == stages.size == Desk.list.calls.size and every at, call in Desk.list.calls {
      call.args.stage == stages[at].name and call.result == result[at]
    }
  }

  stages.map(stage => Desk.list(stage.name))
}

// A folder that only moves forward can't get behind a sweep, and can't run past the last stage, so
// it has to sit through one stage's listing. `track[at]` is the stage that it's in once `at` stages
// have been listed.
pub proof fn sweep_catches_forward_movers(
  listings: [List<Sighting>],
  identity: Identity,
  track: [Size],
) {
  require track.size == listings.size + 1
  require every stage in track { stage < listings.size }
  require every at in 0..listings.size { track[at] <= track[at + 1] }

  // This is what `Desk.list` promises.
  require every at, listing in listings {
    if track[at] == at == track[at + 1] {
      any sighting in listing { sighting.identity == identity }
    }
  }

  claim census.is_listed(listings, identity)

  prove every at in 0..=listings.size { census.is_listed(listings, identity) or track[at] >= at }
}
