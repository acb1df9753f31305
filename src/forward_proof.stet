// Why a full sweep can't miss a folder that only moves forward.
part of survey

// The calls from `start` on begin with a full sweep, which gave these listings.
spec fn has_sweep_at(
  start: Int,
  stages: [Stage],
  calls: [CallOf<Desk.list>],
  listings: [List<Sighting>],
) -> Bool {
  listings.size == stages.size
    and 0 <= start <= calls.size - stages.size
    and every at, stage in stages {
      calls[start + at].args.stage == stage.name and calls[start + at].result == listings[at]
    }
}

proof fn forward_movers_are_listed(
  start: Int,
  stages: [Stage],
  calls: [CallOf<Desk.list>],
  listings: [List<Sighting>],
) {
  require has_sweep_at(start, stages, calls, listings)

  claim every identity: Identity, track: List<Size> {
    if moves_forward(stages, calls, identity, track) { is_listed(listings, identity) }
  } by {
    sweep_catches_forward_movers(listings, identity, track[start..start + stages.size + 1])
  }
}

// A folder that only moves forward can't get behind a sweep, and can't run past the last stage, so
// it has to sit through one stage's listing. `track[at]` is the stage that it's in once `at` stages
// have been listed.
pub proof fn sweep_catches_forward_movers(
  listings: [List<Sighting>],
  identity: Identity,
  track: [Size],
) {
  require track.size == listings.size + 1
  require every stage in track { stage < listings.size }
  require every at in 0..listings.size { track[at] <= track[at + 1] }

  // This is what `Desk.list` promises.
  require every at, listing in listings {
    if track[at] == at == track[at + 1] {
      any sighting in listing { sighting.identity == identity }
    }
  }

  claim is_listed(listings, identity)

  prove every at in 0..=listings.size { is_listed(listings, identity) or track[at] >= at }
}
