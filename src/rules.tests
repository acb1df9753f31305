// Tries the rules of NOTES.md on generated desks, and judges them by what really happened there.
import ./busy_desk { Action, BusyDesk, DiskClock, Placed, during }
import ./census
import ./desk { Desk }
import ./duplicates
import ./layouts { Layout, Place }
import ./plan { Stage }
import ./survey

type Small = Int where 0 <= it <= 3
type Name = ada | bo | cy

// `pause` is the number of the survey's calls that go by first. `folder` is an inode.
data Step { pause: Small, folder: Small, deed: Deed }
type Deed = drag(to: Place) | duplicate(to: Place) | rename(Name) | delete

fn script(start: [Placed], steps: [Step]) -> List<List<Action>> {
  var folders = copy start, actions = List<(Int, Action)>(), call = 0
  for number, step in steps {
    call += step.pause
    edit folder = folders[step.folder]
    action: Action = match step.deed {
      :drag(stage) => {
        folder.stage = stage
        :put(folder)
      }
      :rename(name) => {
        folder.name = name.name
        :put(folder)
      }
      :duplicate(stage) => :put(Placed { name: folder.name, inode: start.size + number, stage })
      :delete => {
        // The next step for this folder makes a new one, since what's deleted never comes back.
        :delete(replace(edit folder.inode, start.size + number))
      }
    }

    actions.push((call, action))
  }

  during(actions)
}

// Adds a case that goes to and fro all the while.
fn never_settling(take actions: List<List<Action>>) -> List<List<Action>> {
  actions.grow_to(100, [])
  for call in 0..100 {
    actions[call].push(:put(Placed { name: "restless", inode: -1, stage: call % 3 }))
  }

  actions
}

fn four_cases(stages: [Place; 4]) -> List<Placed> {
  List.filled_by(4, inode => Placed { name: "case {inode}", inode, stage: stages[inode] })
}

// The ways in which disks differ.
data Habits { clock: DiskClock, lists_passers_by: Bool }

fn desk_with(habits: Habits, start: [Placed], actions: [List<Action>]) -> BusyDesk {
  var desk = BusyDesk(start, actions)
  desk.clock = habits.clock
  desk.lists_passers_by = habits.lists_passers_by
  desk
}

// The places that are chosen for a subtotal, as their positions in the plan.
fn group_of(stages: [Stage], is_chosen: [Bool; 5]) -> Set<Size> {
  Set.of([0, 1, 2, 3, 4].filter(place => is_chosen[place]).map(place => position(stages, place)))
}

fn position(stages: [Stage], place: Int) -> Size {
  stages.find_where(stage => stage.name == "{place}") else panic("each stage is in the plan")
}

// How often a folder was renamed or moved other than forward, or none if it didn't exist
// throughout.
fn dodges(layout: Layout, history: [List<Placed>], start: Placed) -> Int? {
  var count = 0, before = start
  for state in history {
    now = try state.first_where(folder => folder.inode == start.inode)
    if not layout.leads_on(before.stage, now.stage) or now.name != before.name { count += 1 }
    before = now
  }

  count
}

test "whatever staff do, the survey agrees with the desk's history" (
  layout: Layout,
  habits: Habits,
  places: [Place; 4],
  steps: List<Step>,
  extra_sweeps: Small,
) {
  start = four_cases(places)
  stages = layout.stages()
  sweeps = 2 + extra_sweeps
  var desk = desk_with(habits, start, script(start, steps))
  with Desk = edit desk {
    surveyed = survey.run(stages, sweeps)
    folders = surveyed.census.folders
    cases = surveyed.census.cases()

    // A folder can only be missed by dodging every sweep.
    for folder in start {
      if dodges(layout, Desk.history, folder) is some(count) and count < sweeps {
        expect folders.any((identity, _) => identity.inode.number == folder.inode)
      }
    }

    // A settled survey is exactly right for one moment.
    if surveyed.is_settled {
      expect Desk.history.any(state => {
        state.size == folders.size
          and Set.of(state.map(each => each.name)).size == cases.size
          and state.all(each => {
            folders.get(each.identity()) == census.Folder {
              name: each.name,
              earliest: position(stages, each.stage),
              furthest: position(stages, each.stage),
            }
          })
      })
    }

    // Duplicates are different folders that existed at the same time.
    for duplicate in duplicates.find(stages, surveyed.census) {
      inodes = duplicate.folders.map(folder => folder.identity.inode.number)
      expect Desk.history.any(state => state.count(each => inodes.has(each.inode)) == inodes.size)
    }
  }
}

test "if cases only move forward, the total is exact and the ranges all hold at one moment" (
  layout: Layout,
  habits: Habits,
  places: [Place; 4],
  moves: List<(Small, Small, Small)>,
  extra_sweeps: Small,
  is_chosen: [Bool; 5],
) {
  start = four_cases(places)
  var reached = places, steps = List<Step>()
  for (pause, folder, choice) in moves {
    ways = layout.next(reached[folder])
    if ways.is_empty() { continue }
    reached[folder] = ways[choice % ways.size]
    steps.push(Step { pause, folder, deed: :drag(reached[folder]) })
  }

  var desk = desk_with(habits, start, script(start, steps))
  with Desk = edit desk {
    stages = layout.stages()
    cases = survey.run(stages, 2 + extra_sweeps).census.cases().values()
    expect cases.size == 4
    subtotal = census.count_among(group_of(stages, is_chosen), cases)
    expect Desk.history.any(state => {
      subtotal.low <= state.count(folder => is_chosen[folder.stage]) <= subtotal.high
        and [0, 1, 2, 3, 4].all(stage => {
          count = census.count_in(position(stages, stage), cases)
          count.low <= state.count(folder => folder.stage == stage) <= count.high
        })
    })
  }
}

test "cases that never share a name are counted apart, however names change hands" (
  layout: Layout,
  habits: Habits,
  places: [Place; 4],
  renames: List<(Small, Small, Small)>,
  extra_sweeps: Small,
) {
  // Each case is renamed once at most, to the one name that's free, and may move on as well.
  start = four_cases(places)
  var free = "spare", renamed = Set<Int>(), actions = List<(Int, Action)>()
  var call = 5 * each(0..12)
  for (pause, inode, choice) in renames {
    if not renamed.add(inode) { continue }
    call += pause
    name = replace(edit free, start[inode].name)
    stage = layout.next(places[inode]).get(choice) else places[inode]
    actions.push((call, :put(Placed { name, inode, stage })))
  }

  with Desk = desk_with(habits, start, never_settling(during(actions))) {
    cases = survey.run(layout.stages(), 2 + extra_sweeps).census.cases()
    expect cases.count((name, _) => name != "restless") == 4
  }
}

// The stage that a folder is in, as its position in the plan.
fn position_of(stages: [Stage], state: [Placed], folder: Placed) -> Size {
  now = state.first_where(each => each.inode == folder.inode) else panic("nothing is deleted")
  position(stages, now.stage)
}

test "when cases move back too, the ranges agree with where they really were" (
  layout: Layout,
  habits: Habits,
  places: [Place; 4],
  moves: List<(Small, Small, Place)>,
  extra_sweeps: Small,
) {
  start = four_cases(places)
  stages = layout.stages()
  sweeps = 2 + extra_sweeps
  steps = moves.map(((pause, folder, to)) => Step { pause, folder, deed: :drag(to) })
  var desk = desk_with(habits, start, script(start, steps))
  with Desk = edit desk {
    cases = survey.run(stages, sweeps).census.cases()
    counts = List.filled_by(stages.size, at => census.count_in(at, cases.values()))
    history = copy Desk.history

    // A case that never left a stage is certain there, and one that never came to it isn't.
    for at, count in counts {
      stayed = start.count(folder => history.all(state => position_of(stages, state, folder) == at))
      came = start.count(folder => history.any(state => position_of(stages, state, folder) == at))
      expect stayed <= count.low <= came
    }

    expect counts.sum(count => count.low) <= cases.size <= counts.sum(count => count.high)
    expect cases.size <= 4

    // At one moment, the ranges are all right but for the cases that moved back.
    steady = start.filter(folder => dodges(layout, history, folder) == 0)
    expect history.any(
      state => List
        .filled_by(stages.size, at => {
          there = steady.count(folder => position_of(stages, state, folder) == at)
          counts[at].low - (4 - steady.size) <= there <= counts[at].high
        })
        .all(holds => holds)
    )
  }
}

// A folder in one listing, whose stage is at this position.
data Glimpse { position: Size, inode: Int, name: Text }

// Step 5 of README.md, done slowly. For each case, it returns the stages that the case may be in.
fn possible_stages(glimpses: [Glimpse]) -> List<Set<Int>> {
  var cases = Map<Text, Set<Int>>()
  for one in glimpses {
    same = glimpses.filter(other => other.inode == one.inode)
    edit positions = cases.get_or_insert(same[same.size - 1].name, Set())
    for other in same {
      for between in one.position..=other.position { positions.add(between) }
    }
  }

  cases.values()
}

test "an unsettled survey's ranges are just as wide as its listings call for" (
  layout: Layout,
  habits: Habits,
  places: [Place; 4],
  steps: List<Step>,
  extra_sweeps: Small,
  is_chosen: [Bool; 5],
) {
  start = four_cases(places)
  stages = layout.stages()

  var desk = desk_with(habits, start, never_settling(script(start, steps)))
  with Desk = edit desk {
    surveyed = survey.sweep_until_settled(stages, 2 + extra_sweeps)
    expect not surveyed.is_settled

    var glimpses = List<Glimpse>()
    for call in Desk.list.calls {
      at = stages.find_where(stage => stage.name == call.args.stage) else panic("not a stage")
      for sighting in call.result else [] {
        glimpses.push(Glimpse {
          position: at,
          inode: sighting.identity.inode.number,
          name: sighting.name,
        })
      }
    }

    model = possible_stages(glimpses)
    cases = surveyed.census.cases().values()
    expect cases.size == model.size
    for at in 0..stages.size {
      expect census.count_in(at, cases) == census.Count {
        low: model.count(positions => positions.has(at) and positions.size == 1),
        high: model.count(positions => positions.has(at)),
      }
    }

    group = group_of(stages, is_chosen)
    expect census.count_among(group, cases) == census.Count {
      low: model.count(positions => positions.all(at => group.has(at))),
      high: model.count(positions => positions.any(at => group.has(at))),
    }
  }
}

test "a copied case counts once, and is reported unless one of its folders moves back" (
  layout: Layout,
  habits: Habits,
  places: [Place; 4],
  moves: List<(Small, Small, Place)>,
  extra_sweeps: Small,
) {
  if places[0] == places[1] { return }  // One stage can't have two folders of one name.
  var start = four_cases(places)
  start[1].name = "case 0"

  stages = layout.stages()
  steps = moves.map(((pause, folder, to)) => Step { pause, folder, deed: :drag(to) })
  var desk = desk_with(habits, start, script(start, steps))
  with Desk = edit desk {
    seen = survey.run(stages, 2 + extra_sweeps).census
    copied = duplicates.find(stages, seen).map(duplicate => duplicate.name)
    expect seen.cases().size <= 3
    if start[..2].all(folder => dodges(layout, Desk.history, folder) == 0) {
      expect copied == ["case 0"]
    } else {
      expect copied.is_empty() or copied == ["case 0"]
    }
  }
}

test "a copy that the survey saw is reported, unless one of its folders moves back twice" (
  layout: Layout,
  places: [Place; 4],
  moves: List<(Small, Small, Place)>,
) {
  if places[0] == places[1] { return }  // One stage can't have two folders of one name.
  var start = four_cases(places)
  start[1].name = "case 0"

  stages = layout.stages()
  seen = with Desk = BusyDesk(start, []) { survey.run(stages, 2).census }

  steps = moves.map(((pause, folder, to)) => Step { pause, folder, deed: :drag(to) })
  quiet = List.filled(each(0..20), List<Action>())
  with Desk = BusyDesk(start, quiet + script(start, steps)) {
    copied = duplicates.find(stages, seen).map(duplicate => duplicate.name)
    if start[..2].all(folder => dodges(layout, Desk.history, folder) is some(0 | 1)) {
      expect copied == ["case 0"]
    }
  }
}
