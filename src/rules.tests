// Tries the rules of NOTES.md on generated desks, and judges them by what really happened there.
import ./busy_desk { Action, BusyDesk, DiskClock, Placed, during }
import ./census
import ./desk { Desk }
import ./duplicates
import ./layouts { Layout, Place, all_places }
import ./plan { Stage }
import ./survey

type Small = Int where 0 <= it <= 3
type Name = ada | bo | cy

// A desk of four cases before staff act, how its disk behaves, and how long its survey may go on.
data Setup {
  layout: Layout,
  places: [Place; 4],
  clock: DiskClock,
  lists_passers_by: Bool,
  extra_sweeps: Small,
}

fn Setup.sweeps(self) -> survey.Sweeps { 2 + @extra_sweeps }

fn Setup.folders(self) -> List<Placed> {
  List.filled_by(4, inode => Placed { name: "case {inode}", inode, stage: @places[inode] })
}

// The second folder is a copy of the first, unless they're in one stage and so can't share a name.
fn Setup.folders_with_a_copy(self) -> List<Placed>? {
  if @places[0] == @places[1] { return none }
  var folders = @folders()
  folders[1].name = folders[0].name
  folders
}

fn Setup.desk(self, start: [Placed], actions: [List<Action>]) -> BusyDesk {
  var desk = BusyDesk(start, actions)
  desk.clock = @clock
  desk.lists_passers_by = @lists_passers_by
  desk
}

// `pause` is the number of the survey's calls that go by first. `folder` is an inode.
data Step { pause: Small, folder: Small, handling: Handling }
type Handling = drag(to: Place) | duplicate(to: Place) | rename(Name) | delete

// A step's pause and folder, and where that's dragged to.
type Drag = (Small, Small, Place)

fn steps_of(drags: [Drag]) -> List<Step> {
  drags.map(((pause, folder, to)) => Step { pause, folder, handling: :drag(to) })
}

fn script(start: [Placed], steps: [Step]) -> List<List<Action>> {
  var folders = copy start, actions = List<(Int, Action)>(), call = 0
  for number, step in steps {
    call += step.pause
    edit folder = folders[step.folder]
    action: Action = match step.handling {
      :drag(stage) => {
        folder.stage = stage
        :put(folder)
      }
      :rename(name) => {
        folder.name = name.name
        :put(folder)
      }
      :duplicate(stage) => :put(Placed { name: folder.name, inode: start.size + number, stage })
      :delete => {
        // The next step for this folder makes a new one, since what's deleted never comes back.
        :delete(replace(edit folder.inode, start.size + number))
      }
    }

    actions.push((call, action))
  }

  during(actions)
}

// Adds a case that goes to and fro all the while.
fn never_settling(take actions: List<List<Action>>) -> List<List<Action>> {
  actions.grow_to(100, [])
  for call in 0..100 {
    actions[call].push(:put(Placed { name: "restless", inode: -1, stage: call % 3 }))
  }

  actions
}

// The places that are chosen for a subtotal, as their positions in the plan.
fn group_of(stages: [Stage], is_chosen: [Bool; 5]) -> Set<Size> {
  Set.of(all_places.filter(place => is_chosen[place]).map(place => position(stages, place)))
}

fn position(stages: [Stage], place: Int) -> Size {
  stages.find_where(stage => stage.name == "{place}") else panic("each stage is in the plan")
}

// How often a folder was renamed or moved other than forward, or none if it didn't exist
// throughout.
fn dodges(layout: Layout, history: [List<Placed>], start: Placed) -> Int? {
  var count = 0, before = start
  for state in history {
    now = try state.first_where(folder => folder.inode == start.inode)
    if not layout.leads_on(before.stage, now.stage) or now.name != before.name { count += 1 }
    before = now
  }

  count
}

test "whatever staff do, the survey agrees with the desk's history" (
  setup: Setup,
  steps: List<Step>,
) {
  start = setup.folders()
  stages = setup.layout.stages()
  with Desk = setup.desk(start, script(start, steps)) {
    surveyed = survey.run(stages, setup.sweeps())
    folders = surveyed.census.folders
    cases = surveyed.census.cases()

    // A folder can only be missed by dodging every sweep.
    for folder in start {
      if dodges(setup.layout, Desk.history, folder) is some(count) and count < setup.sweeps() {
        expect folders.any((identity, _) => identity.inode.number == folder.inode)
      }
    }

    // A settled survey is exactly right for one moment.
    if surveyed.is_settled {
      expect Desk.history.any(state => {
        state.size == folders.size
          and Set.of(state.map(each => each.name)).size == cases.size
          and state.all(each => {
            folders.get(each.identity()) == census.Folder {
              name: each.name,
              earliest: position(stages, each.stage),
              furthest: position(stages, each.stage),
            }
          })
      })
    }

    // Duplicates are different folders that existed at the same time.
    for duplicate in duplicates.find(stages, surveyed.census) {
      inodes = duplicate.folders.map(folder => folder.identity.inode.number)
      expect Desk.history.any(state => state.count(each => inodes.has(each.inode)) == inodes.size)
    }
  }
}

test "if cases only move forward, the total is exact and the ranges all hold at one moment" (
  setup: Setup,
  moves: List<(Small, Small, Small)>,
  is_chosen: [Bool; 5],
) {
  start = setup.folders()
  var reached = setup.places, steps = List<Step>()
  for (pause, folder, choice) in moves {
    ways = setup.layout.next(reached[folder])
    if ways.is_empty() { continue }
    reached[folder] = ways[choice % ways.size]
    steps.push(Step { pause, folder, handling: :drag(reached[folder]) })
  }

  with Desk = setup.desk(start, script(start, steps)) {
    stages = setup.layout.stages()
    cases = survey.run(stages, setup.sweeps()).census.cases().values()
    expect cases.size == 4
    subtotal = census.count_among(group_of(stages, is_chosen), cases)
    expect Desk.history.any(state => {
      subtotal.low <= state.count(folder => is_chosen[folder.stage]) <= subtotal.high
        and all_places.all(stage => {
          count = census.count_in(position(stages, stage), cases)
          count.low <= state.count(folder => folder.stage == stage) <= count.high
        })
    })
  }
}

test "cases that never share a name are counted apart, however names change hands" (
  setup: Setup,
  renames: List<(Small, Small, Small)>,
) {
  // Each case is renamed once at most, to the one name that's free, and may move on as well.
  start = setup.folders()
  var free = "spare", renamed = Set<Int>(), actions = List<(Int, Action)>()
  var call = 5 * each(0..12)
  for (pause, inode, choice) in renames {
    if not renamed.add(inode) { continue }
    call += pause
    name = replace(edit free, start[inode].name)
    stage = setup.layout.next(start[inode].stage).get(choice) else start[inode].stage
    actions.push((call, :put(Placed { name, inode, stage })))
  }

  with Desk = setup.desk(start, never_settling(during(actions))) {
    cases = survey.run(setup.layout.stages(), setup.sweeps()).census.cases()
    expect cases.count((name, _) => name != "restless") == 4
  }
}

fn place_in(state: [Placed], folder: Placed) -> Int {
  state.first_where(each => each.inode == folder.inode)?.stage else panic("nothing is deleted")
}

test "when cases move back too, the ranges agree with where they really were" (
  setup: Setup,
  drags: List<Drag>,
) {
  start = setup.folders()
  stages = setup.layout.stages()
  with Desk = setup.desk(start, script(start, steps_of(drags))) {
    cases = survey.run(stages, setup.sweeps()).census.cases()
    counts = all_places.map(place => census.count_in(position(stages, place), cases.values()))
    history = copy Desk.history

    // A case that never left a stage is certain there, and one that never came to it isn't.
    for place, count in counts {
      stayed = start.count(folder => history.all(state => place_in(state, folder) == place))
      came = start.count(folder => history.any(state => place_in(state, folder) == place))
      expect stayed <= count.low <= came
    }

    expect counts.sum(count => count.low) <= cases.size <= counts.sum(count => count.high)
    expect cases.size <= 4

    // At one moment, the ranges are all right but for the cases that moved back.
    steady = start.filter(folder => dodges(setup.layout, history, folder) == 0)
    expect history.any(state => all_places.all(place => {
      there = steady.count(folder => place_in(state, folder) == place)
      counts[place].low - (4 - steady.size) <= there <= counts[place].high
    }))
  }
}

// A folder in one listing, whose stage is at this position.
data Glimpse { position: Size, inode: Int, name: Text }

// Step 5 of README.md, done slowly. For each case, it returns the stages that the case may be in.
fn possible_stages(glimpses: [Glimpse]) -> List<Set<Int>> {
  var cases = Map<Text, Set<Int>>()
  for one in glimpses {
    same = glimpses.filter(other => other.inode == one.inode)
    edit positions = cases.get_or_insert(same[same.size - 1].name, Set())
    for other in same {
      for between in one.position..=other.position { positions.add(between) }
    }
  }

  cases.values()
}

test "an unsettled survey's ranges are just as wide as its listings call for" (
  setup: Setup,
  steps: List<Step>,
  is_chosen: [Bool; 5],
) {
  start = setup.folders()
  stages = setup.layout.stages()
  with Desk = setup.desk(start, never_settling(script(start, steps))) {
    surveyed = survey.sweep_until_settled(stages, setup.sweeps())
    expect not surveyed.is_settled

    var glimpses = List<Glimpse>()
    for call in Desk.list.calls {
      at = stages.find_where(stage => stage.name == call.args.stage) else panic("not a stage")
      for sighting in call.result else [] {
        glimpses.push(Glimpse {
          position: at,
          inode: sighting.identity.inode.number,
          name: sighting.name,
        })
      }
    }

    model = possible_stages(glimpses)
    cases = surveyed.census.cases().values()
    expect cases.size == model.size
    for at in 0..stages.size {
      expect census.count_in(at, cases) == census.Count {
        low: model.count(positions => positions.has(at) and positions.size == 1),
        high: model.count(positions => positions.has(at)),
      }
    }

    group = group_of(stages, is_chosen)
    expect census.count_among(group, cases) == census.Count {
      low: model.count(positions => positions.all(at => group.has(at))),
      high: model.count(positions => positions.any(at => group.has(at))),
    }
  }
}

test "a copied case counts once, and is reported unless one of its folders moves back" (
  setup: Setup,
  drags: List<Drag>,
) {
  start = setup.folders_with_a_copy() else return
  stages = setup.layout.stages()
  with Desk = setup.desk(start, script(start, steps_of(drags))) {
    seen = survey.run(stages, setup.sweeps()).census
    copied = duplicates.find(stages, seen).map(duplicate => duplicate.name)
    expect seen.cases().size <= 3
    if start[..2].all(folder => dodges(setup.layout, Desk.history, folder) == 0) {
      expect copied == ["case 0"]
    } else {
      expect copied.is_empty() or copied == ["case 0"]
    }
  }
}

test "a copy that the survey saw is reported, unless one of its folders moves back twice" (
  setup: Setup,
  drags: List<Drag>,
) {
  start = setup.folders_with_a_copy() else return
  stages = setup.layout.stages()
  seen = with Desk = setup.desk(start, []) { survey.run(stages, setup.sweeps()).census }

  quiet = List.filled(each(0..20), List<Action>())
  with Desk = setup.desk(start, quiet + script(start, steps_of(drags))) {
    copied = duplicates.find(stages, seen).map(duplicate => duplicate.name)
    if start[..2].all(folder => dodges(setup.layout, Desk.history, folder) is some(0 | 1)) {
      expect copied == ["case 0"]
    }
  }
}
