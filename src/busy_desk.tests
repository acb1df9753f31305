// A fake desk, on which staff act in the middle of each of the survey's calls.
import system { FileTime }
import ./census { Sighting }
import ./desk { Desk, Stamp }
import ./identity { Identity, Inode }

// Stages are named by numbers, from "0".
pub data Placed { name: Text, inode: Int, stage: Int }

// `put` creates a folder, or moves or renames the one that has its inode.
pub type Action = put(Placed) | delete(inode: Int)

// A script whose actions happen during the calls that have these numbers, counted from 0.
pub fn during(calls: [(Int, Action)]) -> List<List<Action>> {
  var script = List<List<Action>>()
  for (call, action) in calls {
    script.grow_to(call + 1, [])
    script[call].push(action)
  }

  script
}

// How often the clock that stamps the stages ticks.
pub table DiskClock | tick_ms: Int {
  kernel            | 10
  whole_seconds     | 1000
  fat               | 2000
}

// A fine clock's stamps are seldom whole seconds, and here they never are.
fn DiskClock.time_at(self, ms: Int) -> FileTime {
  FileTime.from_nanos(ms / @tick_ms * @tick_ms * 1_000_000 + Int(self is :kernel))
}

pub type BusyDesk {
  folders: List<Placed>,
  script: List<List<Action>>,  // what happens during each call that's still to come
  changed: Map<Int, FileTime> = Map(),
  pub lists_passers_by: Bool = false,
  pub clock: DiskClock = :kernel,
  pub stuck_stamps: List<Int> = [],          // stages whose stamps lag, as on a network disk
  pub readonly history: List<List<Placed>>,  // every state that the desk has been in
}

pub fn BusyDesk.new(folders: [Placed], script: [List<Action>]) -> BusyDesk {
  BusyDesk { folders, script, history: [folders] }
}

pub BusyDesk is Desk {
  // The least that a listing may return is the folders that nobody touched meanwhile. The most is
  // all that passed through.
  fn list(edit self, stage: Str) -> List<Sighting> {
    start = @history.size - 1
    @let_staff_act()
    states = @history[start..]

    var sightings = List<Sighting>()
    for folder in states.flat_map(state => state.filter(each => "{each.stage}" == stage)) {
      if @lists_passers_by or states.all(state => state.has(folder)) {
        sightings.push_unique(Sighting { name: folder.name, identity: folder.identity() })
      }
    }

    sightings
  }

  fn find(edit self, stage: Str, name: Str) -> Identity? {
    @let_staff_act()
    @folders.first_where(folder => "{folder.stage}" == stage and folder.name == name)?.identity()
  }

  fn stamp(edit self, stage: Str) -> Stamp {
    @let_staff_act()
    number = stage.to_int() else panic("a stage is named by a number")
    changed = @changed.get(number) else @clock.time_at(0)
    Stamp { inode: Inode { device: 1, number }, changed }
  }
}

pub fn Placed.identity(self) -> Identity {
  Identity { inode: Inode { device: 1, number: @inode }, born: none }
}

fn BusyDesk.let_staff_act(edit self) {
  if @script.is_empty() { return }
  for action in @script.remove(0) {
    match action {
      :put(folder) => {
        if @folders.any(other => other.name == folder.name and other.stage == folder.stage) {
          continue
        }

        @lift(folder.inode)
        @folders.push(folder)
        @touch(folder.stage)
      }
      :delete(inode) => @lift(inode)
    }

    @history.push(@folders)
  }
}

fn BusyDesk.lift(edit self, inode: Int) {
  at = @folders.find_where(folder => folder.inode == inode) else return
  @touch(@folders.remove(at).stage)
}

fn BusyDesk.touch(edit self, stage: Int) {
  if @stuck_stamps.has(stage) { return }
  @changed[stage] = @clock.time_at(Clock.now().ms())
}
