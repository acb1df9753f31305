// Works out what has happened to each case since a roll was saved.
import system
import ./pairing
import ./roll { Case, Row }
import ./routes { Routes }
import ./strays { Outcome }

pub data Comparison { before: Size, arrived: Size, gone: Size, now: Size, changes: List<Change> }

pub data Change { name: Text, event: Event }

pub type Event =
  | gone(from: List<Text>, search: Outcome)
  | arrived(stages: List<Text>)
  | paired(renamed_from: Text?, move: Move?)

pub data Move { from: List<Text>, to: List<Text>, is_allowed: Bool }

// The changes are in byte order of name, with gone first on a tie. `locate` says where each of the
// gone cases is.
pub fn compare(
  old_rows: [Row],
  new_rows: [Row],
  take routes: Routes,
  locate: fn([Case]) -> List<Outcome>,
) -> Comparison {
  // The books balance, and each name on a roll counts once.
  claim if succeeds { result.before + result.arrived - result.gone == result.now }
  claim every names: List<Text> {
    if succeeds and roll.is_roll_call(old_rows, names) { result.before == names.size }
  }

  claim every names: List<Text> {
    if succeeds and roll.is_roll_call(new_rows, names) { result.now == names.size }
  }

  (before, now) = (roll.cases(old_rows), roll.cases(new_rows))
  paired = pairing.make(before, now)

  var changes = List<Change>()
  gone = paired.gone.map(at => before[at])
  outcomes = locate(gone)
  for at, case in gone {
    changes.push(Change { name: case.name, event: :gone(stages_of(case, routes), outcomes[at]) })
  }

  for at in paired.arrived {
    changes.push(Change { name: now[at].name, event: :arrived(stages_of(now[at], routes)) })
  }

  for (was, became) in paired.pairs {
    if change_between(before[was], now[became], edit routes) is some(change) {
      changes.push(change)
    }
  }

  changes.sort_by(change => (system.raw_name_bytes(change.name), change.event is not :gone(_, _)))
  Comparison {
    before: before.size,
    arrived: paired.arrived.size,
    gone: paired.gone.size,
    now: now.size,
    changes,
  }
}

fn stages_of(case: Case, routes: Routes) -> List<Text> {
  routes.in_order(case.rows.map(row => row.stage))
}

fn change_between(was: Case, became: Case, edit routes: Routes) -> Change? {
  renamed_from: Text? = if was.name == became.name { none } else { was.name }
  move = move_between(stages_of(was, routes), stages_of(became, routes), edit routes)
  if renamed_from is none and move is none { return none }
  Change { name: became.name, event: :paired(renamed_from, move) }
}

fn move_between(from: [Text], to: [Text], edit routes: Routes) -> Move? {
  if Set.of(from).has_any(Set.of(to)) { return none }
  Move { from, to, is_allowed: routes.allows(from, to) }
}

pub fn Comparison.needs_attention(self) -> Bool {
  @changes.any(change => match change.event {
    :gone(_, :found(stray)) => stray.is_inside_a_case
    :gone(_, :nowhere) => false
    :gone(_, :incomplete) => true
    :arrived(_) => false
    :paired(_, move) => move is some(made) and not made.is_allowed
  })
}
