// Reads the groups of stages that are to have totals of their own, each of which is written as
//
//     in progress=screened,offered
import ./plan { Stage }

// The label of the row that counts every case, which no subtotal may take.
pub const total_label = "Total"

// `stages` are positions in the plan.
pub data Subtotal { label: Text, stages: Set<Size> }

pub type Mistake =
  | no_equals
  | empty_label
  | taken_label(Text)
  | empty_stage
  | unknown_stage(Text)
  | repeated_stage(Text)

fn Mistake.message(self) -> LogLine {
  match self {
    :no_equals => "it has to be LABEL=STAGE,STAGE"
    :empty_label => "the label is empty"
    :taken_label(label) => "another row is already called {label}"
    :empty_stage => "a stage is empty"
    :unknown_stage(name) => "the moves don't name the stage {name}"
    :repeated_stage(name) => "the stage {name} is listed twice"
  }
}

pub data Invalid { request: Text, mistake: Mistake }

pub Invalid is Shown {
  fn text(self) -> LogLine { "the subtotal {@request}: {@mistake.message()}" }
}

pub fn parse(requests: [Text], stages: [Stage]) -> List<Subtotal> {
  var subtotals = List<Subtotal>()
  for request in requests {
    subtotal = parse_one(request, stages, subtotals) catch mistake {
      fail Invalid { request, mistake }
    }

    subtotals.push(subtotal)
  }

  subtotals
}

fn parse_one(request: Str, stages: [Stage], earlier: [Subtotal]) -> Subtotal {
  (head, some(list)) = request.cut('=') else fail Mistake.no_equals
  label = head.trim()
  if label.is_empty() { fail Mistake.empty_label }
  is_taken = label == total_label
    or stages.any(stage => stage.name == label)
    or earlier.any(subtotal => subtotal.label == label)
  if is_taken { fail Mistake.taken_label(label) }

  Subtotal { label, stages: positions(list.split(',').map(name => name.trim()), stages) }
}

fn positions(names: [Str], stages: [Stage]) -> Set<Size> {
  var found = Set<Size>()
  for name in names {
    if name.is_empty() { fail Mistake.empty_stage }
    at = stages.find_where(stage => stage.name == name) else fail Mistake.unknown_stage(name)
    if not found.add(at) { fail Mistake.repeated_stage(name) }
  }

  found
}
