// What today's moves say about the stages on a roll, which they may no longer name.
import graph
import system
import ./plan { Stage }
import ./workflow { Workflow }

pub type Routes {
  positions: Map<Text, Size>,  // in the plan
  nodes: Map<Text, Size>,      // in `moves`
  moves: graph.Graph,
  reached: Map<Size, List<Bool>> = Map(),  // from each node that's been asked about
}

pub fn Routes.new(workflow: Workflow, stages: [Stage]) -> Routes {
  edges = (workflow.forward + workflow.backward).map(move => (Int(move.from), Int(move.to)))
  Routes {
    positions: numbered(stages.map(stage => stage.name)),
    nodes: numbered(workflow.stages),
    moves: plan.stage_graph(workflow, edges),
  }
}

fn numbered(names: [Text]) -> Map<Text, Size> {
  var numbers = Map<Text, Size>()
  for at, name in names { numbers[name] = at }
  numbers
}

// Returns each stage once, in the plan's order. Those that are no longer named come last, by name.
pub fn Routes.in_order(self, take stages: List<Text>) -> List<Text> {
  stages.sort_by(name => (@positions.get(name) else @positions.size, system.raw_name_bytes(name)))
  stages.dedup()
  stages
}

// Whether a chain of moves leads from one of the old stages to one of the new, or an old stage is
// no longer named.
pub fn Routes.allows(edit self, from: [Text], to: [Text]) -> Bool {
  ends = to.filter_map(name => @nodes.get(name))
  for name in from {
    start = @nodes.get(name) else return true

    // allow(slow-guard): it runs over one node.
    reached = @reached.get_or_insert_by(start, () => @moves.reached([start]))
    if ends.any(end => reached[end]) { return true }
  }

  false
}
