// Works out the order in which to list the stages, and which of them to list again.
import graph
import ./workflow { Workflow }

// `can_hide` says that a case could be in this stage after moving backward, and so behind the
// survey.
pub data Stage { name: Text, can_hide: Bool }

// Forward moves that lead back to where they began, so that no order can follow them.
pub data Circle { stages: List<Text> }

pub Circle is Shown {
  fn text(self) -> LogLine {
    route = (@stages + @stages.first_items(1)).join(" -> ")
    "the forward moves {route} go in a circle, so write one of them as a move back, with <-"
  }
}

// Returns the stages in the order to list them.
pub fn make(workflow: Workflow) -> List<Stage> {
  // Each stage is in the plan once.
  claim if succeeds {
    result.size == workflow.stages.size and every name in workflow.stages {
      any stage in result { stage.name == name }
    }
  }

  claim if succeeds { result.all_distinct(stage => stage.name) }

  // A forward move always leads to a stage that's listed later.
  claim if succeeds {
    every move in workflow.forward {
      comes_before(result, workflow.stages[move.from], workflow.stages[move.to])
    }
  }

  // A stage that a backward move leads to can hide a case.
  claim if succeeds {
    every move in workflow.backward {
      any stage in result { stage.name == workflow.stages[move.to] and stage.can_hide }
    }
  }

  // So can any stage that a case could go on to from there.
  claim if succeeds {
    every move in workflow.forward {
      if can_hide(result, workflow.stages[move.from]) { can_hide(result, workflow.stages[move.to]) }
    }
  }

  exposed = hiding_places(workflow)
  order = listing_order(workflow)
  stages = order.map(at => Stage { name: workflow.stages[at], can_hide: exposed.has(at) })
  proof pigeonhole(workflow.stages, name => name, stages.map(stage => stage.name))

  stages
}

spec fn can_hide(stages: [Stage], name: Str) -> Bool {
  any stage in stages { stage.name == name and stage.can_hide }
}

spec fn comes_before(stages: [Stage], first: Str, second: Str) -> Bool {
  any later in 0..stages.size {
    stages[later].name == second and any earlier in 0..later { stages[earlier].name == first }
  }
}

fn listing_order(workflow: Workflow) -> List<u32> {
  claim if succeeds {
    every move in workflow.forward {
      any later in 0..result.size {
        result[later] == move.to and any earlier in 0..later { result[earlier] == move.from }
      }
    }
  }

  sources = stage_graph(workflow, workflow.forward.map(move => (move.to, move.from)))
  order = sources.reverse_toposort() catch cycle {
    fail Circle { stages: cycle.nodes.reversed().map(at => workflow.stages[at]) }
  }

  prove every at in 0..workflow.stages.size { order.has(u32(at)) }
  prove every move in workflow.forward { order.has(u32(move.to)) }
  order
}

// Every stage that a backward move leads to, and every stage that a case could go on to from there.
fn hiding_places(workflow: Workflow) -> List<u32> {
  claim every move in workflow.backward { result.has(u32(move.to)) }
  claim every move in workflow.forward {
    if result.has(u32(move.from)) { result.has(u32(move.to)) }
  }

  onward = stage_graph(workflow, workflow.forward.map(move => (move.from, move.to)))

  // allow(slow-guard): it runs once, over the backward moves.
  onward.reachable(workflow.backward.map(move => move.to))
}

pub fn stage_graph(workflow: Workflow, edges: [(Int, Int)]) -> graph.Graph {
  graph.Graph.from_edges(workflow.stages.size, edges) else panic("over 2^30 stages or moves")
}
