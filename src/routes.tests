import ./layouts { Layout, Link }

fn routes_of(moves: Str) -> Routes {
  allowed = workflow.parse(moves)
  Routes(allowed, plan.make(allowed))
}

test "stages go in the plan's order, and then those that aren't named" {
  routes = routes_of("y -> x\nz -> y")
  expect routes.in_order(["b", "x", "a", "z", "x", "y", "b"]) == ["z", "y", "x", "a", "b"]
}

test "one chain is enough, and so is one old stage that's no longer named" {
  var routes = routes_of("a -> b\nc -> d")
  expect routes.allows(["b", "c"], ["a", "d"])
  expect not routes.allows(["b", "d"], ["a", "c"])
  expect routes.allows(["b", "on hold"], ["a"])
}

test "a move is allowed just if a chain of arrows leads there" (drawn: List<Link>) {
  layout = Layout.drawn(drawn)
  var routes = routes_of(layout.moves() + "4\n3\n2\n1\n0")
  for start in 0..5 {
    var reached = Set.of([start])
    for _ in 0..5 {
      for (earlier, arrow, later) in layout.links() {
        if arrow != :back and reached.has(earlier) { reached.add(later) }
        if arrow != :forward and reached.has(later) { reached.add(earlier) }
      }
    }

    for end in 0..5 {
      expect routes.allows(["{start}"], ["{end}"]) == reached.has(end)
    }
  }
}
