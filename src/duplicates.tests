import ./busy_desk { Action, BusyDesk, Placed, during }
import ./samples { stages_of }

fn ada(inode: Int, stage: Int) -> Placed { Placed { name: "ada", inode, stage } }

// The stages of ada's confirmed folders. Calls 0 to 5 are the first search, and 6 to 11 the second.
fn confirmed(folders: [Placed], actions: [(Int, Action)]) -> Text {
  with Desk = BusyDesk(folders, during(actions)) {
    duplicate = confirm(stages_of("0 <-> 1 <-> 2"), "ada") else return "no duplicate"
    duplicate.folders.map(folder => folder.stage).join(" ")
  }
}

test "every copy is named, even one that moves on meanwhile" {
  expect confirmed([ada(1, 0), ada(2, 1), ada(3, 2)], []) == "0 1 2"
  expect confirmed([ada(1, 0), ada(2, 1)], [(6, :put(ada(2, 2)))]) == "0 2"
}

test "a folder that's found in two stages by both searches isn't its own duplicate" {
  expect confirmed([ada(1, 0)], [(1, :put(ada(1, 1))), (6, :put(ada(1, 0))), (7, :put(ada(1, 1)))])
    == "no duplicate"
}

test "folders that never existed together aren't duplicates" {
  expect confirmed([ada(1, 0)], [(1, :delete(1)), (1, :put(ada(2, 1)))]) == "no duplicate"
}

test "a copy that's deleted before it's confirmed isn't reported" {
  expect confirmed([ada(1, 0), ada(2, 2)], [(each(0..=8), :delete(2))]) == "no duplicate"
}

test "a copy that's moved back during the searches is still reported" {
  expect confirmed([ada(1, 0), ada(2, 2)], [(each(0..12), :put(ada(2, 1)))]) is "0 1" | "0 2"
}
