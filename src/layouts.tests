// The allowed moves of generated desks. Tests judge a move by these, and not by the plan.
import ./plan { Stage }
import ./samples { stages_of }

// A stage's number, which is also its name. It needn't be its position in the plan.
pub type Place = Int where 0 <= it <= 4

pub const all_places: [Place; 5] = [0, 1, 2, 3, 4]

pub table Arrow | spelling: Str {
  forward       | "->"
  back          | "<-"
  both          | "<->"
}

// The earlier stage, the arrow and the later stage.
pub type Link = (Place, Arrow, Place)

// In `hiring`, 4 is "rejected", which each stage but "hired" leads to, and an appeal leads back
// from.
pub type Layout = chain | chain_with_return | hiring | drawn(List<Link>)

pub fn Layout.links(self) -> List<Link> {
  match self {
    :chain => [(0, :forward, 1), (1, :forward, 2), (2, :forward, 3), (3, :forward, 4)]
    :chain_with_return => [(0, :forward, 1), (1, :forward, 2), (2, :forward, 3), (3, :both, 4)]
    :hiring => [
      (0, :forward, 4),
      (0, :forward, 1),
      (1, :both, 4),
      (1, :forward, 2),
      (2, :forward, 4),
      (2, :forward, 3),
    ]
    // The lower number goes first, since a circle of forward moves is refused.
    :drawn(links) => links
      .filter(((one, _, other)) => one != other)
      .map(((one, arrow, other)) => (min(one, other), arrow, max(one, other)))
  }
}

// The links, as lines in a file of moves.
pub fn Layout.moves(self) -> Text {
  @links().map(((earlier, arrow, later)) => "{earlier} {arrow.spelling} {later}\n").join("")
}

pub fn Layout.stages(self) -> List<Stage> { stages_of(@moves() + "0\n1\n2\n3\n4") }

// Where one forward move can take a case.
pub fn Layout.next(self, from: Int) -> List<Place> {
  @links().filter(((earlier, arrow, _)) => earlier == from and arrow != :back).map(link => link.2)
}

pub fn Layout.leads_on(self, from: Int, to: Int) -> Bool {
  from == to or Set.of(@next(from)).any(next => @leads_on(next, to))
}
