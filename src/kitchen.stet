// A kitchen as it is at midnight: its edges, food and tins, and its timetable of warmth.
import ./dough { Amount }
import ./heat { Heat }
import ./place { Place }

// Dust is everywhere and never runs out, so nobody is ever stranded. Each other food that a place
// has can be eaten once.
pub table Food | size: Amount {
  dust         | 1
  crumbs       | 4
  oats         | 6
  jam          | 8
  flour        | 11
}

pub data Snack { place: Place, food: Food }

// `rim` is the height that it takes to spill over.
pub data Edge { from: Place, to: Place, rim: Amount } where from.stage < to.stage

pub type Contents = salt | sugar

// When a dab peaks in a tin's place, the lid pops and the contents land on `target`.
pub data Tin { place: Place, contents: Contents, target: Place }

pub data Kitchen { edges: List<Edge>, snacks: List<Snack>, tins: List<Tin>, heat: Heat }

pub fn Kitchen.tin_at(self, place: Place) -> Tin? { @tins.first_where(tin => tin.place == place) }

pub fn Kitchen.rim(self, from: Place, to: Place) -> Amount? {
  claim if result is some(rim) {
    @edges.any(edge => edge.from == from and edge.to == to and edge.rim == rim)
  } else {
    @edges.all(edge => edge.from != from or edge.to != to)
  }

  @edges.first_where(edge => edge.from == from and edge.to == to)?.rim
}

pub fn Kitchen.edges_from(self, place: Place) -> List<Edge> {
  @edges.filter(edge => edge.from == place)
}
