// The places that a starter can be. Every kitchen has the same ones.

// The appliance that warms a place, if one does.
pub type Neighbor = radiator | dishwasher | nothing

// A place's stage counts the ordinary spills that it takes to get there from the jar. Places are
// listed in order of their stages, and `name` is the word that the player types.
pub table Place | stage: Int | title: Str        | neighbor: Neighbor {
  jar           | 0          | "your jar"        | :radiator
  rack          | 1          | "the spice rack"  | :radiator
  shelf         | 1          | "the next shelf"  | :nothing
  cupboard      | 2          | "the cupboard"    | :nothing
  sill          | 2          | "the windowsill"  | :radiator
  larder        | 3          | "the larder"      | :nothing
  drainer       | 3          | "the drainer"     | :dishwasher
  breadbin      | 4          | "the breadbin"    | :nothing
  counter       | 4          | "the counter"     | :dishwasher
  chair         | 5          | "the chair"       | :nothing
  trolley       | 5          | "the trolley"     | :nothing
  bowl          | 6          | "the mixing bowl" | :nothing
}

// Such as "in the larder" or "on the chair".
pub fn Place.located(self) -> Text {
  is_enclosed = self is :jar | :cupboard | :larder | :breadbin | :bowl
  if is_enclosed { "in {@title}" } else { "on {@title}" }
}

pub fn places_at(stage: Int) -> List<Place> { Place.all.filter(place => place.stage == stage) }

test "places are listed in order of their stages" {
  expect Place.all.map(place => place.stage).is_sorted()
  expect places_at(2) == [:cupboard, :sill]
}
