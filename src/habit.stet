// How the rye plays. It's competent but incurious: it goes round salt that has already fallen, and
// takes no notice of where the warmth is going or of dabs that have yet to peak.
import ./dough { Amount, max_height }
import ./kitchen { Edge, Food, Kitchen, Tin }
import ./place { Place }
import ./race { Move, Race, Starter }

// Effort is measured in half turns, which is what one unit of height takes in a cool place.
const spill_effort = 2
const max_edge_effort = spill_effort + 2 * max_height

type Effort = Int where 0 <= it <= max_edge_effort

pub data Route { edges: List<Edge>, effort: Int }

// `height_coming` is the height that the starter will reach there without eating any more.
fn effort(race: Race, kitchen: Kitchen, edge: Edge, height_coming: Amount) -> Effort {
  rise = max(edge.rim - height_coming, 0)
  if race.is_covered(kitchen, edge.from, :salt) { return spill_effort + 2 * rise }

  // What the snacks don't cover has to come from dust, which takes twice as long.
  snacks = Food.all.sum(food => {
    if food != :dust and race.has_food(kitchen, edge.from, food) { food.size } else { 0 }
  })

  spill_effort + rise + max(rise - snacks, 0)
}

// The way to the bowl that looks easiest. Returns none if there's no way.
pub fn route(race: Race, kitchen: Kitchen, starter: Starter) -> Route? {
  claim never panics
  claim terminates

  easiest_route(kitchen, efforts(race, kitchen, starter), starter.place)
}

// The effort of each of the kitchen's edges, or none for one that's behind the starter.
fn efforts(race: Race, kitchen: Kitchen, starter: Starter) -> List<Effort?> {
  kitchen.edges.map(edge => {
    if edge.from.stage < starter.place.stage { return none }
    height_coming = if edge.from == starter.place { starter.dough.peak_height() } else { 0 }
    effort(race, kitchen, edge, height_coming)
  })
}

// This never sees the race, so the same efforts always give the same route.
fn easiest_route(kitchen: Kitchen, efforts: [Effort?], from: Place) -> Route? {
  require efforts.size == kitchen.edges.size

  // Edges only lead to later stages, so one pass back from the bowl settles every place.
  var best: List<Route?> = List.filled(Place.all.size, none)
  best[Int(Place.bowl)] = Route { edges: [], effort: 0 }
  for place in reverse Place.all {
    invariant are_bounded(best)

    if place.stage < from.stage { break }
    for at, edge in kitchen.edges {
      if edge.from != place { continue }
      effort_here = efforts[at] else continue
      onward = best[Int(edge.to)] else continue
      total = effort_here + onward.effort
      if best[Int(place)] is some(known) and known.effort <= total { continue }
      best[Int(place)] = Route { edges: [edge] + onward.edges, effort: total }
    }
  }

  best[Int(from)]
}

// A way has at most one edge for each stage that's left, so nothing about it can overflow.
spec fn are_bounded(best: [Route?]) -> Bool {
  best.size == Place.all.size and every place: Place {
    if best[Int(place)] is some(way) {
      way.edges.size <= Place.bowl.stage - place.stage
        and 0 <= way.effort <= max_edge_effort * way.edges.size
    }
  }
}

// The smallest meal that makes up the shortfall, or else the largest that there is.
fn meal_for(race: Race, kitchen: Kitchen, starter: Starter, shortfall: Int) -> Food? {
  menu = Food.all.filter(food => race.allows(kitchen, starter, :eat(food)))
  menu.first_where(food => food.size >= shortfall) else menu.last()
}

// Salt is for other people's routes, and sugar is for one's own.
fn is_worth_popping(tin: Tin, way: Route) -> Bool {
  is_on_the_way = way.edges.any(edge => edge.from == tin.target)
  match tin.contents {
    :salt => not is_on_the_way
    :sugar => is_on_the_way
  }
}

// The moves that it would like to make, best first, whether or not the rules allow them.
fn wishes(race: Race, kitchen: Kitchen, starter: Starter) -> List<Move> {
  way = route(race, kitchen, starter) else return []
  edge = way.edges.first() else return []
  shortfall = edge.rim - starter.dough.peak_height()
  if shortfall > 0 {
    food = meal_for(race, kitchen, starter, shortfall) else return [:cling]
    return [:eat(food)]
  }

  if kitchen.tin_at(starter.place) is some(tin)
      and not race.is_smeared(tin)
      and is_worth_popping(tin, way)
      and starter.dough.pinched().peak_height() >= edge.rim {
    return [:smear, :spill(edge.to), :cling]
  }

  [:spill(edge.to), :cling]
}

// What the rye would do in this starter's place.
pub fn habitual_move(race: Race, kitchen: Kitchen, starter: Starter) -> Move {
  claim never panics
  claim terminates
  claim race.allows(kitchen, starter, result)

  wishes(race, kitchen, starter).first_where(move => race.allows(kitchen, starter, move)) else :wait
}

// Plays one turn of the game. The rye chooses its move without seeing yours.
pub fn play_turn(race: Race, kitchen: Kitchen, yours: Move) -> Race {
  require race.ending() is none, race.allows(kitchen, race.you, yours)

  claim never panics
  claim terminates
  claim is_turn(race, kitchen, yours, result)

  race.after(kitchen, yours, habitual_move(race, kitchen, race.rye))
}

// One turn of the game: your move is allowed, and it's played by the rules against the rye's.
pub spec fn is_turn(race: Race, kitchen: Kitchen, yours: Move, next: Race) -> Bool {
  race.ending() is none
    and race.allows(kitchen, race.you, yours)
    and next == race.after(kitchen, yours, habitual_move(race, kitchen, race.rye))
}

// The race after these moves of yours, or none if the rules refuse one of them.
pub spec fn replay(start: Race, kitchen: Kitchen, moves: [Move]) -> Race? {
  last = moves.last() else return start
  race = try replay(start, kitchen, moves[..moves.size - 1])
  if race.ending() is not none or not race.allows(kitchen, race.you, last) { return none }
  play_turn(race, kitchen, last)
}

// Whether two races are the same in all that the rye takes notice of.
pub spec fn look_alike(a: Race, b: Race, kitchen: Kitchen) -> Bool {
  a.turn == b.turn
    and a.rye.place == b.rye.place
    and a.rye.dough == b.rye.dough
    and a.rye.grip == b.rye.grip
    and (every tin in kitchen.tins { a.is_smeared(tin) == b.is_smeared(tin) })
    and (every place: Place {
      a.is_covered(kitchen, place, :salt) == b.is_covered(kitchen, place, :salt)
    })
    and every place: Place, food: Food {
      if place.stage >= a.rye.place.stage {
        a.has_food(kitchen, place, food) == b.has_food(kitchen, place, food)
      }
    }
}

proof fn efforts_agree(a: Race, b: Race, kitchen: Kitchen, edge: Edge, height_coming: Amount) {
  require look_alike(a, b, kitchen), edge.from.stage >= a.rye.place.stage
  claim effort(a, kitchen, edge, height_coming) == effort(b, kitchen, edge, height_coming)
}

proof fn routes_agree(a: Race, b: Race, kitchen: Kitchen) {
  require look_alike(a, b, kitchen)
  claim route(a, kitchen, a.rye) == route(b, kitchen, b.rye)

  prove every edge: Edge, height_coming: Amount {
    if edge.from.stage >= a.rye.place.stage {
      effort(a, kitchen, edge, height_coming) == effort(b, kitchen, edge, height_coming)
    }
  } by {
    efforts_agree(a, b, kitchen, edge, height_coming)
  }

  prove efforts(a, kitchen, a.rye) == efforts(b, kitchen, b.rye)
}

proof fn wishes_agree(a: Race, b: Race, kitchen: Kitchen) {
  require look_alike(a, b, kitchen)
  claim every move: Move {
    a.allows(kitchen, a.rye, move) == b.allows(kitchen, b.rye, move)
  }

  claim wishes(a, kitchen, a.rye) == wishes(b, kitchen, b.rye)

  routes_agree(a, b, kitchen)
  prove every move: Move {
    a.allows(kitchen, a.rye, move) == b.allows(kitchen, b.rye, move)
  }

  prove Food.all.filter(food => a.allows(kitchen, a.rye, :eat(food)))
    == Food.all.filter(food => b.allows(kitchen, b.rye, :eat(food)))
}

pub proof fn habits_agree(a: Race, b: Race, kitchen: Kitchen) {
  require look_alike(a, b, kitchen)
  claim habitual_move(a, kitchen, a.rye) == habitual_move(b, kitchen, b.rye)

  wishes_agree(a, b, kitchen)
}
