// Draws a kitchen at random. It may not be worth playing, which is for the deal module to judge.
import random { Rng }
import ./heat { Cycle, Heat, Nap }
import ./kitchen { Contents, Edge, Food, Kitchen, Snack, Tin }
import ./night { dawn }
import ./place { Place, places_at }

fn places_between(first_stage: Int, last_stage: Int) -> List<Place> {
  Place.all.filter(place => first_stage <= place.stage <= last_stage)
}

fn pick(edit rng: Rng, places: [Place]) -> Place {
  rng.choice(places) else panic("there's always a place to pick")
}

// Every place leads to at least one in the next stage, and can be reached from the one before.
fn draw_edges(edit rng: Rng) -> List<Edge> {
  var edges = List<Edge>()
  for to in places_at(1) { edges.push(Edge { from: :jar, to, rim: rng.between(4, 6) }) }
  for stage in 1..Place.bowl.stage {
    for lane, from in places_at(stage) {
      for next_lane, to in places_at(stage + 1) {
        if lane == next_lane or to == :bowl or rng.below(3) > 0 {
          edges.push(Edge { from, to, rim: rng.between(5, 9) })
        }
      }
    }
  }

  // Two long flops each skip a stage.
  for from in rng.sample(places_between(1, 4), 2) {
    to = pick(edit rng, places_at(from.stage + 2))
    edges.push(Edge { from, to, rim: rng.between(13, 16) })
  }

  edges
}

fn draw_snacks(edit rng: Rng) -> List<Snack> {
  // The jar is always stocked the same way, so that `eat crumbs` is always a first move.
  var snacks: List<Snack> = [
    Snack { place: :jar, food: :crumbs },
    Snack { place: :jar, food: :oats },
  ]
  menu = Food.all.filter(food => food != :dust)
  for place in places_between(1, 5) {
    count = rng.between(2, 3)
    for food in rng.sample(menu, count) { snacks.push(Snack { place, food }) }
  }

  snacks
}

// Salt rolls two or three stages, far enough to catch someone who's ahead. Sugar lands nearer.
fn draw_tins(edit rng: Rng) -> List<Tin> {
  stock = [Contents.salt, :salt, :salt, :sugar]
  var tins = List<Tin>()
  for at, place in rng.sample(places_between(1, 3), stock.size) {
    contents = stock[at]
    nearest = place.stage + if contents == :salt { 2 } else { 1 }
    free = places_between(nearest, min(nearest + 1, 5))
      .filter(target => tins.all(tin => tin.target != target))

    // No two tins share a target, so a kitchen may be a tin short.
    if rng.choice(free) is some(target) { tins.push(Tin { place, contents, target }) }
  }

  tins
}

fn draw_cycle(edit rng: Rng, starts: Int) -> Cycle {
  stops = starts + rng.between(4, 8)
  Cycle { starts, stops, cold: stops + rng.between(3, 5) }
}

fn draw_naps(edit rng: Rng) -> List<Nap> {
  claim result.size > 0 and result[0].starts == 0 and result[0].ends > 0

  var naps = List<Nap>(), starts = 0
  while starts <= dawn {
    invariant if naps.is_empty() { starts == 0 } else { naps[0].starts == 0 and naps[0].ends > 0 }

    bed = pick(edit rng, places_between(2, 5).filter(place => naps.last()?.bed != place))
    ends = starts + rng.between(5, 9)
    naps.push(Nap { bed, starts, ends })
    starts = ends + rng.between(1, 2)
  }

  naps
}

pub fn draw_kitchen(edit rng: Rng) -> Kitchen {
  // The opening suggests `eat crumbs`, so there are some in the jar, and the cat starts out asleep.
  claim result.snacks.has(Snack { place: :jar, food: :crumbs })
  claim not result.heat.is_cat_prowling(0)

  dishwasher_starts = rng.between(7, 14)
  Kitchen {
    edges: draw_edges(edit rng),
    snacks: draw_snacks(edit rng),
    tins: draw_tins(edit rng),
    heat: Heat {
      radiator: draw_cycle(edit rng, 0),
      dishwasher: draw_cycle(edit rng, dishwasher_starts),
      naps: draw_naps(edit rng),
    },
  }
}
