// The kitchen and the helpers that the tests share.
import codec
import random
import sha256 { sha256 }
import ./habit { play_turn }
import ./heat { Cycle, Heat, Nap }
import ./kitchen { Edge, Kitchen, Snack, Tin }
import ./race { Move, Race }

// A small kitchen. It's cool all night, apart from the cat's bed on the trolley, and she prowls on
// turns 10 and 11.
pub fn galley() -> Kitchen {
  off = Cycle { starts: 0, stops: 0, cold: 0 }
  Kitchen {
    edges: [
      Edge { from: :jar, to: :rack, rim: 4 },
      Edge { from: :jar, to: :shelf, rim: 6 },
      Edge { from: :rack, to: :bowl, rim: 6 },
      Edge { from: :shelf, to: :cupboard, rim: 6 },
      Edge { from: :shelf, to: :sill, rim: 8 },
      Edge { from: :cupboard, to: :bowl, rim: 8 },
      Edge { from: :sill, to: :bowl, rim: 8 },
    ],
    snacks: [
      Snack { place: :jar, food: :crumbs },
      Snack { place: :jar, food: :oats },
      Snack { place: :jar, food: :jam },
      Snack { place: :jar, food: :flour },
      Snack { place: :rack, food: :oats },
      Snack { place: :shelf, food: :oats },
      Snack { place: :shelf, food: :jam },
      Snack { place: :cupboard, food: :jam },
      Snack { place: :sill, food: :jam },
    ],
    tins: [
      Tin { place: :jar, contents: :salt, target: :shelf },
      Tin { place: :rack, contents: :sugar, target: :sill },
    ],
    heat: Heat {
      radiator: off,
      dishwasher: off,
      naps: [
        Nap { bed: :trolley, starts: 0, ends: 10 },
        Nap { bed: :trolley, starts: 12, ends: 99 },
      ],
    },
  }
}

// The quickest way to beat the rye in the small kitchen.
pub const quick_win: List<Move> = [
  :eat(:crumbs),
  :wait,
  :spill(:rack),
  :eat(:oats),
  :wait,
  :wait,
  :spill(:bowl),
]

// Plays your moves while the rye waits.
pub fn with_rye_waiting(
  moves: [Move],
  start: Race = Race.start(),
  kitchen: Kitchen = galley(),
) -> Race {
  var race = start
  for move in moves { race = race.after(kitchen, move, :wait) }
  race
}

// Plays your moves from midnight while the rye plays its own, as in the game.
pub fn with_rye_racing(moves: [Move], kitchen: Kitchen) -> Race {
  var race = Race.start()
  for move in moves { race = play_turn(race, kitchen, move) }
  race
}

pub fn waits(count: Size) -> List<Move> { List.filled(count, Move.wait) }

pub fn one_of<T: Copy>(edit rng: random.Rng, choices: [T]) -> T {
  rng.choice(choices) else panic("there's nothing to choose from")
}

// All that there is in a kitchen, in a form that doesn't depend on the names of its fields.
pub fn inventory(kitchen: Kitchen) -> List<Text> {
  heat = kitchen.heat
  [
    kitchen.edges.map(edge => "{edge.from}>{edge.to} {edge.rim}").join(", "),
    kitchen.snacks.map(snack => "{snack.place} {snack.food}").join(", "),
    kitchen.tins.map(tin => "{tin.contents} {tin.place}>{tin.target}").join(", "),
    "radiator {heat.radiator.starts} {heat.radiator.stops} {heat.radiator.cold}",
    "dishwasher {heat.dishwasher.starts} {heat.dishwasher.stops} {heat.dishwasher.cold}",
    heat.naps.map(nap => "{nap.bed} {nap.starts}-{nap.ends}").join(", "),
  ]
}

pub fn fingerprint(kitchens: [Kitchen]) -> Text {
  codec.hex(sha256(kitchens.flat_map(inventory).join("\n"))[..8])
}
