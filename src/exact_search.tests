import random
import ./deal { deal }
import ./draw { draw_kitchen }
import ./fixtures { galley, one_of, waits, with_rye_racing }
import ./habit { play_turn }
import ./kitchen { Edge, Food }
import ./winning { wins }

fn allowed_moves(race: Race, kitchen: Kitchen) -> List<Move> {
  moves = Place.all.map(to => Move.spill(to))
    + Food.all.map(food => Move.eat(food))
    + [:wait, :cling, :smear]
  moves.filter(move => race.allows(kitchen, race.you, move))
}

// A slow model of the search, which plays out every list of moves and remembers nothing.
fn can_be_won(race: Race, kitchen: Kitchen) -> Bool {
  if race.ending() is some(ending) { return ending == :won }
  allowed_moves(race, kitchen).any(move => can_be_won(play_turn(race, kitchen, move), kitchen))
}

test "it finds a win that the rough search misses" {
  kitchen = deal(51).kitchen
  race = with_rye_racing([:eat(:oats), :wait, :spill(:rack), :eat(:oats)], kitchen)
  expect find_win(race, kitchen) is none
  expect solve(race, kitchen) is some(moves) and wins(race, kitchen, moves)
}

test "a dead heat isn't a win" {
  kitchen = Kitchen { ..galley(), tins: [] }
  expect solve(with_rye_racing(waits(1), kitchen), kitchen) is not none
  expect solve(with_rye_racing(waits(2), kitchen), kitchen) is none
}

test "late in a close race, it agrees with playing out every list of moves" (seed: u64) {
  var rng = random.new(seed), races: List<Race> = [Race.start()], solver = Solver {}
  kitchen = draw_kitchen(edit rng)
  while races.last() is some(race) and race.ending() is none {
    move = if rng.below(6) > 0 {
      habitual_move(race, kitchen, race.you)
    } else {
      one_of(edit rng, allowed_moves(race, kitchen))
    }

    races.push(play_turn(race, kitchen, move))
  }

  for race in reverse races.last_items(7) {
    found = solver.explore(race, kitchen)
    expect (found is not none) == can_be_won(race, kitchen)
    if found is some(moves) { expect wins(race, kitchen, moves) }
  }
}

test "the last chance is the turn of the first move that loses" {
  kitchen = Kitchen { ..galley(), tins: [] }
  expect last_chance(kitchen, []) == 0
  expect last_chance(kitchen, waits(each(1..=9))) == 1

  // Here the rye needs only four turns, so there's none to waste.
  hasty = Kitchen {
    ..kitchen,
    edges: [Edge { from: :jar, to: :bowl, rim: 4 }, Edge { from: :shelf, to: :bowl, rim: 6 }],
  }

  expect last_chance(hasty, [:eat(:crumbs), :wait]) == 2
  expect last_chance(hasty, waits(2)) == 0
}
