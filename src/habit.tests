import ./dough { Dough }
import ./fixtures { galley, waits, with_rye_waiting }

// The rye's moves from here to the end, while you only wait.
fn ryes_moves(start: Race, kitchen: Kitchen = galley()) -> List<Move> {
  var race = start, moves = List<Move>()
  while race.ending() is none {
    moves.push(habitual_move(race, kitchen, race.rye))
    race = play_turn(race, kitchen, :wait)
  }

  moves
}

test "the rye eats just enough, and takes the easier way" {
  expect ryes_moves(Race.start())
    == [:eat(:oats)] + waits(2) + [:spill(:cupboard), :eat(:jam)] + waits(3) + [:spill(:bowl)]
}

test "the rye clings while the cat prowls" {
  expect ryes_moves(with_rye_waiting(waits(7)))[..6]
    == [:eat(:oats), :wait, :wait, :cling, :cling, :spill(:cupboard)]
}

test "the rye goes round salt that has fallen, but doesn't foresee it" {
  kitchen = Kitchen { ..galley(), tins: [Tin { place: :jar, contents: :salt, target: :cupboard }] }
  smeared = with_rye_waiting([:eat(:oats), :smear], kitchen: kitchen)
  salted = with_rye_waiting(waits(6), smeared, kitchen)
  expect route(smeared, kitchen, smeared.rye)?.edges.first()?.to == :cupboard
  expect route(salted, kitchen, salted.rye)?.edges.first()?.to == :sill
}

test "the rye salts the way that it isn't taking, if it can spare a dab" {
  well_fed = Starter { place: :shelf, dough: Dough.flat().fed(8) }
  race = Race { ..Race.start(), rye: well_fed }
  elsewhere = Kitchen { ..galley(), tins: [Tin { place: :shelf, contents: :salt, target: :rack }] }
  expect ryes_moves(race, elsewhere).count(move => move == :smear) == 1
  expect not ryes_moves(Race.start(), elsewhere).has(:smear)
}

test "with nothing else to eat, the rye gets there on dust" {
  moves = ryes_moves(Race.start(), Kitchen { ..galley(), snacks: [] })
  expect moves.has(:eat(:dust)) and moves.last() == :spill(:bowl)
}
