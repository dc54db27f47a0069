import ./dab { Dab }
import ./dough { Dough }
import ./fixtures { galley, waits, with_rye_waiting }
import ./habit { play_turn }
import ./heat { Cycle }
import ./race { Starter }

// The news of your move, after some earlier ones during which the rye has only waited.
fn news(earlier: [Move], move: Move) -> List<Event> {
  before = with_rye_waiting(earlier)
  events(before, play_turn(before, galley(), move), galley(), move)
}

test "both starters' moves are told, yours first" {
  expect news([], :eat(:crumbs)).map(event => event.told())
    == ["You creep over the crumbs and they're gone.", "The rye eats the oats."]
}

test "a spill is neat, late or long" {
  expect news([:eat(:crumbs), :wait], :spill(:rack))[0] == :spilled(:you, :rack, :neat)
  expect news([:eat(:oats)] + waits(3), :spill(:rack))[0] == :spilled(:you, :rack, :late)
  expect news([:eat(:flour)] + waits(5) + [:spill(:rack)], :spill(:bowl))[0]
    == :spilled(:you, :bowl, :long)
  expect news([:eat(:crumbs), :wait], :wait)[0] == :missed_peak(:you)
}

test "a pop is told once, wherever you are, along with whoever it flattens" {
  smeared: List<Move> = [:eat(:oats), :smear, :spill(:rack)]
  expect news(smeared + waits(4), :wait)[1..] == [:popped(galley().tins[0]), :flattened(:rye)]
  expect news(smeared + waits(5), :wait) == [:ate(:rye, :oats)]
}

// A starter that may have left a dab, which peaks on the next turn.
fn starter_with(place: Place, dab_place: Place?) -> Starter {
  at = dab_place else return Starter { place }
  Starter { place, dabs: [Dab { place: at, dough: Dough.flat().fed(1) }] }
}

test "whatever else peaks, each flattening is told once, straight after the salt that did it" {
  tins: List<Tin> = [
    Tin { place: :jar, contents: :salt, target: :cupboard },
    Tin { place: :rack, contents: :sugar, target: :sill },
    Tin { place: :shelf, contents: :salt, target: :larder },
  ]
  kitchen = Kitchen { ..galley(), tins }
  dab_places: List<Place?> = [none, :jar, :rack, :shelf, :counter]
  (yours, ryes) = (each(dab_places), each(dab_places))
  before = Race {
    turn: 1,
    you: starter_with(each(tins).target, yours),
    rye: starter_with(each(tins).target, ryes),
  }

  told = dab_events(before, before.after(kitchen, :wait, :wait), kitchen)
  for racer in Racer.all {
    above = tins.first_where(tin => tin.target == before.starter(racer).place)
      else panic("both are beneath a tin")
    is_hit = above.contents == :salt and (yours == above.place or ryes == above.place)
    expect told.count(event => event == :flattened(racer)) == if is_hit { 1 } else { 0 }
    if told.find(:flattened(racer)) is some(at) {
      expect told[..at].last_where(event => event is not :flattened(_)) == :popped(above)
    }
  }
}

test "a second dab under the same lid peaks for nothing" {
  expect news([:eat(:flour), :smear, :smear] + waits(5), :wait).has(:dab_peaked(:you, :jar))
}

test "each change in the warmth is told" {
  heat = Heat {
    ..galley().heat,
    radiator: Cycle { starts: 0, stops: 2, cold: 4 },
    dishwasher: Cycle { starts: 3, stops: 5, cold: 7 },
  }

  expect List.filled_by(20, turn => heat_events(heat, turn, turn + 1)).flat_map(found => found) == [
    :radiator(:warm),
    :dishwasher(:hot),
    :radiator(:cool),
    :dishwasher(:warm),
    :dishwasher(:cool),
    :cat_gets_up,
    :cat_settles(:trolley),
  ]
}
