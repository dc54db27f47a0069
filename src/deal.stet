// Turns a seed into a kitchen that can be won.
import random
import ./draw { draw_kitchen }
import ./habit { play_turn, replay }
import ./kitchen { Kitchen }
import ./night { Turn, dawn }
import ./race { Ending, Move, Race }
import ./rough_search { ending_if_copied, find_win, habit_wins }
import ./winning { can_win_after, is_lost, is_win }

// About one drawn kitchen in three makes a good race, so it's very rare for all of these to fail.
const draws_per_seed = 64

// A win has to survive this many wasted turns, so that it doesn't take perfect play.
pub const turns_to_spare = 2

pub type Deal { pub readonly kitchen: Kitchen, pub readonly solution: List<Move> }
  // No kitchen is dealt without the moves that beat the rye in it.
  claim is_win(Race.start(), @kitchen, @solution)

  // There's still a win after two wasted turns, and after the first move that the opening suggests.
  claim can_win_after(@kitchen, [:wait, :wait])
  claim can_win_after(@kitchen, [:eat(:crumbs)])

  // The rye wins if you only wait, and copying its habits doesn't beat it.
  claim ending_if_idle(Race.start(), @kitchen) == :lost
  claim ending_if_copied(Race.start(), @kitchen) != :won

spec fn ending_if_idle(race: Race, kitchen: Kitchen) -> Ending {
  decreases dawn - race.turn

  race.ending() else ending_if_idle(play_turn(race, kitchen, :wait), kitchen)
}

// The race after you've done nothing for some turns, or until it ended.
fn after_idling(kitchen: Kitchen, turns: Turn) -> Race {
  claim ending_if_idle(result, kitchen) == ending_if_idle(Race.start(), kitchen)
  claim if not is_lost(result, kitchen) { can_win_after(kitchen, List.filled(turns, Move.wait)) }

  var race = Race.start()
  while race.turn < turns and race.ending() is none {
    invariant replay(Race.start(), kitchen, List.filled(race.turn, Move.wait)) == race

    race = play_turn(race, kitchen, :wait)
  }

  race
}

// The rye has to be a threat, and copying it mustn't be enough to win. The opening suggests
// `eat crumbs`, so that mustn't be a trap.
fn is_good_race(kitchen: Kitchen) -> Bool {
  after_idling(kitchen, dawn).ending() == :lost
    and not habit_wins(Race.start(), kitchen)
    and find_win(after_idling(kitchen, turns_to_spare), kitchen) is not none
    and find_win(play_turn(Race.start(), kitchen, :eat(:crumbs)), kitchen) is not none
}

fn first_good_draw(seed: u64, draws: Int) -> Deal? {
  var rng = random.new(seed)
  for _ in 0..draws {
    kitchen = draw_kitchen(edit rng)
    if is_good_race(kitchen) and find_win(Race.start(), kitchen) is some(solution) {
      return Deal { kitchen, solution }
    }
  }

  none
}

// Even a seed that only draws duds gets a kitchen. It's always this one, so one test covers it.
fn house_deal() -> Deal {
  first_good_draw(0, draws_per_seed) else panic("seed 0 has a good draw")
}

pub fn deal(seed: u64, draws: Int = draws_per_seed) -> Deal {
  claim terminates
  claim never panics except [house_deal]

  first_good_draw(seed, draws) else house_deal()
}
