// Turns a seed into a kitchen that can be won.
import random
import ./draw { draw_kitchen }
import ./habit { play_turn }
import ./kitchen { Kitchen }
import ./race { Move, Race }
import ./search { find_win, habit_wins, wins }

// About one drawn kitchen in three makes a good race, so it's very rare for all of these to fail.
const draws_per_seed = 64

// A win has to survive this many wasted turns, so that it doesn't take perfect play.
const turns_to_spare = 2

pub type Deal { pub readonly kitchen: Kitchen, pub readonly solution: List<Move> }
  // No kitchen is dealt without the moves that beat the rye in it.
  claim wins(Race.start(), @kitchen, @solution)

// The race after you've done nothing for some turns, or until it ended.
fn after_idling(kitchen: Kitchen, turns: Int) -> Race {
  var race = Race.start()
  while race.turn < turns and race.ending() is none { race = play_turn(race, kitchen, :wait) }
  race
}

// The rye has to be a threat, and copying it mustn't be enough to win. The opening suggests
// `eat crumbs`, so that mustn't be a trap.
fn is_good_race(kitchen: Kitchen) -> Bool {
  after_idling(kitchen, Int.max_value()).ending() == :lost
    and not habit_wins(Race.start(), kitchen)
    and find_win(after_idling(kitchen, turns_to_spare), kitchen) is not none
    and find_win(play_turn(Race.start(), kitchen, :eat(:crumbs)), kitchen) is not none
}

fn first_good_draw(seed: u64, draws: Int) -> Deal? {
  var rng = random.new(seed)
  for _ in 0..draws {
    kitchen = draw_kitchen(edit rng)
    if is_good_race(kitchen) and find_win(Race.start(), kitchen) is some(solution) {
      return Deal { kitchen, solution }
    }
  }

  none
}

// Even a seed that only draws duds gets a kitchen. It's always this one, so one test covers it.
fn house_deal() -> Deal {
  first_good_draw(0, draws_per_seed) else panic("seed 0 has a good draw")
}

pub fn deal(seed: u64, draws: Int = draws_per_seed) -> Deal {
  first_good_draw(seed, draws) else house_deal()
}
