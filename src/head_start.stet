// The rye's head start, which is cut short wherever it would leave you no way to win.
import ./deal { Deal, deal, turns_to_spare }
import ./exact_search { last_chance }
import ./habit { play_turn }
import ./kitchen { Kitchen }
import ./night { dawn }
import ./race { Move, Race }
import ./winning { can_win_after, is_last_chance, is_lost, is_win }

// How many turns you sleep through, while the rye gets going.
pub type HeadStart = Int where 0 <= it <= 4

// As much of this head start as the rye can have, and still be beaten.
pub fn fair_head_start(kitchen: Kitchen, asked: HeadStart) -> HeadStart {
  claim is_last_chance(kitchen, List.filled(asked, Move.wait), result)

  last_chance(kitchen, List.filled(asked, Move.wait))
}

// Whether the kitchen that this seed deals can be won after the whole head start.
pub fn allows_head_start(seed: u64, asked: HeadStart) -> Bool {
  // Every kitchen allows this much, as the proof below shows, so there's no need to deal it.
  if asked <= turns_to_spare { return true }
  fair_head_start(deal(seed).kitchen, asked) == asked
}

pub proof fn no_head_start_is_cut_below_two_turns(dealt: Deal, asked: HeadStart) {
  claim if fair_head_start(dealt.kitchen, asked) returns slept { slept >= min(asked, 2) }

  spec kitchen = dealt.kitchen
  spec after_one = play_turn(Race.start(), kitchen, :wait)
  waiting_saves_no_lost_race(after_one, kitchen)
  prove can_win_after(kitchen, [:wait])
  prove if asked >= 2 { List.filled(asked, Move.wait)[..2] == [Move.wait, :wait] }
}

proof fn waiting_saves_no_lost_race(race: Race, kitchen: Kitchen) {
  require race.ending() is none

  spec next = play_turn(race, kitchen, :wait)
  claim if is_lost(race, kitchen) { is_lost(next, kitchen) }

  prove every moves: List<Move> {
    if is_win(next, kitchen, moves) { not is_lost(race, kitchen) }
  } by {
    a_win_comes_by_dawn(next, kitchen, moves)
    prove is_win(race, kitchen, [Move.wait] + moves)
  }
}

proof fn a_win_comes_by_dawn(race: Race, kitchen: Kitchen, moves: [Move]) {
  claim if is_win(race, kitchen, moves) { moves.size <= dawn - race.turn }

  if moves.first() is some(first) and is_win(race, kitchen, moves) {
    a_win_comes_by_dawn(play_turn(race, kitchen, first), kitchen, moves[1..])
  }
}
