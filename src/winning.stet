// What it means to win, and for a race to be lost. Both searches are proved against these terms.
import ./habit { play_turn, replay }
import ./kitchen { Kitchen }
import ./race { Move, Race }

// Whether these moves are all allowed, and the last of them wins.
pub spec fn is_win(race: Race, kitchen: Kitchen, moves: [Move]) -> Bool {
  first = moves.first() else return race.ending() == :won
  race.ending() is none
    and race.allows(kitchen, race.you, first)
    and is_win(play_turn(race, kitchen, first), kitchen, moves[1..])
}

// Whether no list of moves at all wins from here.
pub spec fn is_lost(race: Race, kitchen: Kitchen) -> Bool {
  every moves: List<Move> { not is_win(race, kitchen, moves) }
}

// Whether these moves are allowed from midnight, and leave a race that can be won.
pub spec fn can_win_after(kitchen: Kitchen, moves: [Move]) -> Bool {
  replay(Race.start(), kitchen, moves) is some(race) and not is_lost(race, kitchen)
}

// The race can be won from this turn, unless it's midnight, and from no later one.
pub spec fn is_last_chance(kitchen: Kitchen, moves: [Move], turn: Int) -> Bool {
  0 <= turn <= moves.size
    and (turn == 0 or can_win_after(kitchen, moves[..turn]))
    and every later in turn + 1..=moves.size { not can_win_after(kitchen, moves[..later]) }
}

pub proof fn a_replay_keeps_a_win(start: Race, kitchen: Kitchen, moves: [Move], rest: [Move]) {
  claim if replay(start, kitchen, moves) is some(race) and is_win(race, kitchen, rest) {
    is_win(start, kitchen, moves + rest)
  }

  if moves.last() is some(last) {
    a_replay_keeps_a_win(start, kitchen, moves[..moves.size - 1], [last] + rest)
  }
}

// The game never needs this, since its searches are proved. Tests do, as they can't run `is_win`.
pub fn wins(start: Race, kitchen: Kitchen, moves: [Move]) -> Bool {
  claim never panics
  claim terminates
  claim result == is_win(start, kitchen, moves)

  var race = start
  for at, move in moves {
    // The moves that are left win from here just if all of them win from the start.
    invariant is_win(race, kitchen, moves[at..]) == is_win(start, kitchen, moves)

    if race.ending() is not none or not race.allows(kitchen, race.you, move) { return false }
    race = play_turn(race, kitchen, move)
  }

  race.ending() == :won
}
