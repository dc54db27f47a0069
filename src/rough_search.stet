// Looks for a quick way to beat the rye. It's a beam search, so it can miss a win that exists,
// which exact_search.stet never does. Dealing goes by what this one finds, so a better search here
// would give seeds other kitchens.
import ./habit { habitual_move, play_turn, replay, route }
import ./kitchen { Kitchen }
import ./night { dawn }
import ./race { Ending, Move, Race, your_moves }
import ./winning { a_replay_keeps_a_win, is_win }

// How many lines of play are kept from one turn to the next.
const beam_width = 8

// Some moves of yours, and where they lead.
data Line { moves: List<Move>, race: Race }

// A line, and how it ends if you play the rest of it as the rye would.
data Prospect { line: Line, finish: Line }

spec fn Line.is_from(self, start: Race, kitchen: Kitchen) -> Bool {
  replay(start, kitchen, @moves) == @race
}

fn Line.play(edit self, kitchen: Kitchen, move: Move) {
  @race = play_turn(@race, kitchen, move)
  @moves.push(move)
}

// How the race ends if you play the rest of it as the rye would.
pub spec fn ending_if_copied(race: Race, kitchen: Kitchen) -> Ending {
  decreases dawn - race.turn

  if race.ending() is some(ending) { return ending }
  ending_if_copied(play_turn(race, kitchen, habitual_move(race, kitchen, race.you)), kitchen)
}

fn finish_by_habit(take line: Line, kitchen: Kitchen) -> Line {
  claim result.race.ending() == ending_if_copied((old line).race, kitchen)
  claim every start: Race {
    if (old line).is_from(start, kitchen) { result.is_from(start, kitchen) }
  }

  while line.race.ending() is none {
    line.play(kitchen, habitual_move(line.race, kitchen, line.race.you))
  }

  line
}

// Whether it's enough just to play as the rye does.
pub fn habit_wins(race: Race, kitchen: Kitchen) -> Bool {
  finish_by_habit(Line { moves: [], race }, kitchen).race.ending() == :won
}

// Lower is better. Any win comes first, and the sooner the better. Of the rest, the nearest miss
// does.
fn rank(finish: Race, kitchen: Kitchen) -> (Int, Int) {
  if finish.ending() == :won { return (0, finish.turn) }
  (1, route(finish, kitchen, finish.you)?.effort else Int.max_value())
}

// Each of them comes from `start`, and has got as far as this turn.
spec fn are_sound(prospects: [Prospect], start: Race, kitchen: Kitchen, turn: Int) -> Bool {
  every prospect in prospects {
    prospect.line.race.turn == turn
      and prospect.line.is_from(start, kitchen)
      and prospect.finish.is_from(start, kitchen)
  }
}

pub fn find_win(start: Race, kitchen: Kitchen) -> List<Move>? {
  claim never panics
  claim terminates
  claim if result is some(moves) { is_win(start, kitchen, moves) }

  var beam: List<Line> = [Line { moves: [], race: start }], best: List<Move>? = none
  spec var turn: Int = start.turn
  while not beam.is_empty() {
    decreases dawn + 1 - turn
    invariant every line in beam { line.race.turn == turn and line.is_from(start, kitchen) }
    invariant if best is some(moves) { is_win(start, kitchen, moves) }

    spec turn += 1
    var prospects = List<Prospect>()
    for line in beam {
      invariant are_sound(prospects, start, kitchen, turn)

      if line.race.ending() is not none { continue }
      for move in your_moves(line.race, kitchen) {
        invariant are_sound(prospects, start, kitchen, turn)

        var next = line
        next.play(kitchen, move)
        if prospects.any(seen => seen.line.race == next.race) { continue }
        prospects.push(Prospect { finish: finish_by_habit(next, kitchen), line: next })
      }
    }

    prospects.sort_by(prospect => rank(prospect.finish.race, kitchen))
    if prospects.first() is some(leader) and leader.finish.race.ending() == :won {
      proof a_replay_keeps_a_win(start, kitchen, leader.finish.moves, [])
      if best is none or best is some(known) and leader.finish.moves.size < known.size {
        best = leader.finish.moves
      }
    }

    beam = prospects.first_items(beam_width).map(prospect => prospect.line)
  }

  best
}
