// Looks for a quick way to beat the rye. It's a beam search, so it can miss a win that exists.
// Dealing goes by what it finds, so a better search here would give seeds other kitchens.
import ./habit { habitual_move, play_turn, replay, route }
import ./kitchen { Food, Kitchen }
import ./night { dawn }
import ./race { Ending, Move, Race }

// How many lines of play are kept from one turn to the next.
const beam_width = 8

// Some moves of yours, and where they lead.
data Line { moves: List<Move>, race: Race }

// A line, and how it ends if you play the rest of it as the rye would.
data Prospect { line: Line, finish: Line }

// Whether these moves are all allowed, and the last of them wins.
pub spec fn is_win(race: Race, kitchen: Kitchen, moves: [Move]) -> Bool {
  first = moves.first() else return race.ending() == :won
  race.ending() is none
    and race.allows(kitchen, race.you, first)
    and is_win(play_turn(race, kitchen, first), kitchen, moves[1..])
}

// Whether no list of moves at all wins from here.
pub spec fn is_lost(race: Race, kitchen: Kitchen) -> Bool {
  every moves: List<Move> { not is_win(race, kitchen, moves) }
}

proof fn a_replay_keeps_a_win(start: Race, kitchen: Kitchen, moves: [Move], rest: [Move]) {
  claim if replay(start, kitchen, moves) is some(race) and is_win(race, kitchen, rest) {
    is_win(start, kitchen, moves + rest)
  }

  if moves.last() is some(last) {
    a_replay_keeps_a_win(start, kitchen, moves[..moves.size - 1], [last] + rest)
  }
}

pub fn wins(start: Race, kitchen: Kitchen, moves: [Move]) -> Bool {
  claim never panics
  claim terminates
  claim result == is_win(start, kitchen, moves)

  var race = start
  for at, move in moves {
    // The moves that are left win from here just if all of them win from the start.
    invariant is_win(race, kitchen, moves[at..]) == is_win(start, kitchen, moves)

    if race.ending() is not none or not race.allows(kitchen, race.you, move) { return false }
    race = play_turn(race, kitchen, move)
  }

  race.ending() == :won
}

pub fn your_moves(race: Race, kitchen: Kitchen) -> List<Move> {
  claim every move: Move { result.has(move) == race.allows(kitchen, race.you, move) }

  spills = kitchen.edges_from(race.you.place).map(edge => Move.spill(edge.to))
  meals = Food.all.map(food => Move.eat(food))
  (spills + [:wait, :cling] + meals + [:smear]).filter(move => race.allows(kitchen, race.you, move))
}

spec fn Line.is_from(self, start: Race, kitchen: Kitchen) -> Bool {
  replay(start, kitchen, @moves) == @race
}

fn Line.play(edit self, kitchen: Kitchen, move: Move) {
  @race = play_turn(@race, kitchen, move)
  @moves.push(move)
}

// How the race ends if you play the rest of it as the rye would.
pub spec fn ending_if_copied(race: Race, kitchen: Kitchen) -> Ending {
  decreases dawn - race.turn

  if race.ending() is some(ending) { return ending }
  ending_if_copied(play_turn(race, kitchen, habitual_move(race, kitchen, race.you)), kitchen)
}

fn finish_by_habit(take line: Line, kitchen: Kitchen) -> Line {
  claim result.race.ending() == ending_if_copied((old line).race, kitchen)
  claim every start: Race {
    if (old line).is_from(start, kitchen) { result.is_from(start, kitchen) }
  }

  while line.race.ending() is none {
    line.play(kitchen, habitual_move(line.race, kitchen, line.race.you))
  }

  line
}

// Whether it's enough just to play as the rye does.
pub fn habit_wins(race: Race, kitchen: Kitchen) -> Bool {
  finish_by_habit(Line { moves: [], race }, kitchen).race.ending() == :won
}

// Lower is better. Any win comes first, and the sooner the better. Of the rest, the nearest miss
// does.
fn rank(finish: Race, kitchen: Kitchen) -> (Int, Int) {
  if finish.ending() == :won { return (0, finish.turn) }
  (1, route(finish, kitchen, finish.you)?.effort else Int.max_value())
}

// Each of them comes from `start`, and has got as far as this turn.
spec fn are_sound(prospects: [Prospect], start: Race, kitchen: Kitchen, turn: Int) -> Bool {
  every prospect in prospects {
    prospect.line.race.turn == turn
      and prospect.line.is_from(start, kitchen)
      and prospect.finish.is_from(start, kitchen)
  }
}

pub fn find_win(start: Race, kitchen: Kitchen) -> List<Move>? {
  claim never panics
  claim terminates
  claim if result is some(moves) { is_win(start, kitchen, moves) }

  var beam: List<Line> = [Line { moves: [], race: start }], best: List<Move>? = none
  spec var turn: Int = start.turn
  while not beam.is_empty() {
    decreases dawn + 1 - turn
    invariant every line in beam { line.race.turn == turn and line.is_from(start, kitchen) }
    invariant if best is some(moves) { is_win(start, kitchen, moves) }

    spec turn += 1
    var prospects = List<Prospect>()
    for line in beam {
      invariant are_sound(prospects, start, kitchen, turn)

      if line.race.ending() is not none { continue }
      for move in your_moves(line.race, kitchen) {
        invariant are_sound(prospects, start, kitchen, turn)

        var next = line
        next.play(kitchen, move)
        if prospects.any(seen => seen.line.race == next.race) { continue }
        prospects.push(Prospect { finish: finish_by_habit(next, kitchen), line: next })
      }
    }

    prospects.sort_by(prospect => rank(prospect.finish.race, kitchen))
    if prospects.first() is some(leader) and leader.finish.race.ending() == :won {
      proof a_replay_keeps_a_win(start, kitchen, leader.finish.moves, [])
      if best is none or best is some(known) and leader.finish.moves.size < known.size {
        best = leader.finish.moves
      }
    }

    beam = prospects.first_items(beam_width).map(prospect => prospect.line)
  }

  moves = try best
  if not wins(start, kitchen, moves) { panic("the search's win doesn't replay") }
  moves
}
