// Says for certain whether the rye can be beaten, by trying every move that could make a
// difference.
import ./dough { Dough }
import ./habit { habitual_move, play_turn }
import ./kitchen { Kitchen }
import ./night { Turn }
import ./place { Place }
import ./race { Grip, Move, Race }
import ./scene { Scene, scene_of }
import ./search { find_win, is_win, your_moves }

// What has been found out so far, in one kitchen.
type Solver {
  // The positions with no win, and the most grip that each was tried with. Less is never any
  // better.
  lost: Map<(Scene, Place, Dough), Grip> = Map(),
  ryes_moves: Map<Scene, Move> = Map(),
}

fn Solver.explore(edit self, race: Race, kitchen: Kitchen) -> List<Move>? {
  if race.ending() is some(ending) {
    return if ending == :won { [] } else { none }
  }

  scene = scene_of(race, kitchen)
  position = (scene, race.you.place, race.you.dough)
  if @lost.get(position) is some(grip) and race.you.grip <= grip { return none }

  ryes = @ryes_moves.get_or_insert_by(scene, () => habitual_move(race, kitchen, race.rye))
  if ryes == :spill(:bowl) { return none }
  for move in your_moves(race, kitchen) {
    if @explore(race.after(kitchen, move, ryes), kitchen) is some(rest) { return [move] + rest }
  }

  @lost[position] = race.you.grip
  none
}

// Returns a win if there is one. The beam search goes first, since its wins come sooner.
pub fn solve(race: Race, kitchen: Kitchen) -> List<Move>? {
  claim if result is some(moves) { is_win(race, kitchen, moves) }

  var solver = Solver {}
  find_win(race, kitchen) else solver.explore(race, kitchen)
}

// The latest turn of this night from which the race can be won. Midnight isn't searched, since
// every kitchen that's dealt can be won from there.
pub fn last_chance(kitchen: Kitchen, moves: [Move]) -> Turn {
  var races: List<Race> = [Race.start()]
  for turn, move in moves { races.push(play_turn(races[turn], kitchen, move)) }

  // Going backward, each search can skip all that the ones before it have ruled out.
  var solver = Solver {}
  for turn in reverse 1..races.size {
    if solver.explore(races[turn], kitchen) is not none { return turn }
  }

  0
}
