// Says for certain whether the rye can be beaten, by trying every move that could make a
// difference. It never misses a win, as rough_search.stet can.
import ./dough { Dough }
import ./habit { habitual_move, play_turn, replay }
import ./kitchen { Kitchen }
import ./night { Turn, dawn }
import ./place { Place }
import ./race { Grip, Move, Race, your_moves }
import ./rough_search { find_win }
import ./scene { Scene, scene_of, the_scene_decides_a_loss, the_scene_decides_the_ryes_move }
import ./winning { is_last_chance, is_lost, is_win }

// What has been found out so far, in one kitchen.
type Solver {
  // The positions with no win, and the most grip that each was tried with. Less is no better.
  lost: Map<(Scene, Place, Dough), Grip> = Map(),
  ryes_moves: Map<Scene, Move> = Map(),  // There are far fewer scenes than positions.
}

// All that it has found out is true of every race with that scene.
spec fn Solver.is_sound(self, kitchen: Kitchen) -> Bool {
  are_lost(@lost, kitchen) and are_habitual(@ryes_moves, kitchen)
}

spec fn are_lost(lost: Map<(Scene, Place, Dough), Grip>, kitchen: Kitchen) -> Bool {
  every race: Race {
    if lost.get((scene_of(race, kitchen), race.you.place, race.you.dough)) is some(grip)
        and race.you.grip <= grip {
      is_lost(race, kitchen)
    }
  }
}

spec fn are_habitual(moves: Map<Scene, Move>, kitchen: Kitchen) -> Bool {
  every race: Race {
    if moves.get(scene_of(race, kitchen)) is some(move) {
      move == habitual_move(race, kitchen, race.rye)
    }
  }
}

proof fn is_lost_if_every_move_loses(race: Race, kitchen: Kitchen) {
  require race.ending() is none
  require every move: Move {
    if race.allows(kitchen, race.you, move) { is_lost(play_turn(race, kitchen, move), kitchen) }
  }

  claim is_lost(race, kitchen)
}

// Each call is a turn deeper, so this recurses at most 36 times.
fn Solver.explore(edit self, race: Race, kitchen: Kitchen) -> List<Move>? {
  proved require @is_sound(kitchen)
  claim @is_sound(kitchen)
  claim if result is some(moves) {
    is_win(race, kitchen, moves) and moves.size <= dawn - race.turn
  } else {
    is_lost(race, kitchen)
  }

  decreases dawn - race.turn

  if race.ending() is some(ending) {
    return if ending == :won { [] } else { none }
  }

  scene = scene_of(race, kitchen)
  position = (scene, race.you.place, race.you.dough)
  if @lost.get(position) is some(grip) and race.you.grip <= grip { return none }

  ryes = @ryes_moves.get_or_insert_by(scene, () => habitual_move(race, kitchen, race.rye))
  proof the_scene_decides_the_ryes_move(race, kitchen)

  // If the rye lands now, the best that you can do is a dead heat.
  if ryes == :spill(:bowl) {
    proof is_lost_if_every_move_loses(race, kitchen)
    return none
  }

  moves = your_moves(race, kitchen)
  for at, move in moves {
    invariant @is_sound(kitchen)
    invariant every tried in moves[..at] { is_lost(play_turn(race, kitchen, tried), kitchen) }

    if @explore(race.after(kitchen, move, ryes), kitchen) is some(rest) { return [move] + rest }
  }

  proof is_lost_if_every_move_loses(race, kitchen)
  proof the_scene_decides_a_loss(race, kitchen)
  @lost[position] = race.you.grip
  none
}

// Returns a win if there is one. The rough search goes first, since its wins come sooner.
pub fn solve(race: Race, kitchen: Kitchen) -> List<Move>? {
  claim never panics except ["deep recursion"]
  claim terminates
  claim if result is some(moves) { is_win(race, kitchen, moves) } else { is_lost(race, kitchen) }

  var solver = Solver {}
  find_win(race, kitchen) else solver.explore(race, kitchen)
}

// The latest turn of this night from which the race can be won. Midnight isn't searched, since
// every kitchen that's dealt can be won from there.
pub fn last_chance(kitchen: Kitchen, moves: [Move]) -> Turn {
  claim is_last_chance(kitchen, moves, result)

  var races: List<Race> = [Race.start()]
  for turn, move in moves {
    invariant races.size == turn + 1
    invariant every at, race in races { replay(Race.start(), kitchen, moves[..at]) == race }

    races.push(play_turn(races[turn], kitchen, move))
  }

  // Going backward, each search can skip all that the ones before it have ruled out.
  var solver = Solver {}
  for turn in reverse 1..races.size {
    // No later turn has a win.
    invariant every later in turn..races.size { is_lost(races[later], kitchen) }

    if solver.explore(races[turn], kitchen) is not none { return turn }
  }

  0
}
