// A race boiled down to what can still matter, so that a search can tell when it has been here
// before.
part proofs/scene

import ./dough { Amount, Dough, max_height }
import ./habit { habitual_move, habits_agree, play_turn }
import ./kitchen { Contents, Food, Kitchen, Snack }
import ./night { Turn }
import ./place { Place }
import ./race { Grip, Move, Race, Starter }
import ./winning { is_lost, is_win }

// The food that's left in the ripest dab under a tin's lid, or `unlit` if there's no dab.
type Fuse = Int where 0 <= it <= unlit

const unlit = max_height + 1

// All of a race that the rye's move depends on. It leaves out you, the order in which things
// happened and who did them, the stages that you've both passed, and any dab that will never pop a
// lid.
pub type Scene {
  turn: Turn,
  rear: u8,
  rye: (Place, Dough, Grip),
  eaten: u64,         // A bit for each snack.
  fuses: [Fuse; 12],  // One for each place.
}

// The stage of whoever is behind.
fn rear(race: Race) -> Int { min(race.you.place.stage, race.rye.place.stage) }

// There are 12 places and 5 foods, so each snack has a bit of its own.
fn bit_of(snack: Snack) -> Int { Int(snack.place) * 5 + Int(snack.food) }

fn eaten_from(starter: Starter, stage: Int) -> u64 {
  claim every snack: Snack {
    has_bit(result, bit_of(snack)) == (snack.place.stage >= stage and starter.eaten.has(snack))
  }

  var bits = u64(0)
  for snack in starter.eaten {
    proof set_bit_if(bits, bit_of(snack), snack.place.stage >= stage)
    bits |= if snack.place.stage >= stage { u64(1) <<% bit_of(snack) } else { 0 }
  }

  bits
}

// Shortens each fuse to that of this starter's ripest dab there.
fn light(edit fuses: [Fuse; 12], starter: Starter, kitchen: Kitchen) {
  claim every place: Place, food: Amount {
    if kitchen.tin_at(place) is not none {
      (fuses[Int(place)] <= food)
        == ((old fuses)[Int(place)] <= food or has_dab(starter, place, food))
    }
  }

  for at, dab in starter.dabs {
    invariant every place: Place, food: Amount {
      if kitchen.tin_at(place) is not none {
        (fuses[Int(place)] <= food)
          == ((old fuses)[Int(place)] <= food
            or any seen in starter.dabs[..at] { seen.place == place and seen.dough.food <= food })
      }
    }

    if kitchen.tin_at(dab.place) is none { continue }
    fuses[Int(dab.place)] = min(fuses[Int(dab.place)], dab.dough.food)
  }
}

pub fn scene_of(race: Race, kitchen: Kitchen) -> Scene {
  claim never panics
  claim terminates
  claim result.turn == race.turn and result.rear == rear(race)
  claim result.rye == (race.rye.place, race.rye.dough, race.rye.grip)
  claim every snack: Snack {
    has_bit(result.eaten, bit_of(snack))
      == (snack.place.stage >= rear(race) and is_eaten(race, snack))
  }

  claim every place: Place, food: Amount {
    if kitchen.tin_at(place) is not none {
      (result.fuses[Int(place)] <= food) == is_lit(race, place, food)
    }
  }

  var fuses: [Fuse; 12] = [unlit; 12]
  light(edit fuses, race.you, kitchen)
  light(edit fuses, race.rye, kitchen)
  Scene {
    turn: race.turn,
    rear: u8(rear(race)),
    rye: (race.rye.place, race.rye.dough, race.rye.grip),
    eaten: eaten_from(race.you, rear(race)) | eaten_from(race.rye, rear(race)),
    fuses,
  }
}

spec fn is_eaten(race: Race, snack: Snack) -> Bool {
  race.you.eaten.has(snack) or race.rye.eaten.has(snack)
}

spec fn has_dab(starter: Starter, place: Place, food: Int) -> Bool {
  any dab in starter.dabs { dab.place == place and dab.dough.food <= food }
}

// Whether this place has a dab with no more than this much food left.
spec fn is_lit(race: Race, place: Place, food: Int) -> Bool {
  has_dab(race.you, place, food) or has_dab(race.rye, place, food)
}

// You're in the same state in both, except that you may have more grip in the second.
pub spec fn is_no_better(a: Starter, b: Starter) -> Bool {
  a.place == b.place and a.dough == b.dough and a.grip <= b.grip
}

// These two are why a search needn't look at a scene twice.
pub proof fn the_scene_decides_the_ryes_move(race: Race, kitchen: Kitchen) {
  claim every other: Race {
    if scene_of(other, kitchen) == scene_of(race, kitchen) {
      habitual_move(other, kitchen, other.rye) == habitual_move(race, kitchen, race.rye)
    }
  } by {
    one_scene_is_alike(other, race, kitchen)
    ryes_agree(other, race, kitchen)
  }
}

pub proof fn the_scene_decides_a_loss(race: Race, kitchen: Kitchen) {
  require is_lost(race, kitchen)
  claim every other: Race {
    if scene_of(other, kitchen) == scene_of(race, kitchen) and is_no_better(other.you, race.you) {
      is_lost(other, kitchen)
    }
  } by {
    losses_agree(other, race, kitchen)
  }
}
