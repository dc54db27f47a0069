// A race boiled down to what can still matter, so that a search can tell when it has been here
// before.
import ./dough { Dough, max_height }
import ./kitchen { Food, Kitchen, Snack }
import ./night { Turn }
import ./place { Place }
import ./race { Grip, Race, Racer }

// The food that's left in the ripest dab under a tin's lid, or `unlit` if there's no dab.
type Fuse = Int where 0 <= it <= unlit

const unlit = max_height + 1

// All of a race that the rye's move depends on. It leaves out you, the order in which things
// happened and who did them, the stages that you've both passed, and any dab that will never pop a
// lid.
pub type Scene {
  turn: Turn,
  rear: u8,  // The stage of whoever is behind.
  rye: (Place, Dough, Grip),
  eaten: u64,         // A bit for each snack.
  fuses: [Fuse; 12],  // One for each place.
}

fn bit_of(snack: Snack) -> Int { Int(snack.place) * Food.all.size + Int(snack.food) }

pub fn scene_of(race: Race, kitchen: Kitchen) -> Scene {
  rear = min(race.you.place.stage, race.rye.place.stage)
  var eaten = u64(0), fuses: [Fuse; 12] = [unlit; 12]
  for racer in Racer.all {
    for snack in race.starter(racer).eaten {
      if snack.place.stage >= rear { eaten |= u64(1) << bit_of(snack) }
    }

    for dab in race.starter(racer).dabs {
      if kitchen.tin_at(dab.place) is none { continue }
      fuses[Int(dab.place)] = min(fuses[Int(dab.place)], dab.dough.food)
    }
  }

  rye = (race.rye.place, race.rye.dough, race.rye.grip)
  Scene { turn: race.turn, rear: u8(rear), rye, eaten, fuses }
}
