// A dab that a starter has left behind. It's tucked into a crack or under a lid, where only warmth
// can reach it.
import ./dough { Dough, max_height }
import ./heat { Heat }
import ./night { Turn, dawn }
import ./place { Place }

// This makes a dab peak after six turns in a cool place, four in a warm one and three in a hot one.
const dab_food = 12

pub data Dab { place: Place, dough: Dough }

pub type Scent = peaks_in(Int) | at_peak | past_peak

pub fn Dab.new(place: Place) -> Dab { Dab { place, dough: Dough.flat().fed(dab_food) } }

pub fn Dab.has_peaked(self) -> Bool { @dough.phase() != :rising }

pub fn Dab.fermented(self, heat: Heat, turn: Int) -> Dab {
  Dab { ..self, dough: @dough.fermented(heat.warmth(@place, turn).pace) }
}

// The forecast follows the warmth as it will wander, and not just as it is now.
pub fn Dab.sniff(self, heat: Heat, turn: Turn) -> Scent {
  claim never panics
  claim terminates
  claim match result {
    :peaks_in(turns) =>
      @dough.phase() == :rising and turns == turns_to_use(@dough.food, heat, @place, turn)
    :at_peak => @dough.phase() == :peak
    :past_peak => @dough.phase() == :slumped
  }

  match @dough.phase() {
    :peak => :at_peak
    :slumped => :past_peak
    :rising => {
      var dab = self, turns = 0
      while not dab.has_peaked() {
        decreases dab.dough.food
        invariant dab.place == @place and 0 <= turns <= max_height - dab.dough.food
        invariant turns + turns_to_use(dab.dough.food, heat, @place, turn + turns)
          == turns_to_use(@dough.food, heat, @place, turn)

        dab = dab.fermented(heat, turn + turns)
        turns += 1
      }

      :peaks_in(turns)
    }
  }
}

spec fn turns_to_use(food: Int, heat: Heat, place: Place, turn: Int) -> Int {
  require turn + food <= dawn + max_height
  claim result >= 0, (result == 0) == (food <= 0)

  if food <= 0 { return 0 }
  1 + turns_to_use(food - heat.warmth(place, turn).pace, heat, place, turn + 1)
}

// What a truthful nose has to say one turn later: the count goes down by one, and then it's the
// peak.
pub spec fn is_next_scent(before: Scent, after: Scent) -> Bool {
  :peaks_in(turns) = before else return after is :past_peak
  if turns == 1 {
    after is :at_peak
  } else {
    turns > 1 and after is :peaks_in(left) and left == turns - 1
  }
}

pub proof fn a_sniff_counts_down(dab: Dab, heat: Heat, turn: Turn) {
  require turn < dawn
  claim is_next_scent(dab.sniff(heat, turn), dab.fermented(heat, turn).sniff(heat, turn + 1))
}

pub proof fn a_new_dab_takes_its_time(place: Place, heat: Heat, turn: Turn) {
  claim Dab.new(place).sniff(heat, turn) is :peaks_in(turns) and 3 <= turns <= 6
}
