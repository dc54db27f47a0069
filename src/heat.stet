// Where the warmth is on each turn of the night. Nothing that a starter does can change it, which
// is why a sniff can be exact.
import ./dough { Pace }
import ./place { Place }

pub table Warmth | pace: Pace {
  cool           | 2
  warm           | 3
  hot            | 4
}

// An appliance is hot from `starts` until `stops`, and then warm until `cold`.
pub data Cycle { starts: Int, stops: Int, cold: Int }

pub fn Cycle.warmth(self, turn: Int) -> Warmth {
  if turn < @starts or turn >= @cold { :cool } else if turn < @stops { :hot } else { :warm }
}

// The cat sleeps in `bed` from `starts` until `ends`. Between naps, she prowls.
pub data Nap { bed: Place, starts: Int, ends: Int }

pub data Heat { radiator: Cycle, dishwasher: Cycle, naps: List<Nap> }

// Returns none while the cat is prowling.
pub fn Heat.nap(self, turn: Int) -> Nap? { @naps.first_where(nap => nap.starts <= turn < nap.ends) }

pub fn Heat.next_nap(self, turn: Int) -> Nap? { @naps.first_where(nap => nap.starts > turn) }

pub fn Heat.cat_bed(self, turn: Int) -> Place? { @nap(turn)?.bed }

pub fn Heat.is_cat_prowling(self, turn: Int) -> Bool { @nap(turn) is none }

pub fn Heat.warmth(self, place: Place, turn: Int) -> Warmth {
  if @cat_bed(turn) == place { return :hot }
  match place.neighbor {
    :radiator => @radiator.warmth(turn)
    :dishwasher => @dishwasher.warmth(turn)
    :nothing => :cool
  }
}
