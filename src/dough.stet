// How dough rises, peaks and slumps. You, the rye and every dab are made of the same stuff.

pub const max_height = 20
pub const slump_per_turn = 2
pub const pinch_food = 2  // A smeared dab takes this much food with it.

pub type Amount = Int where 0 <= it <= max_height

// How much food turns into height in one turn.
pub type Pace = Int where 1 <= it <= 6

pub type Phase = rising | peak | slumped

pub type Dough {
  pub readonly height: Amount,
  pub readonly food: Amount,  // Eaten, but not yet turned into height.
  pub readonly has_sagged: Bool,
}
  claim @height + @food <= max_height

pub fn Dough.flat() -> Dough { Dough { height: 0, food: 0, has_sagged: true } }

pub fn Dough.phase(self) -> Phase {
  if @food > 0 { :rising } else if @has_sagged or @height == 0 { :slumped } else { :peak }
}

// The height that it will reach if it's left alone.
pub fn Dough.peak_height(self) -> Int { @height + @food }

pub fn Dough.has_room_for(self, meal: Amount) -> Bool { @peak_height() + meal <= max_height }

pub fn Dough.fed(self, meal: Amount) -> Dough {
  require @has_room_for(meal)

  Dough { ..self, food: @food + meal }
}

// One turn of being left alone.
pub fn Dough.fermented(self, pace: Pace) -> Dough {
  // Dough that has food always grows, and only by what it uses up. Dough without any sinks.
  claim if @food > 0 {
    result.height == @height + min(@food, pace) and result.peak_height() == @peak_height()
  } else {
    result.height == max(@height - 2, 0) and result.phase() == :slumped
  }

  // It can't go from rising to slumped without a turn at its peak.
  claim if @phase() == :rising { result.phase() != :slumped }

  if @food == 0 {
    return Dough { height: max(@height - slump_per_turn, 0), food: 0, has_sagged: true }
  }

  used = min(@food, pace)
  Dough { height: @height + used, food: @food - used, has_sagged: false }
}

// What's left after a dab is pinched off.
pub fn Dough.pinched(self) -> Dough { Dough { ..self, food: max(@food - pinch_food, 0) } }

// What lands on the far side of an edge. Only dough at its peak keeps its spare height.
pub fn Dough.spilled(self, rim: Amount) -> Dough {
  require @height >= rim

  if @phase() == :peak { Dough { ..self, height: @height - rim } } else { Dough.flat() }
}

// What a faceful of salt leaves.
pub fn Dough.flattened(self) -> Dough { Dough { ..self, height: 0 } }
