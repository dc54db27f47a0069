// The rules of the race. Both starters move at once, and no rule knows which of them it's judging.
import ./dab { Dab, a_new_dab_takes_its_time, a_sniff_counts_down, is_next_scent }
import ./dough { Dough, Pace, Phase }
import ./kitchen { Contents, Food, Kitchen, Snack, Tin }
import ./night { Turn, dawn }
import ./place { Place }

// How many turns a starter can cling for in one place.
pub const full_grip = 2

const salted_pace = 1
const sugar_boost = 2

pub type Grip = Int where 0 <= it <= full_grip

pub type Racer = you | rye
pub type Move = wait | eat(Food) | cling | smear | spill(Place)
pub type Ending = won | lost | marbled | sunrise

pub type Refusal =
  | no_such_food(Food)
  | too_full(Food)
  | above_dust
  | not_at_peak
  | no_grip
  | not_rising
  | no_edge(Place)
  | still_rising
  | too_low(Int)  // Holds the edge's rim.
  | cat_prowling

pub data Starter {
  place: Place,
  dough: Dough = Dough.flat(),
  grip: Grip = full_grip,
  eaten: List<Snack> = [],
  dabs: List<Dab> = [],
}

// A turn adds at most one snack or one dab to a starter, so a race can't outgrow its lists.
pub data Race { turn: Turn, you: Starter, rye: Starter }
  where you.eaten.size + you.dabs.size <= turn and rye.eaten.size + rye.dabs.size <= turn

// The rye is already out, one spill ahead.
pub fn Race.start() -> Race {
  Race { turn: 0, you: Starter { place: :jar }, rye: Starter { place: :shelf } }
}

pub fn Race.starter(self, racer: Racer) -> read Starter {
  match racer {
    :you => @you
    :rye => @rye
  }
}

pub fn Race.ending(self) -> Ending? {
  claim (result == :won) == (@you.place == :bowl and @rye.place != :bowl)
  claim (result == :lost) == (@rye.place == :bowl and @you.place != :bowl)
  claim (result is none) == (@you.place != :bowl and @rye.place != :bowl and @turn < 36)

  match (@you.place == :bowl, @rye.place == :bowl) {
    (true, true) => :marbled
    (true, false) => :won
    (false, true) => :lost
    (false, false) => if @turn == dawn { :sunrise } else { none }
  }
}

pub fn Race.has_food(self, kitchen: Kitchen, place: Place, food: Food) -> Bool {
  snack = Snack { place, food }
  food == :dust
    or (kitchen.snacks.has(snack) and not @you.eaten.has(snack) and not @rye.eaten.has(snack))
}

// Lists the smallest first.
pub fn Race.foods(self, kitchen: Kitchen, place: Place) -> List<Food> {
  Food.all.filter(food => @has_food(kitchen, place, food))
}

fn Race.any_dab(self, test: fn(Dab) -> Bool) -> Bool { @you.dabs.any(test) or @rye.dabs.any(test) }

pub fn Race.is_smeared(self, tin: Tin) -> Bool { @any_dab(dab => dab.place == tin.place) }

pub fn Race.has_popped(self, tin: Tin) -> Bool {
  @any_dab(dab => dab.place == tin.place and dab.has_peaked())
}

// Salt and sugar stay where they land for the rest of the night.
pub fn Race.is_covered(self, kitchen: Kitchen, place: Place, contents: Contents) -> Bool {
  claim result == has_landed(self, kitchen, place, contents)

  kitchen.tins.any(tin => tin.target == place and tin.contents == contents and @has_popped(tin))
}

pub fn Race.pace(self, kitchen: Kitchen, place: Place) -> Pace {
  claim result == pace_of(self, kitchen, place)

  if @is_covered(kitchen, place, :salt) { return salted_pace }
  boost = if @is_covered(kitchen, place, :sugar) { sugar_boost } else { 0 }
  kitchen.heat.warmth(place, @turn).pace + boost
}

// Whether salt landed on the place during the turn that led from this race to `next`.
pub fn Race.salt_falls(self, kitchen: Kitchen, next: Race, place: Place) -> Bool {
  next.is_covered(kitchen, place, :salt) and not @is_covered(kitchen, place, :salt)
}

// Says why the starter can't make this move now, or returns none if it can.
pub fn Race.refusal(self, kitchen: Kitchen, starter: Starter, move: Move) -> Refusal? {
  claim (result is none) == is_legal(self, kitchen, starter, move)

  dough = starter.dough
  match move {
    :wait => {}
    :eat(food) => {
      if not @has_food(kitchen, starter.place, food) { return :no_such_food(food) }
      if not dough.has_room_for(food.size) { return :too_full(food) }

      // Without these two, endless dust would beat both waiting and clinging.
      if food == :dust and dough.phase() == :rising { return :above_dust }
      if kitchen.heat.is_cat_prowling(@turn) { return :cat_prowling }
    }
    :cling => {
      if dough.phase() != :peak { return :not_at_peak }
      if starter.grip == 0 { return :no_grip }
    }
    :smear => if dough.phase() != :rising { return :not_rising }
    :spill(to) => {
      rim = kitchen.rim(starter.place, to) else return :no_edge(to)
      if dough.phase() == :rising { return :still_rising }
      if dough.height < rim { return :too_low(rim) }
      if kitchen.heat.is_cat_prowling(@turn) { return :cat_prowling }
    }
  }

  none
}

pub fn Race.allows(self, kitchen: Kitchen, starter: Starter, move: Move) -> Bool {
  claim result == is_legal(self, kitchen, starter, move)

  @refusal(kitchen, starter, move) is none
}

pub fn your_moves(race: Race, kitchen: Kitchen) -> List<Move> {
  claim every move: Move { result.has(move) == race.allows(kitchen, race.you, move) }

  spills = kitchen.edges_from(race.you.place).map(edge => Move.spill(edge.to))
  meals = Food.all.map(food => Move.eat(food))
  (spills + [:wait, :cling] + meals + [:smear]).filter(move => race.allows(kitchen, race.you, move))
}

// The starter as it is once it has spent this turn on the move.
fn Race.moved(self, kitchen: Kitchen, starter: Starter, move: Move) -> Starter {
  require @allows(kitchen, starter, move)

  pace = @pace(kitchen, starter.place)
  var next = copy starter
  next.dabs = starter.dabs.map(dab => dab.fermented(kitchen.heat, @turn))
  match move {
    :wait => next.dough = starter.dough.fermented(pace)
    :eat(food) => {
      if food != :dust { next.eaten.push(Snack { place: starter.place, food }) }
      next.dough = starter.dough.fed(food.size).fermented(pace)
    }
    :cling => next.grip -= 1
    :smear => {
      next.dabs.push(Dab.new(starter.place))

      // A pinch that takes the last of the food brings on the peak, which lasts its usual turn.
      rest = starter.dough.pinched()
      next.dough = if rest.phase() == :rising { rest.fermented(pace) } else { rest }
    }
    :spill(to) => {
      rim = kitchen.rim(starter.place, to) else panic("an allowed spill has an edge")
      next.dough = starter.dough.spilled(rim)
      next.place = to
      next.grip = full_grip
    }
  }

  next
}

// Plays one turn. Two starters who go for the same food on the same turn both get it.
pub fn Race.after(self, kitchen: Kitchen, yours: Move, ryes: Move) -> Race {
  require @ending() is none
  require @allows(kitchen, @you, yours), @allows(kitchen, @rye, ryes)

  claim never panics
  claim terminates

  // Nobody moves except by spilling over an edge that they've swelled as high as.
  claim is_fair_travel(kitchen, @you, yours, result.you)
  claim is_fair_travel(kitchen, @rye, ryes, result.rye)

  // Every move takes one turn, even a wait.
  claim result.turn == @turn + 1

  // Exactly how far each starter rises or slumps, and what a spill leaves of it.
  claim swells_by_the_rules(self, kitchen, result, @you, yours, result.you)
  claim swells_by_the_rules(self, kitchen, result, @rye, ryes, result.rye)

  // The next two rules follow from that one today. They stay because it restates the code, so a
  // bad change to the pace or to a spill could be made in both, and only these would refuse it.
  //
  // Rising dough gets higher on every turn, unless salt falls on it or a dab takes its last food.
  claim keeps_rising(@you, yours, result.you, is_salted(self, kitchen, result, result.you.place))
  claim keeps_rising(@rye, ryes, result.rye, is_salted(self, kitchen, result, result.rye.place))

  // Nobody gets height for nothing.
  claim is_earned(@you, yours, result.you), is_earned(@rye, ryes, result.rye)

  // A meal uses up its snack, a cling uses up grip and a smear leaves a dab. No other move does.
  claim leaves_its_mark(@you, yours, result.you), leaves_its_mark(@rye, ryes, result.rye)

  // A new dab takes 3 to 6 turns to peak, so no lid pops at once, or never.
  claim if yours == :smear { has_fresh_dab(kitchen, result.turn, result.you) }
  claim if ryes == :smear { has_fresh_dab(kitchen, result.turn, result.rye) }

  // Salt and sugar stay where they land.
  claim every place: Place, contents: Contents {
    if has_landed(self, kitchen, place, contents) { has_landed(result, kitchen, place, contents) }
  }

  // Whatever anyone does, every dab stays where it is and keeps to the time that a sniff gave.
  claim dabs_keep_time(kitchen, @turn, @you, result.you)
  claim dabs_keep_time(kitchen, @turn, @rye, result.rye)

  proof a_new_dab_takes_its_time(@you.place, kitchen.heat, @turn + 1)
  proof a_new_dab_takes_its_time(@rye.place, kitchen.heat, @turn + 1)  // The same, for the rye.
  var next = Race {
    turn: @turn + 1,
    you: @moved(kitchen, @you, yours),
    rye: @moved(kitchen, @rye, ryes),
  }

  if @salt_falls(kitchen, next, next.you.place) { next.you.dough = next.you.dough.flattened() }
  if @salt_falls(kitchen, next, next.rye.place) { next.rye.dough = next.rye.dough.flattened() }
  next
}

spec fn is_legal(race: Race, kitchen: Kitchen, starter: Starter, move: Move) -> Bool {
  dough = starter.dough
  is_cat_asleep = any nap in kitchen.heat.naps { nap.starts <= race.turn < nap.ends }
  match move {
    :wait => true
    :eat(food) => {
      snack = Snack { place: starter.place, food }
      is_left = kitchen.snacks.has(snack) and not (race.you.eaten + race.rye.eaten).has(snack)
      is_on_offer = if food == :dust { dough.food == 0 } else { is_left }
      is_cat_asleep and is_on_offer and dough.height + dough.food + food.size <= 20
    }
    :cling => dough.phase() == :peak and starter.grip > 0
    :smear => dough.food > 0
    :spill(to) => is_cat_asleep
      and dough.food == 0
      and kitchen.rim(starter.place, to) is some(rim)
      and rim <= dough.height
  }
}

spec fn is_fair_travel(kitchen: Kitchen, before: Starter, move: Move, after: Starter) -> Bool {
  :spill(to) = move else return after.place == before.place
  after.place == to and before.dough.food == 0 and any edge in kitchen.edges {
    edge.from == before.place and edge.to == to and edge.rim <= before.dough.height
  }
}

spec fn keeps_rising(before: Starter, move: Move, after: Starter, was_salted: Bool) -> Bool {
  before.dough.food == 0
    or after.dough.height > before.dough.height
    or was_salted
    or (move == :smear and before.dough.food <= 2)
}

// These specs spell out the numbers that the player is told, so that a slip in a constant is
// caught.
spec fn has_landed(race: Race, kitchen: Kitchen, place: Place, contents: Contents) -> Bool {
  any tin in kitchen.tins {
    tin.target == place
      and tin.contents == contents
      and (has_spent_dab(race.you, tin.place) or has_spent_dab(race.rye, tin.place))
  }
}

spec fn has_spent_dab(starter: Starter, place: Place) -> Bool {
  any dab in starter.dabs { dab.place == place and dab.dough.food == 0 }
}

spec fn is_salted(race: Race, kitchen: Kitchen, next: Race, place: Place) -> Bool {
  has_landed(next, kitchen, place, :salt) and not has_landed(race, kitchen, place, :salt)
}

spec fn pace_of(race: Race, kitchen: Kitchen, place: Place) -> Int {
  if has_landed(race, kitchen, place, :salt) { return 1 }
  by_warmth = match kitchen.heat.warmth(place, race.turn) {
    :cool => 2
    :warm => 3
    :hot => 4
  }

  if has_landed(race, kitchen, place, :sugar) { by_warmth + 2 } else { by_warmth }
}

spec fn swells_by_the_rules(
  race: Race,
  kitchen: Kitchen,
  next: Race,
  before: Starter,
  move: Move,
  after: Starter,
) -> Bool {
  was = before.dough
  food = match move {
    :eat(meal) => was.food + meal.size
    :smear => max(was.food - 2, 0)
    :wait | :cling | :spill(_) => was.food
  }

  rise = min(food, pace_of(race, kitchen, before.place))
  (unsalted_height, has_sagged) = match move {
    :wait if food == 0 => (max(was.height - 2, 0), true)
    :wait | :eat(_) | :smear if food > 0 => (was.height + rise, false)
    :spill(to) if was.phase() == :peak =>
      (was.height - (kitchen.rim(before.place, to) else 0), false)
    :spill(_) => (0, true)
    else => (was.height, was.has_sagged)  // A cling, or a smear that took the last of the food.
  }

  height = if is_salted(race, kitchen, next, after.place) { 0 } else { unsalted_height }
  phase = if food > rise {
    Phase.rising
  } else if has_sagged or height == 0 {
    :slumped
  } else {
    :peak
  }

  after.dough.height == height and after.dough.food == food - rise and after.dough.phase() == phase
}

spec fn is_earned(before: Starter, move: Move, after: Starter) -> Bool {
  meal = if move is :eat(food) { food.size } else { 0 }
  after.dough.height + after.dough.food <= before.dough.height + before.dough.food + meal
}

spec fn leaves_its_mark(before: Starter, move: Move, after: Starter) -> Bool {
  has_right_snacks = if move is :eat(food) and food != :dust {
    after.eaten == before.eaten + [Snack { place: before.place, food }]
  } else {
    after.eaten == before.eaten
  }

  has_right_dabs = if move == :smear {
    after.dabs.size == before.dabs.size + 1 and after.dabs[before.dabs.size].place == before.place
  } else {
    after.dabs.size == before.dabs.size
  }

  grip = if move is :spill(_) { 2 } else if move == :cling { before.grip - 1 } else { before.grip }
  has_right_snacks and has_right_dabs and after.grip == grip
}

spec fn has_fresh_dab(kitchen: Kitchen, turn: Turn, starter: Starter) -> Bool {
  starter.dabs.last() is some(dab)
    and dab.sniff(kitchen.heat, turn) is :peaks_in(turns)
    and 3 <= turns <= 6
}

spec fn dabs_keep_time(kitchen: Kitchen, turn: Turn, before: Starter, after: Starter) -> Bool {
  after.dabs.size >= before.dabs.size and every at, dab in before.dabs {
    after.dabs[at].place == dab.place
      and is_next_scent(dab.sniff(kitchen.heat, turn), after.dabs[at].sniff(kitchen.heat, turn + 1))
  }
}

fn Race.swapped(self) -> Race { Race { turn: @turn, you: @rye, rye: @you } }

// If you and the rye traded places, you'd be allowed the same moves, with the same results.
pub proof fn the_rye_obeys_your_rules(race: Race, kitchen: Kitchen, yours: Move, ryes: Move) {
  spec traded = race.swapped()
  claim race.refusal(kitchen, race.rye, ryes) == traded.refusal(kitchen, traded.you, ryes)
  claim if race.ending() is none
      and race.allows(kitchen, race.you, yours)
      and race.allows(kitchen, race.rye, ryes) {
    traded.after(kitchen, ryes, yours) == race.after(kitchen, yours, ryes).swapped()
  }
}
