// What happened during a turn, and how to tell it.
import ./habit { habitual_move }
import ./heat { Heat, Warmth }
import ./kitchen { Food, Kitchen, Tin }
import ./night { Turn }
import ./place { Place }
import ./race { Move, Race, Racer }

pub type Spill = neat | late | long

pub type Event =
  | ate(Racer, Food)
  | clung(Racer)
  | smeared(Racer, Tin?)  // Holds the tin, if there's one that's still shut.
  | spilled(Racer, Place, Spill)
  | missed_peak(Racer)
  | dab_peaked(Racer, Place)
  | popped(Tin)
  | flattened(Racer)
  | radiator(Warmth)
  | dishwasher(Warmth)
  | cat_gets_up
  | cat_settles(Place)

fn move_event(before: Race, kitchen: Kitchen, racer: Racer, move: Move) -> Event? {
  starter = before.starter(racer)
  was_at_peak = starter.dough.phase() == :peak
  match move {
    :wait => if was_at_peak { :missed_peak(racer) } else { none }
    :eat(food) => :ate(racer, food)
    :cling => :clung(racer)
    :smear => {
      tin = kitchen.tin_at(starter.place) else return :smeared(racer, none)
      :smeared(racer, if before.has_popped(tin) { none } else { tin })
    }
    :spill(to) => {
      if to.stage > starter.place.stage + 1 { return :spilled(racer, to, :long) }
      :spilled(racer, to, if was_at_peak { :neat } else { :late })
    }
  }
}

// A flattening is told as "It knocks you flat", so it has to come straight after its own pop.
fn pop_events(before: Race, after: Race, kitchen: Kitchen, tin: Tin) -> List<Event> {
  var events: List<Event> = [:popped(tin)]
  if before.salt_falls(kitchen, after, tin.target) {
    for racer in Racer.all {
      if after.starter(racer).place == tin.target { events.push(:flattened(racer)) }
    }
  }

  events
}

fn dab_events(before: Race, after: Race, kitchen: Kitchen) -> List<Event> {
  pops = kitchen.tins.filter(tin => after.has_popped(tin) and not before.has_popped(tin))
  var events = pops.flat_map(tin => pop_events(before, after, kitchen, tin))
  for racer in Racer.all {
    for dab in after.starter(racer).dabs {
      if dab.dough.phase() == :peak and pops.all(tin => tin.place != dab.place) {
        events.push(:dab_peaked(racer, dab.place))
      }
    }
  }

  events
}

fn heat_events(heat: Heat, before: Turn, after: Turn) -> List<Event> {
  var events = List<Event>()
  radiator = heat.radiator.warmth(after)
  if radiator != heat.radiator.warmth(before) { events.push(:radiator(radiator)) }
  dishwasher = heat.dishwasher.warmth(after)
  if dishwasher != heat.dishwasher.warmth(before) { events.push(:dishwasher(dishwasher)) }
  if heat.cat_bed(after) != heat.cat_bed(before) {
    events.push(if heat.cat_bed(after) is some(bed) { :cat_settles(bed) } else { :cat_gets_up })
  }

  events
}

// The events of the turn on which you played `yours`.
pub fn events(before: Race, after: Race, kitchen: Kitchen, yours: Move) -> List<Event> {
  ryes = habitual_move(before, kitchen, before.rye)
  moves = [move_event(before, kitchen, :you, yours), move_event(before, kitchen, :rye, ryes)]
  moves.filter_map(event => event)
    + dab_events(before, after, kitchen)
    + heat_events(kitchen.heat, before.turn, after.turn)
}

table eating(food: Food) -> Str {
  :dust   => "You lick up some flour dust."
  :crumbs => "You creep over the crumbs and they're gone."
  :oats   => "You fold yourself around the oats."
  :jam    => "You engulf a blot of jam, and fizz."
  :flour  => "You wallow in the flour. This will take a while."
}

pub fn story(happened: [Event]) -> Text {
  if happened.is_empty() { return "You wait. Bubbles tick." }
  happened.map(event => event.told()).join(" ")
}

fn Event.told(self) -> Text {
  match self {
    :ate(:you, food) => eating(food)
    :ate(:rye, food) => "The rye eats {if food == :dust { "dust" } else { "the {food.name}" }}."
    :clung(:you) => "You cling to the edge, quivering."
    :clung(:rye) => "The rye clings on."
    :smeared(:you, some(tin)) => "You work a dab under the lid of the {tin.contents.name} tin."
    :smeared(:you, none) => "With no lid here to pop, you wipe a dab into a crack."
    :smeared(:rye, some(tin)) =>
      "The rye slips a dab under the lid of the {tin.contents.name} tin above {tin.target.title}."
    :smeared(:rye, none) => "The rye leaves a dab behind."
    :spilled(:you, to, :neat) => "You bulge, tip, and land {to.located()}. Flop."
    :spilled(:you, to, :late) => "You dribble over the edge, and end up {to.located()}."
    :spilled(:you, to, :long) =>
      "You pour through the dark in one long rope, and land {to.located()}."
    :spilled(:rye, to, :long) => "The rye takes the long flop, and lands {to.located()}."
    :spilled(:rye, to, _) => "A wet slap: the rye lands {to.located()}."
    :missed_peak(:you) => "Your peak passes with a sigh."
    :missed_peak(:rye) => "The rye sags."
    :dab_peaked(:you, place) => "Your dab {place.located()} peaks, unapplauded."
    :dab_peaked(:rye, place) => "The rye's dab {place.located()} peaks."
    :popped(tin) => "POP! A lid goes {tin.place.located()}, and {tin.contents.name} hisses down onto {tin.target.title}."
    :flattened(:you) => "It knocks you flat."
    :flattened(:rye) => "It knocks the rye flat."
    :radiator(:hot) => "The radiator gurgles to life."
    :radiator(:warm) => "The radiator ticks, cooling."
    :radiator(:cool) => "The radiator has gone cold."
    :dishwasher(:hot) => "The dishwasher shudders and starts to steam."
    :dishwasher(:warm) => "The dishwasher drains and stops, still warm."
    :dishwasher(:cool) => "The dishwasher has gone cold."
    :cat_gets_up => "The cat gets up."
    :cat_settles(bed) => "The cat turns round twice and settles {bed.located()}."
  }
}
