// Describes how things stand: all that you need for the next move, and no more.
import ./habit { route }
import ./heat { Heat }
import ./kitchen { Kitchen }
import ./night { Turn, clock, dawn, turns }
import ./place { Place }
import ./race { Race, Racer }

// How far ahead a report warns that the cat will get up.
const cat_warning_turns = 3

pub fn conditions(race: Race, kitchen: Kitchen, place: Place) -> Text {
  warmth = kitchen.heat.warmth(place, race.turn).name
  if race.is_covered(kitchen, place, :salt) { return "salted" }
  if race.is_covered(kitchen, place, :sugar) { "{warmth}+sugar" } else { warmth }
}

// How a starter's rise will end if both are left alone, going by the rules themselves.
fn forecast(race: Race, kitchen: Kitchen, racer: Racer) -> Text {
  var later = race
  while later.starter(racer).dough.phase() == :rising {
    if later.ending() is not none { return "too late to peak" }
    later = later.after(kitchen, :wait, :wait)
  }

  // Salt that lands as the food runs out leaves nothing to peak.
  dough = later.starter(racer).dough
  outcome = if dough.phase() == :peak { "peak at {dough.height}" } else { "be salted flat" }
  "due to {outcome} in {turns(later.turn - race.turn)}"
}

pub fn swelling(race: Race, kitchen: Kitchen, racer: Racer) -> Text {
  dough = race.starter(racer).dough
  match dough.phase() {
    :rising => "rising, {dough.height} high, {forecast(race, kitchen, racer)}"
    :peak => "at PEAK, {dough.height} high"
    :slumped => if dough.height == 0 { "flat" } else { "slumping, {dough.height} high" }
  }
}

pub fn food_list(race: Race, kitchen: Kitchen) -> Text {
  race.foods(kitchen, race.you.place).map(food => "{food.name} {food.size}").join(", ")
}

pub fn edge_list(race: Race, kitchen: Kitchen) -> Text {
  kitchen.edges_from(race.you.place)
    .map(edge => {
      note = conditions(race, kitchen, edge.to)
      if note == "cool" {
        "{edge.to.name} {edge.rim}"
      } else {
        "{edge.to.name} {edge.rim} ({note})"
      }
    })
    .join(", ")
}

fn cat_warning(heat: Heat, turn: Turn) -> Text? {
  settles = heat.next_nap(turn)?.starts else dawn  // After her last nap, she prowls until dawn.
  nap = heat.nap(turn)
    else return "The cat is prowling for {turns(settles - turn)}: no eating or spilling."

  if nap.ends >= dawn or nap.ends - turn > cat_warning_turns { return none }
  "The cat stirs. In {turns(nap.ends - turn)} she'll be up, and prowl for {settles - nap.ends}."
}

fn tin_notice(race: Race, kitchen: Kitchen) -> Text? {
  tin = try kitchen.tin_at(race.you.place)
  if race.is_smeared(tin) { return none }
  "A loose-lidded tin of {tin.contents.name} here would tip onto {tin.target.title}."
}

fn rye_status(race: Race, kitchen: Kitchen) -> Text {
  dough = race.rye.dough
  state = match dough.phase() {
    :rising => "rising, {dough.height} high"
    :peak | :slumped => swelling(race, kitchen, :rye)
  }

  heading = route(race, kitchen, race.rye)?.edges.first()
  eyeing = if heading is some(edge) { ", eyeing {edge.to.title}" } else { "" }
  "The rye is {race.rye.place.located()}: {state}{eyeing}."
}

pub fn status(race: Race, kitchen: Kitchen) -> List<Text> {
  place = race.you.place
  var lines: List<Text> = [
    "{clock(race.turn)} {place.located()}, {conditions(race, kitchen, place)}: {swelling(race, kitchen, :you)}.",
    "Food: {food_list(race, kitchen)}. Edges: {edge_list(race, kitchen)}.",
  ]
  if tin_notice(race, kitchen) is some(notice) { lines.push(notice) }
  if cat_warning(kitchen.heat, race.turn) is some(warning) { lines.push(warning) }
  lines.push(rye_status(race, kitchen))
  lines
}
