// What you can find out without spending a turn, by sniffing, listening or recalling the map.
import ./command { Subject }
import ./dab { Scent }
import ./habit { route }
import ./heat { Cycle, Heat }
import ./kitchen { Kitchen }
import ./night { Turn, dawn, turns }
import ./place { Neighbor, Place }
import ./race { Race, Racer }
import ./status { conditions, swelling }

fn smell(scent: Scent) -> Text {
  match scent {
    :peaks_in(count) => {
      note = if count > 4 { "wet flour" } else if count > 2 { "yogurt" } else { "ripe apples" }
      "{note}. It peaks in {turns(count)}"
    }
    :at_peak => "cider. It's at its peak"
    :past_peak => "vinegar. It's past its peak"
  }
}

fn dab_line(racer: Racer, place: Place, scent: Scent) -> Text {
  owner = if racer == :you { "Your" } else { "The rye's" }
  "{owner} dab {place.located()} smells of {smell(scent)}."
}

fn no_dab_line(only: Place?) -> Text {
  "Nobody has left a dab {if only is some(place) { place.located() } else { "anywhere" }}."
}

// Sniffs the dabs in one place, or all of them.
fn sniff_dabs(race: Race, kitchen: Kitchen, only: Place?) -> List<Text> {
  claim tells_of_dabs(result, race, kitchen, only)

  lines = sniff_own(race, kitchen, :you, only) + sniff_own(race, kitchen, :rye, only)
  if lines.is_empty() { [no_dab_line(only)] } else { lines }
}

fn sniff_own(race: Race, kitchen: Kitchen, racer: Racer, only: Place?) -> List<Text> {
  race.starter(racer).dabs
    .filter(dab => only is none or only == dab.place)
    .map(dab => dab_line(racer, dab.place, dab.sniff(kitchen.heat, race.turn)))
}

// Each dab that was asked about has a line with its owner, place and forecast, and there's no other
// line. Only if there are no such dabs does it say so.
spec fn tells_of_dabs(lines: [Text], race: Race, kitchen: Kitchen, only: Place?) -> Bool {
  yours = race.you.dabs.filter(dab => only is none or only == dab.place)
  ryes = race.rye.dabs.filter(dab => only is none or only == dab.place)
  if yours.size + ryes.size == 0 { return lines == [no_dab_line(only)] }
  lines.size == yours.size + ryes.size and every at, dab in yours + ryes {
    owner = if at < yours.size { Racer.you } else { :rye }
    lines[at] == dab_line(owner, dab.place, dab.sniff(kitchen.heat, race.turn))
  }
}

pub fn sniff(race: Race, kitchen: Kitchen, subject: Subject) -> List<Text> {
  claim match subject {
    :everything => result.size > 2 and tells_of_dabs(result[2..], race, kitchen, none)
    :dabs => tells_of_dabs(result, race, kitchen, none)
    :dabs_in(place) => tells_of_dabs(result, race, kitchen, place)
    :yourself | :rye => result.size == 1
  }

  yourself = "You're {swelling(race, kitchen, :you)}."
  rye = "The rye is {swelling(race, kitchen, :rye)}."
  match subject {
    :everything => [yourself, rye] + sniff_dabs(race, kitchen, none)
    :dabs => sniff_dabs(race, kitchen, none)
    :dabs_in(place) => sniff_dabs(race, kitchen, place)
    :yourself => [yourself]
    :rye => [rye]
  }
}

fn hear_appliance(appliance: Neighbor, cycle: Cycle, turn: Turn) -> Text {
  warmed = Place.all.filter(place => place.neighbor == appliance).map(place => place.name)
  afterglow = "warm for {cycle.cold - cycle.stops}"
  outlook = if turn < cycle.starts {
    "starts in {turns(cycle.starts - turn)}: hot for {cycle.stops - cycle.starts}, {afterglow}"
  } else {
    match cycle.warmth(turn) {
      :hot => "is hot for {turns(cycle.stops - turn)}, then {afterglow}"
      :warm => "is warm for {turns(cycle.cold - turn)}"
      :cool => "is done for the night"
    }
  }

  "The {appliance.name} ({warmed.join(", ")}) {outlook}."
}

fn hear_cat(heat: Heat, turn: Turn) -> List<Text> {
  now = if heat.nap(turn) is some(nap) {
    "The cat is asleep {nap.bed.located()}, and keeps it hot for {turns(nap.ends - turn)}."
  } else {
    "The cat is prowling."
  }

  next = heat.next_nap(turn) else return [now]
  [
    now,
    "She'll settle {next.bed.located()} in {turns(next.starts - turn)}, and stay for {next.ends - next.starts}.",
  ]
}

pub fn listen(heat: Heat, turn: Turn) -> List<Text> {
  [
    hear_appliance(:radiator, heat.radiator, turn),
    hear_appliance(:dishwasher, heat.dishwasher, turn),
  ]
    + hear_cat(heat, turn)
    + ["Dawn is in {turns(dawn - turn)}."]
}

table occupant(has_you: Bool, has_rye: Bool) -> Str {
  true  | true  => "both"
  true  | false => "you"
  false | true  => "rye"
  false | false => ""
}

fn map_row(who: Str, place: Str, warmth: Str, food: Str, edges: Str) -> Text {
  "{who.pad_end(5)}{place.pad_end(9)}{warmth.pad_end(11)}{food.pad_end(18)}{edges}"
}

// Leaves out the stages that you've both passed.
pub fn map(race: Race, kitchen: Kitchen) -> List<Text> {
  var lines: List<Text> = [map_row("", "PLACE", "WARMTH", "FOOD", "EDGES")]
  rear = min(race.you.place.stage, race.rye.place.stage)
  for place in Place.all.filter(place => place.stage >= rear and place != :bowl) {
    snacks = race.foods(kitchen, place).filter(food => food != :dust).map(food => food.name)
    edges = kitchen.edges_from(place).map(edge => "{edge.to.name} {edge.rim}")
    who = occupant(race.you.place == place, race.rye.place == place)
    lines.push(
      map_row(who, place.name, conditions(race, kitchen, place), snacks.join(" "), edges.join(", "))
    )
  }

  for tin in kitchen.tins.filter(tin => not race.has_popped(tin)).sorted_by(tin => Int(tin.place)) {
    ticking = if race.is_smeared(tin) { " There's a dab under its lid." } else { "" }
    lines.push(
      "The {tin.contents.name} {tin.place.located()} would tip onto {tin.target.title}.{ticking}"
    )
  }

  if route(race, kitchen, race.rye) is some(way) {
    lines.push("The rye means to go: {way.edges.map(edge => edge.to.name).join(", ")}.")
  }

  lines
}
