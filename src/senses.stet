// What you can find out without spending a turn, by sniffing, listening or recalling the map.
import ./command { Subject }
import ./dab { Scent }
import ./habit { route }
import ./heat { Cycle, Heat }
import ./kitchen { Kitchen }
import ./night { Turn, dawn, turns }
import ./place { Neighbor, Place }
import ./race { Race, Racer }
import ./status { conditions, swelling }

fn smell(scent: Scent) -> Text {
  match scent {
    :peaks_in(count) => {
      note = if count > 4 { "wet flour" } else if count > 2 { "yogurt" } else { "ripe apples" }
      "{note}. It peaks in {turns(count)}"
    }
    :at_peak => "cider. It's at its peak"
    :past_peak => "vinegar. It's past its peak"
  }
}

// Sniffs the dabs in one place, or all of them.
fn sniff_dabs(race: Race, kitchen: Kitchen, only: Place?) -> List<Text> {
  var lines = List<Text>()
  for racer in Racer.all {
    owner = if racer == :you { "Your" } else { "The rye's" }
    for dab in race.starter(racer).dabs {
      if only is not none and only != dab.place { continue }
      scent = dab.sniff(kitchen.heat, race.turn)
      lines.push("{owner} dab {dab.place.located()} smells of {smell(scent)}.")
    }
  }

  if not lines.is_empty() { return lines }
  ["Nobody has left a dab {if only is some(place) { place.located() } else { "anywhere" }}."]
}

pub fn sniff(race: Race, kitchen: Kitchen, subject: Subject) -> List<Text> {
  yourself = "You're {swelling(race, kitchen, :you)}."
  rye = "The rye is {swelling(race, kitchen, :rye)}."
  match subject {
    :everything => [yourself, rye] + sniff_dabs(race, kitchen, none)
    :dabs => sniff_dabs(race, kitchen, none)
    :dabs_in(place) => sniff_dabs(race, kitchen, place)
    :yourself => [yourself]
    :rye => [rye]
  }
}

fn hear_appliance(appliance: Neighbor, cycle: Cycle, turn: Turn) -> Text {
  warmed = Place.all.filter(place => place.neighbor == appliance).map(place => place.name)
  afterglow = "warm for {cycle.cold - cycle.stops}"
  outlook = if turn < cycle.starts {
    "starts in {turns(cycle.starts - turn)}: hot for {cycle.stops - cycle.starts}, {afterglow}"
  } else {
    match cycle.warmth(turn) {
      :hot => "is hot for {turns(cycle.stops - turn)}, then {afterglow}"
      :warm => "is warm for {turns(cycle.cold - turn)}"
      :cool => "is done for the night"
    }
  }

  "The {appliance.name} ({warmed.join(", ")}) {outlook}."
}

fn hear_cat(heat: Heat, turn: Turn) -> List<Text> {
  now = if heat.nap(turn) is some(nap) {
    "The cat is asleep {nap.bed.located()}, and keeps it hot for {turns(nap.ends - turn)}."
  } else {
    "The cat is prowling."
  }

  next = heat.next_nap(turn) else return [now]
  [
    now,
    "She'll settle {next.bed.located()} in {turns(next.starts - turn)}, and stay for {next.ends - next.starts}.",
  ]
}

pub fn listen(heat: Heat, turn: Turn) -> List<Text> {
  [
    hear_appliance(:radiator, heat.radiator, turn),
    hear_appliance(:dishwasher, heat.dishwasher, turn),
  ]
    + hear_cat(heat, turn)
    + ["Dawn is in {turns(dawn - turn)}."]
}

table occupant(has_you: Bool, has_rye: Bool) -> Str {
  true  | true  => "both"
  true  | false => "you"
  false | true  => "rye"
  false | false => ""
}

fn map_row(who: Str, place: Str, warmth: Str, food: Str, edges: Str) -> Text {
  "{who.pad_end(5)}{place.pad_end(9)}{warmth.pad_end(11)}{food.pad_end(18)}{edges}"
}

// Leaves out the stages that you've both passed.
pub fn map(race: Race, kitchen: Kitchen) -> List<Text> {
  var lines: List<Text> = [map_row("", "PLACE", "WARMTH", "FOOD", "EDGES")]
  rear = min(race.you.place.stage, race.rye.place.stage)
  for place in Place.all.filter(place => place.stage >= rear and place != :bowl) {
    snacks = race.foods(kitchen, place).filter(food => food != :dust).map(food => food.name)
    edges = kitchen.edges_from(place).map(edge => "{edge.to.name} {edge.rim}")
    who = occupant(race.you.place == place, race.rye.place == place)
    lines.push(
      map_row(who, place.name, conditions(race, kitchen, place), snacks.join(" "), edges.join(", "))
    )
  }

  for tin in kitchen.tins.filter(tin => not race.has_popped(tin)).sorted_by(tin => Int(tin.place)) {
    ticking = if race.is_smeared(tin) { " There's a dab under its lid." } else { "" }
    lines.push(
      "The {tin.contents.name} {tin.place.located()} would tip onto {tin.target.title}.{ticking}"
    )
  }

  if route(race, kitchen, race.rye) is some(way) {
    lines.push("The rye means to go: {way.edges.map(edge => edge.to.name).join(", ")}.")
  }

  lines
}
