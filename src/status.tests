import ./dab { Dab }
import ./dough { Dough }
import ./fixtures { galley, waits, with_rye_waiting }
import ./heat { Nap }
import ./race { Move, Starter }

test "the status at midnight" {
  expect status(Race.start(), galley()) == [
    "00:00 in your jar, cool: flat.",
    "Food: dust 1, crumbs 4, oats 6, jam 8, flour 11. Edges: rack 4, shelf 6.",
    "A loose-lidded tin of salt here would tip onto the next shelf.",
    "The rye is on the next shelf: flat, eyeing the cupboard.",
  ]
}

test "your swelling, from a meal to the slump" {
  described = List.filled_by(
    4,
    count => swelling(with_rye_waiting([Move.eat(:oats)] + waits(count)), galley(), :you),
  )
  expect described == [
    "rising, 2 high, due to peak at 6 in 2 turns",
    "rising, 4 high, due to peak at 6 in 1 turn",
    "at PEAK, 6 high",
    "slumping, 4 high",
  ]
}

test "the forecast allows for salt that's about to fall, and for dawn" {
  doomed = with_rye_waiting([:eat(:flour), :smear] + waits(3) + [:spill(:shelf), :eat(:jam)])
  expect swelling(doomed, galley(), :you) == "rising, 5 high, due to peak at 4 in 5 turns"
  expect swelling(with_rye_waiting(waits(34) + [:eat(:jam)]), galley(), :you)
    == "rising, 2 high, too late to peak"
}

test "an edge says what's waiting on the far side" {
  expect edge_list(with_rye_waiting([:eat(:oats), :smear] + waits(6)), galley())
    == "rack 4, shelf 6 (salted)"
}

test "the cat gives three turns' warning" {
  expect cat_warning(galley().heat, 6) is none
  expect cat_warning(galley().heat, 7) == "The cat stirs. In 3 turns she'll be up, and prowl for 2."
  expect cat_warning(galley().heat, 11) == "The cat is prowling for 1 turn: no eating or spilling."
  expect cat_warning(galley().heat, 12) is none
}

test "the cat gives warning of a last prowl, unless it's after dawn" {
  early = Heat { ..galley().heat, naps: [Nap { bed: :chair, starts: 0, ends: 35 }] }
  expect cat_warning(early, 33) == "The cat stirs. In 2 turns she'll be up, and prowl for 1."
  expect cat_warning(early, 35) == "The cat is prowling for 1 turn: no eating or spilling."
  expect cat_warning(Heat { ..early, naps: [Nap { bed: :chair, starts: 0, ends: 36 }] }, 35) is none
}

// Waits out a rise, and returns the forecast that would have been true, going by the reports.
fn in_hindsight(start: Race, racer: Racer) -> Text {
  var race = start
  while swelling(race, galley(), racer).starts_with("rising") {
    if race.turn == 36 { return "too late to peak" }
    race = with_rye_waiting([:wait], race)
  }

  outcome = match swelling(race, galley(), racer).words().list().map(word => word[..])[..] {
    ["at", "PEAK,", height, "high"] => "peak at {height}"
    ["flat"] => "be salted flat"
    else => panic("a rise ends at a peak or under salt")
  }

  "due to {outcome} in {turns(race.turn - start.turn)}"
}

test "a forecast comes true, whenever the salt lands and however near dawn is" {
  racer = each(Racer.all)
  turn = each(1, 32)
  for dab_food in 1..=12 {
    dab = Dab { place: :jar, dough: Dough.flat().fed(dab_food) }
    for food in 1..=20 {
      beneath = Starter { place: :shelf, dough: Dough.flat().fed(food), dabs: [dab] }
      race = Race { ..Race.start(), turn, you: beneath }
      start = if racer == :you { race } else { Race { turn, you: race.rye, rye: race.you } }
      expect swelling(start, galley(), racer) == "rising, 0 high, {in_hindsight(start, racer)}"
    }
  }
}
