// Two races with the same scene are alike, and they stay alike if you make the same moves in both.
part of scene

spec fn have_same_food(a: Race, b: Race) -> Bool {
  every snack: Snack {
    if snack.place.stage >= rear(a) { is_eaten(a, snack) == is_eaten(b, snack) }
  }
}

spec fn have_same_fuses(a: Race, b: Race, kitchen: Kitchen) -> Bool {
  every place: Place, food: Amount {
    if kitchen.tin_at(place) is not none { is_lit(a, place, food) == is_lit(b, place, food) }
  }
}

spec fn are_alike(a: Race, b: Race, kitchen: Kitchen) -> Bool {
  a.turn == b.turn
    and rear(a) == rear(b)
    and a.rye.place == b.rye.place
    and a.rye.dough == b.rye.dough
    and a.rye.grip == b.rye.grip
    and have_same_food(a, b)
    and have_same_fuses(a, b, kitchen)
}

proof fn one_scene_is_alike(a: Race, b: Race, kitchen: Kitchen) {
  require scene_of(a, kitchen) == scene_of(b, kitchen)
  claim are_alike(a, b, kitchen)
}

proof fn tins_agree(a: Race, b: Race, kitchen: Kitchen) {
  require have_same_fuses(a, b, kitchen)
  claim every tin in kitchen.tins { a.is_smeared(tin) == b.is_smeared(tin) }
  claim every place: Place, contents: Contents {
    a.is_covered(kitchen, place, contents) == b.is_covered(kitchen, place, contents)
  }

  prove every tin in kitchen.tins { is_lit(a, tin.place, 0) == is_lit(b, tin.place, 0) }
}

proof fn ryes_agree(a: Race, b: Race, kitchen: Kitchen) {
  require are_alike(a, b, kitchen)
  claim habitual_move(a, kitchen, a.rye) == habitual_move(b, kitchen, b.rye)

  tins_agree(a, b, kitchen)
  habits_agree(a, b, kitchen)
}

// After a turn, a dab is either new, with 12 food, or one that had a turn's worth more.
proof fn fuses_burn(
  race: Race,
  kitchen: Kitchen,
  yours: Move,
  ryes: Move,
  place: Place,
  food: Amount,
) {
  require race.ending() is none,
    race.allows(kitchen, race.you, yours),
    race.allows(kitchen, race.rye, ryes)

  spec had = min(food + kitchen.heat.warmth(place, race.turn).pace, max_height)
  spec is_new = food >= 12
    and ((yours == :smear and race.you.place == place)
      or (ryes == :smear and race.rye.place == place))
  claim is_lit(race.after(kitchen, yours, ryes), place, food)
    == (is_new or is_lit(race, place, had))
}

proof fn turns_agree(a: Race, b: Race, kitchen: Kitchen, yours: Move, ryes: Move) {
  require are_alike(a, b, kitchen), is_no_better(a.you, b.you)
  require a.ending() is none, a.allows(kitchen, a.you, yours), a.allows(kitchen, a.rye, ryes)
  require b.ending() is none, b.allows(kitchen, b.you, yours), b.allows(kitchen, b.rye, ryes)

  spec next_a = a.after(kitchen, yours, ryes)
  spec next_b = b.after(kitchen, yours, ryes)
  claim are_alike(next_a, next_b, kitchen) and is_no_better(next_a.you, next_b.you)

  tins_agree(a, b, kitchen)

  // Nobody goes back, so food that you had both passed never matters again.
  prove rear(a) <= rear(next_a) == rear(next_b)
  prove have_same_food(next_a, next_b)
  prove every place: Place, food: Amount {
    if kitchen.tin_at(place) is not none {
      is_lit(next_a, place, food) == is_lit(next_b, place, food)
    }
  } by {
    fuses_burn(a, kitchen, yours, ryes, place, food)
    fuses_burn(b, kitchen, yours, ryes, place, food)
  }

  tins_agree(next_a, next_b, kitchen)
  prove every place: Place { a.pace(kitchen, place) == b.pace(kitchen, place) }
  prove every place: Place {
    a.salt_falls(kitchen, next_a, place) == b.salt_falls(kitchen, next_b, place)
  }

  prove next_a.you.place == next_b.you.place and next_a.rye.place == next_b.rye.place
  prove next_a.you.dough.height == next_b.you.dough.height
    and next_a.you.dough.food == next_b.you.dough.food
  prove next_a.you.dough == next_b.you.dough
  prove next_a.rye.dough == next_b.rye.dough
}

proof fn wins_agree(a: Race, b: Race, kitchen: Kitchen, moves: [Move]) {
  require are_alike(a, b, kitchen), is_no_better(a.you, b.you), is_win(a, kitchen, moves)
  claim is_win(b, kitchen, moves)
  decreases moves.size

  if moves.first() is some(first) {
    ryes_agree(a, b, kitchen)
    turns_agree(a, b, kitchen, first, habitual_move(a, kitchen, a.rye))
    wins_agree(play_turn(a, kitchen, first), play_turn(b, kitchen, first), kitchen, moves[1..])
  }
}

proof fn losses_agree(a: Race, b: Race, kitchen: Kitchen) {
  require are_alike(a, b, kitchen), is_no_better(a.you, b.you), is_lost(b, kitchen)
  claim is_lost(a, kitchen)

  prove every moves: List<Move> {
    if is_win(a, kitchen, moves) { is_win(b, kitchen, moves) }
  } by {
    wins_agree(a, b, kitchen, moves)
  }
}
