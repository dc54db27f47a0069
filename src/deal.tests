import ./fixtures { fingerprint, inventory, waits, with_rye_racing }
import ./habit { habitual_move }
import ./winning { wins }

test "each seed deals its own kitchen, the same every time, where the rye is a threat" {
  set_time_limit(120s)
  var seen = List<Kitchen>()
  for seed in [u64(0), 1, 2, 3, 4, 5, u64.max_value()] {
    kitchen = deal(seed).kitchen
    expect kitchen == deal(seed).kitchen and not seen.has(kitchen)
    expect after_idling(kitchen, 36).ending() == :lost
    seen.push(kitchen)
  }
}

test "a seed with no good draw gets the house kitchen, which can be won" {
  fallback = deal(7, draws: 0)
  expect fallback.kitchen == deal(0).kitchen
  expect wins(Race.start(), fallback.kitchen, fallback.solution)
}

test "the first move that the opening suggests can still win" {
  // Each of these seeds first draws a kitchen whose only fault is that no win is found after
  // `eat crumbs`.
  kitchen = deal(each(u64(60), 179, 209)).kitchen
  expect find_win(with_rye_racing([:eat(:crumbs)], kitchen), kitchen) is not none
}

test "copying the rye's habits doesn't beat it" {
  // Each of these seeds first draws a kitchen whose only fault is that copying the rye wins.
  kitchen = deal(each(u64(0), 4, 13)).kitchen
  var race = Race.start()
  while race.ending() is none {
    race = play_turn(race, kitchen, habitual_move(race, kitchen, race.you))
  }

  expect race.ending() != :won
}

test "there's still a win after two wasted turns" {
  // Seeds 1 and 2 first draw a kitchen with no turn to spare, and 14 and 24 a kitchen with one.
  kitchen = deal(each(u64(1), 2, 14, 24)).kitchen
  late = with_rye_racing(waits(2), kitchen)
  expect find_win(late, kitchen) is some(moves) and wins(Race.start(), kitchen, waits(2) + moves)
}

// Players come back to a kitchen by its seed, so these answers must never change. They depend on
// the draw, and also on the rules, the rye's habits and the search, which decide what's thrown
// back.
test "kitchen 1 is the one that it has always been" {
  expect inventory(deal(1).kitchen) == [
    "jar>rack 5, jar>shelf 6, rack>cupboard 7, shelf>sill 6, cupboard>larder 6, "
      + "cupboard>drainer 8, sill>drainer 6, larder>breadbin 6, drainer>counter 8, "
      + "breadbin>chair 8, breadbin>trolley 7, counter>trolley 8, chair>bowl 8, trolley>bowl 7, "
      + "shelf>larder 14, breadbin>bowl 14",
    "jar crumbs, jar oats, rack flour, rack oats, shelf crumbs, shelf oats, shelf jam, "
      + "cupboard oats, cupboard jam, sill crumbs, sill oats, sill jam, larder flour, larder oats, "
      + "larder crumbs, drainer jam, drainer crumbs, drainer flour, breadbin crumbs, breadbin jam, "
      + "breadbin flour, counter flour, counter jam, chair crumbs, chair oats, chair flour, "
      + "trolley jam, trolley flour",
    "salt rack>larder, salt sill>breadbin, salt cupboard>trolley, sugar drainer>counter",
    "radiator 0 7 12",
    "dishwasher 11 15 19",
    "breadbin 0-8, larder 9-18, chair 20-25, sill 27-35, drainer 36-41",
  ]
}

fn twenty_deals_from(first: u64) -> Text {
  fingerprint(List.filled_by(20, at => deal(first + u64(at)).kitchen))
}

test "a hundred seeds deal the kitchens that they always have" {
  set_time_limit(120s)
  (first, expected) = each(
    (u64(0), "76f3ba47c0b4e9b3"),
    (20, "aedd9cd375a6bfac"),
    (40, "d449516c44761e47"),
    (99_980, "0b006ffff860cb80"),
    (u64.max_value() - 19, "2d248b184185d52b"),
  )
  expect twenty_deals_from(first) == expected
}
