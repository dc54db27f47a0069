test "each seed deals its own kitchen, the same every time, where the rye is a threat" {
  set_time_limit(120s)
  var seen = List<Kitchen>()
  for seed in [u64(0), 1, 2, 3, 4, 5, u64.max_value()] {
    kitchen = deal(seed).kitchen
    expect kitchen == deal(seed).kitchen and not seen.has(kitchen)
    expect after_idling(kitchen, 36).ending() == :lost
    seen.push(kitchen)
  }
}

test "a seed with no good draw gets the house kitchen, which can be won" {
  fallback = deal(7, draws: 0)
  expect fallback.kitchen == deal(0).kitchen
  expect wins(Race.start(), fallback.kitchen, fallback.solution)
}

test "the first move that the opening suggests can still win" {
  // These seeds' first good-looking draws are traps.
  kitchen = deal(each(u64(60), 179, 209)).kitchen
  expect find_win(play_turn(Race.start(), kitchen, :eat(:crumbs)), kitchen) is not none
}
