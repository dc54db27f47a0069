fn heights(meal: Amount, pace: Pace, turns: Int) -> List<Int> {
  var dough = Dough.flat().fed(meal), seen = List<Int>()
  for _ in 0..turns {
    dough = dough.fermented(pace)
    seen.push(dough.height)
  }

  seen
}

test "dough rises until its food is gone, and then slumps flat" {
  expect heights(5, 2, 7) == [2, 4, 5, 3, 1, 0, 0]
}

test "a quicker pace reaches the same peak sooner" { expect heights(8, 4, 3) == [4, 8, 6] }

test "the peak lasts one turn" {
  rising = Dough.flat().fed(6).fermented(3)
  expect rising.phase() == :rising
  expect rising.fermented(3).phase() == :peak
  expect rising.fermented(3).fermented(3).phase() == :slumped
}

test "a spill at the peak keeps the spare height, and a late one loses it" {
  peaked = Dough.flat().fed(12).fermented(6).fermented(6)
  expect peaked.spilled(7).height == 5 and peaked.spilled(7).phase() == :peak
  expect peaked.spilled(12).phase() == :slumped
  expect peaked.fermented(2).spilled(7) == Dough.flat()
}

test "a pinch lowers the peak, and can bring it on at once" {
  dough = Dough.flat().fed(7).fermented(3)
  expect dough.pinched().peak_height() == 5
  expect dough.fermented(3).pinched().phase() == :peak
}

test "there's room for 20 of height and food together" {
  dough = Dough.flat().fed(12).fermented(4)
  expect dough.has_room_for(8) and not dough.has_room_for(9)
}
