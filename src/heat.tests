const night = Heat {
  radiator: Cycle { starts: 0, stops: 2, cold: 4 },
  dishwasher: Cycle { starts: 2, stops: 4, cold: 5 },
  naps: [Nap { bed: :chair, starts: 0, ends: 2 }, Nap { bed: :sill, starts: 4, ends: 6 }],
}

fn through_the_night(place: Place) -> Text {
  List.filled_by(6, turn => night.warmth(place, turn).name).join(" ")
}

test "the radiator cools" {
  expect through_the_night(:rack) == "hot hot warm warm cool cool"
}

test "the dishwasher runs, and stays warm for a while" {
  expect through_the_night(:drainer) == "cool cool hot hot warm cool"
}

test "the cat takes her warmth from bed to bed" {
  expect through_the_night(:chair) == "hot hot cool cool cool cool"
  expect through_the_night(:sill) == "hot hot warm warm hot hot"
  expect through_the_night(:larder) == "cool cool cool cool cool cool"
}

test "the cat prowls between naps" {
  expect List.filled_by(6, turn => night.is_cat_prowling(turn))
    == [false, false, true, true, false, false]
  expect night.next_nap(2)?.bed == :sill
}
