import ./heat { Cycle, Nap }

const dishwasher_at_two = Heat {
  radiator: Cycle { starts: 0, stops: 0, cold: 99 },
  dishwasher: Cycle { starts: 2, stops: 99, cold: 99 },
  naps: [Nap { bed: :chair, starts: 0, ends: 99 }],
}

test "a dab peaks in six turns where it's cool, four where it's warm and three where it's hot" {
  expect Dab.new(:larder).sniff(dishwasher_at_two, 0) == :peaks_in(6)
  expect Dab.new(:rack).sniff(dishwasher_at_two, 0) == :peaks_in(4)
  expect Dab.new(:chair).sniff(dishwasher_at_two, 0) == :peaks_in(3)
}

test "a sniff allows for a dishwasher that hasn't started yet" {
  var dab = Dab.new(:drainer), scents = List<Scent>()
  for turn in 0..6 {
    scents.push(dab.sniff(dishwasher_at_two, turn))
    dab = dab.fermented(dishwasher_at_two, turn)
  }

  expect scents == [:peaks_in(4), :peaks_in(3), :peaks_in(2), :peaks_in(1), :at_peak, :past_peak]
}
