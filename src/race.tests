import ./fixtures { galley, waits, with_rye_waiting }

fn refusal_after(moves: [Move], move: Move) -> Refusal? {
  race = with_rye_waiting(moves)
  race.refusal(galley(), race.you, move)
}

test "eat, wait and spill" {
  race = with_rye_waiting([:eat(:crumbs), :wait, :spill(:rack)])
  expect race.turn == 3 and race.you.place == :rack and race.you.dough.height == 0
}

test "a spill needs an edge, a finished rise and enough height" {
  expect refusal_after([:eat(:crumbs), :wait], :spill(:bowl)) == :no_edge(:bowl)
  expect refusal_after([:eat(:jam), :wait], :spill(:rack)) == :still_rising
  expect refusal_after([:eat(:crumbs), :wait], :spill(:shelf)) == :too_low(6)
  expect refusal_after([:eat(:crumbs), :wait, :wait], :spill(:rack)) == :too_low(4)
}

test "a snack is eaten once, and dust never runs out" {
  expect refusal_after([:eat(:crumbs)], :eat(:crumbs)) == :no_such_food(:crumbs)
  expect with_rye_waiting([:eat(:dust), :eat(:dust), :eat(:dust)]).you.dough.height == 3
  expect refusal_after([:eat(:flour), :eat(:jam)], :eat(:crumbs)) == :too_full(:crumbs)
}

test "what the rye has eaten is gone, unless you go for it on the same turn" {
  together = Race { ..Race.start(), you: Starter { place: :shelf } }
  expect together.after(galley(), :wait, :eat(:oats)).foods(galley(), :shelf) == [:dust, :jam]

  both = together.after(galley(), :eat(:oats), :eat(:oats))
  expect both.you.dough.peak_height() == 6 and both.rye.dough.peak_height() == 6
}

test "clinging holds a peak for two turns in each place" {
  expect refusal_after([:eat(:crumbs)], :cling) == :not_at_peak
  expect refusal_after([:eat(:crumbs), :wait, :wait], :cling) == :not_at_peak
  expect refusal_after([:eat(:crumbs), :wait, :cling, :cling], :cling) == :no_grip
  expect with_rye_waiting([:eat(:crumbs), :wait, :cling, :cling, :spill(:rack)]).you.grip == 2
}

test "nobody spills while the cat prowls, but you can cling until she settles" {
  peaked = waits(8) + [:eat(:crumbs), :wait]
  expect refusal_after(peaked, :spill(:rack)) == :cat_prowling
  expect refusal_after(peaked + [:cling, :cling], :spill(:rack)) is none
}

test "dust is no substitute for waiting or clinging" {
  expect refusal_after([:eat(:crumbs)], :eat(:dust)) == :above_dust
  expect refusal_after(waits(8) + [:eat(:crumbs), :wait], :eat(:dust)) == :cat_prowling
}

test "spare height from a peak can carry you over the next edge at once" {
  expect with_rye_waiting([:eat(:flour)] + waits(5) + [:spill(:rack), :spill(:bowl)]).ending()
    == :won
}

test "warmth speeds you up" {
  on_the_cat = Race { ..Race.start(), you: Starter { place: :trolley, dough: Dough.flat().fed(8) } }
  expect with_rye_waiting([:wait], on_the_cat).you.dough.height == 4
}

test "the race ends when someone is in the bowl, or at dawn" {
  ready = Starter { place: :rack, dough: Dough.flat().fed(6).fermented(6) }
  last_turn = Race { turn: 35, you: ready, rye: ready }
  expect last_turn.ending() is none
  expect last_turn.after(galley(), :spill(:bowl), :wait).ending() == :won
  expect last_turn.after(galley(), :wait, :spill(:bowl)).ending() == :lost
  expect last_turn.after(galley(), :spill(:bowl), :spill(:bowl)).ending() == :marbled
  expect last_turn.after(galley(), :wait, :wait).ending() == :sunrise
}

test "a smear needs rising dough, and takes two of its food" {
  expect refusal_after([], :smear) == :not_rising
  expect with_rye_waiting([:eat(:jam), :smear]).you.dough == Dough.flat().fed(6).fermented(4)
  expect with_rye_waiting([:eat(:crumbs), :smear]).you.dough.phase() == :peak
}

test "a dab keeps fermenting after you've gone, and peaks six turns later" {
  left_behind = with_rye_waiting([:eat(:oats), :smear, :spill(:rack)] + waits(4))
  expect left_behind.you.dabs[0].place == :jar and not left_behind.you.dabs[0].has_peaked()
  expect with_rye_waiting([:wait], left_behind).you.dabs[0].dough.phase() == :peak
}

test "a smear under a lid pops it six turns later, and the salt flattens whoever is beneath" {
  var race = with_rye_waiting([:eat(:oats), :smear] + waits(3))
  race = race.after(galley(), :wait, :eat(:jam)).after(galley(), :wait, :wait)
  expect not race.has_popped(galley().tins[0]) and race.rye.dough.height == 4

  race = with_rye_waiting([:wait], race)
  expect race.has_popped(galley().tins[0]) and race.rye.dough.height == 0

  // The salt only knocks it flat once, but slows it for good.
  expect with_rye_waiting(waits(2), race).rye.dough.height == 2
  expect with_rye_waiting(waits(20), race).pace(galley(), :shelf) == 1
}

test "your own salt flattens you too" {
  race = with_rye_waiting([:eat(:flour), :smear] + waits(3) + [:spill(:shelf), :eat(:jam)])
  expect race.you.dough.height == 5
  expect with_rye_waiting([:wait], race).you.dough.height == 0
}

test "sugar quickens the place where it lands" {
  race = with_rye_waiting([:eat(:crumbs), :wait, :spill(:rack), :eat(:oats), :smear] + waits(5))
  expect race.pace(galley(), :sill) == 2
  expect with_rye_waiting([:wait], race).pace(galley(), :sill) == 4
}
