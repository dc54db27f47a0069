import ./command { parse }
import ./fixtures { galley, waits, with_rye_waiting }
import ./prose { puzzlement }

test "a sniff follows a dab from the smear to the slump, from anywhere" {
  left_behind = with_rye_waiting([:eat(:oats), :smear, :spill(:rack)])
  smelled = List.filled_by(
    7,
    count => sniff(with_rye_waiting(waits(count), left_behind), galley(), :dabs)[0],
  )
  expect smelled == [
    "Your dab in your jar smells of wet flour. It peaks in 5 turns.",
    "Your dab in your jar smells of yogurt. It peaks in 4 turns.",
    "Your dab in your jar smells of yogurt. It peaks in 3 turns.",
    "Your dab in your jar smells of ripe apples. It peaks in 2 turns.",
    "Your dab in your jar smells of ripe apples. It peaks in 1 turn.",
    "Your dab in your jar smells of cider. It's at its peak.",
    "Your dab in your jar smells of vinegar. It's past its peak.",
  ]
}

test "you can sniff the rye's dabs, one place, or everything" {
  race = Race.start().after(galley(), :eat(:jam), :eat(:jam)).after(galley(), :wait, :smear)
  expect sniff(race, galley(), :dabs_in(:jar)) == ["Nobody has left a dab in your jar."]
  expect sniff(race, galley(), :everything) == [
    "You're rising, 4 high, due to peak at 8 in 2 turns.",
    "The rye is rising, 4 high, due to peak at 6 in 1 turn.",
    "The rye's dab on the next shelf smells of wet flour. It peaks in 6 turns.",
  ]
}

test "sniffing a place finds every dab there, whoever left it, and no others" {
  var race = with_rye_waiting([:eat(:flour), :smear] + waits(3) + [:spill(:shelf)])
  race = race.after(galley(), :eat(:oats), :eat(:jam)).after(galley(), :smear, :wait)
  race = race.after(galley(), :wait, :smear)
  expect sniff(race, galley(), :dabs_in(:shelf)) == [
    "Your dab on the next shelf smells of wet flour. It peaks in 5 turns.",
    "The rye's dab on the next shelf smells of wet flour. It peaks in 6 turns.",
  ]
  expect sniff(race, galley(), :dabs_in(:jar))
    == ["Your dab in your jar smells of vinegar. It's past its peak."]
  expect sniff(race, galley(), :dabs_in(:rack)) == ["Nobody has left a dab on the spice rack."]
  expect sniff(Race.start(), galley(), :dabs) == ["Nobody has left a dab anywhere."]
}

test "all that a puzzled sniff offers can be sniffed, in its own words" {
  offers = puzzlement(:unknown_subject).trim_prefix("You can sniff ").replace(" or ", ", ")
  for offer in offers.split_text(", ") {
    expect parse("sniff {offer.replace("a place", "the larder")}", :jar) is :sniff(_)
  }
}

test "a dab can be sniffed by what a sniff calls it" {
  place = each(Place.all)
  line = dab_line(each(Racer.all), place, :at_peak)
  expect parse("sniff {line.cut_text(" smells").0}", :jar) == :sniff(:dabs_in(place))
}

test "listening tells where the warmth is going" {
  heat = Heat {
    ..galley().heat,
    radiator: Cycle { starts: 0, stops: 5, cold: 8 },
    dishwasher: Cycle { starts: 4, stops: 9, cold: 13 },
  }

  expect listen(heat, 1) == [
    "The radiator (jar, rack, sill) is hot for 4 turns, then warm for 3.",
    "The dishwasher (drainer, counter) starts in 3 turns: hot for 5, warm for 4.",
    "The cat is asleep on the trolley, and keeps it hot for 9 turns.",
    "She'll settle on the trolley in 11 turns, and stay for 87.",
    "Dawn is in 35 turns.",
  ]
  expect listen(heat, 10)[..3] == [
    "The radiator (jar, rack, sill) is done for the night.",
    "The dishwasher (drainer, counter) is warm for 3 turns.",
    "The cat is prowling.",
  ]
}

test "the map shows what's left, the tins and the rye's way" {
  lines = map(with_rye_waiting([:eat(:oats), :smear]), galley())
  expect lines[..4] == [
    "     PLACE    WARMTH     FOOD              EDGES",
    "you  jar      cool       crumbs jam flour  rack 4, shelf 6",
    "     rack     cool       oats              bowl 6",
    "rye  shelf    cool       oats jam          cupboard 6, sill 8",
  ]
  expect lines.last_items(3) == [
    "The salt in your jar would tip onto the next shelf. There's a dab under its lid.",
    "The sugar on the spice rack would tip onto the windowsill.",
    "The rye means to go: cupboard, bowl.",
  ]
}
