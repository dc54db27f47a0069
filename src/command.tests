test "every move can be typed" (move: Move) { expect parse(spelled(move)) == :play(move) }

test "a place can be named as the reports name it" {
  place = each(Place.all)
  expect parse("spill onto {place.title}") == :play(:spill(place))
  expect parse("sniff the dab in {place.title}") == :sniff(:dabs_in(place))
}

test "any word of a place's name means that place, or is refused" {
  place = each(Place.all)
  for word in place.title.words().list()[1..] {  // The first is "the" or "your".
    spill = parse("spill onto the {word}") catch _ { :play(:spill(place)) }
    sniff = parse("sniff the {word}") catch _ { :sniff(:dabs_in(place)) }
    expect spill == :play(:spill(place)) and sniff == :sniff(:dabs_in(place))
  }
}

test "a line only quits if it speaks of nothing but the game" {
  verb = each("quit", "exit", "q")
  expect parse(verb) == :quit and parse("{verb} the game!") == :quit

  things = Place.all.map(place => copy place.title)
    + Food.all.map(food => copy food.name)
    + ["clinging", "waiting", "the rye", "north", "2"]
  for thing in things { expect parse("{verb} {thing}") fails _ }
}

test "case, spacing and small words don't matter" {
  expect parse("  EAT   the Crumb! ") == :play(:eat(:crumbs))
  expect parse("flop into the bread bin") == :play(:spill(:breadbin))
  expect parse("smear a dab under the tin lid") == :play(:smear)
  expect parse("wait for 3 turns") == :wait_for(3)
  expect parse("wait for the next turn") == :play(:wait)
  expect parse("spill over the edge") == :spill_somewhere
  expect parse("eat") == :eat_something
}

test "what there is to sniff" {
  expect parse("sniff") == :sniff(:everything)
  expect parse("sniff my dab") == :sniff(:dabs)
  expect parse("sniff the rye") == :sniff(:rye)
  expect parse("smell myself") == :sniff(:yourself)
}

test "nonsense is told apart" {
  expect parse(" ") fails :silence
  expect parse("xyzzy") fails :unknown_verb
  expect parse("eat cat") fails :unknown_food
  expect parse("spill moon") fails :unknown_place
  expect parse("sniff moon") fails :unknown_subject
  expect parse(
    each("wait 0", "wait -1", "wait 37", "wait 1 2", "wait 99999999999999999999")
  ) fails :bad_count
}

test "a fraction of a turn isn't read as whole turns" {
  expect parse(each("wait .5", "wait ,5", "wait 0.5", "wait 1/2")) fails :bad_count
  expect parse("Wait 5.") == :wait_for(5)
}

test "an undo is bare, or has a count of turns" {
  expect parse("Undo!") == :undo_line
  expect parse("undo 1") == :undo_turns(1) and parse("undo 36 turns") == :undo_turns(36)
  count = each("0", "-1", "37", "1.5", ".5", "1 2", "all", "a turn", "99999999999999999999")
  expect parse("undo {count}") fails :bad_undo_count
}

test "no word may follow a restart or a rewind" {
  expect parse(" RESTART. ") == :restart and parse("rewind") == :rewind
  verb = each("restart", "rewind")
  expect parse("{verb} {each("3", "now", "the game", "the turn", verb)}") fails :unknown_verb
}

test "no line makes the parser panic" (line: Text) {
  _ = parse(line) catch _ {}
}
