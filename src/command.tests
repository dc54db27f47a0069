import random
import ./fixtures { one_of }

fn parse_in_jar(line: Str) -> Command { parse(line, :jar) }

test "every move can be typed" (move: Move) { expect parse_in_jar(spelled(move)) == :play(move) }

test "a place can be named as the reports name it" {
  place = each(Place.all)
  expect parse_in_jar("spill onto {place.title}") == :play(:spill(place))
  expect parse_in_jar("sniff the dab in {place.title}") == :sniff(:dabs_in(place))
}

test "no place's name is the start of another name" {
  for (name, place) in place_names {
    for (other, its_place) in place_names {
      if other.starts_with(name) { expect (other, its_place) == (name, place) }
    }
  }
}

test "a spill or a sniff names one place, once" {
  places = each("rack shelf", "rack rack", "rack spice")
  expect parse_in_jar("spill {places}") fails :unknown_place
  expect parse_in_jar("sniff {places}") fails :unknown_subject
}

test "any word of a place's name means that place, or is refused" {
  place = each(Place.all)
  for word in place.title.words().list()[1..] {  // The first is "the" or "your".
    spill = parse_in_jar("spill onto the {word}") catch _ { :play(:spill(place)) }
    sniff = parse_in_jar("sniff the {word}") catch _ { :sniff(:dabs_in(place)) }
    expect spill == :play(:spill(place)) and sniff == :sniff(:dabs_in(place))
  }
}

test "a line only quits if it speaks of nothing but the game" {
  verb = each("quit", "exit", "q")
  expect parse_in_jar(verb) == :quit and parse_in_jar("{verb} the game!") == :quit

  things = Place.all.map(place => copy place.title)
    + Food.all.map(food => copy food.name)
    + ["clinging", "waiting", "the rye", "north", "2"]
  for thing in things { expect parse_in_jar("{verb} {thing}") fails _ }
}

test "a move may be typed with capitals, extra spaces and small words" {
  expect parse_in_jar("  EAT   the Crumb! ") == :play(:eat(:crumbs))
  expect parse_in_jar("flop into the bread bin") == :play(:spill(:breadbin))
  expect parse_in_jar("smear a dab under the tin lid") == :play(:smear)
  expect parse_in_jar("wait for 3 turns") == :wait_for(3)
  expect parse_in_jar("wait for the next turn") == :play(:wait)
  expect parse_in_jar("spill over the edge") == :spill_somewhere
  expect parse_in_jar("eat") == :eat_something
}

test "what there is to sniff" {
  expect parse_in_jar("sniff") == :sniff(:everything)
  expect parse_in_jar("sniff my dab") == :sniff(:dabs)
  expect parse_in_jar("sniff the rye") == :sniff(:rye)
  expect parse_in_jar("smell myself") == :sniff(:yourself)
}

test "nonsense is told apart" {
  expect parse_in_jar(" ") fails :silence
  expect parse_in_jar("xyzzy") fails :unknown_verb
  expect parse_in_jar("eat cat") fails :unknown_food
  expect parse_in_jar("spill moon") fails :unknown_place
  expect parse_in_jar("sniff moon") fails :unknown_subject
  expect parse_in_jar(
    each("wait 0", "wait -1", "wait 37", "wait 1 2", "wait 99999999999999999999")
  ) fails :bad_count
}

test "a fraction of a turn isn't read as whole turns" {
  expect parse_in_jar(each("wait .5", "wait ,5", "wait 0.5", "wait 1/2")) fails :bad_count
  expect parse_in_jar("Wait 5.") == :wait_for(5)
}

test "an undo is bare, or has a count of turns" {
  expect parse_in_jar("Undo!") == :undo_line
  expect parse_in_jar("undo 1") == :undo_turns(1)
    and parse_in_jar("undo 36 turns") == :undo_turns(36)
  count = each("0", "-1", "37", "1.5", ".5", "1 2", "all", "a turn", "99999999999999999999")
  expect parse_in_jar("undo {count}") fails :bad_undo_count
}

test "no word may follow a restart or a rewind" {
  expect parse_in_jar(" RESTART. ") == :restart and parse_in_jar("rewind") == :rewind
  verb = each("restart", "rewind")
  expect parse_in_jar("{verb} {each("3", "now", "the game", "the turn", verb)}") fails :unknown_verb
}

test "a smear or a cling may name where you are as a spill would, but not by half" {
  expect parse("smear the bread bin", :breadbin) == :play(:smear)
  expect parse("Cling to the window sill, here!", :sill) == :play(:cling)
  expect parse("smear the rack, the spice rack", :rack) == :play(:smear)
  expect parse("smear the {each("spice", "rack spice", "rackrack")}", :rack) fails :unclear_smear
  expect parse("cling next", :shelf) fails :unclear_cling
}

test "no line makes the parser panic" (line: Text, here: Place) {
  _ = parse(line, here) catch _ {}
}

// The claims about whole lines start from these words.
test "capitals, spacing and the marks after a word don't change a line's words" (seed: u64) {
  var rng = random.new(seed), line = ""
  vocabulary: List<Text> = ["quit", "the", "undo", "3", "1.5"]
  words = List.filled_by(rng.below(5), _ => one_of(edit rng, vocabulary))
  for word in words {
    line.add(one_of(edit rng, ["", " ", "\t"]))
    line.add(one_of(edit rng, [word, word.upper_ascii()]))
    line.add(one_of(edit rng, ["", ".", ",", "!", "...", "!!"]))
    line.add(one_of(edit rng, [" ", "   ", "\t"]))
  }

  expect all_words(line) == words
}

test "a mark that stands alone stops a quit, a wait or an undo, but not a smear or a cling" {
  expect parse_in_jar("smear !") == :play(:smear) and parse_in_jar("cling , here") == :play(:cling)
  expect parse_in_jar("{each("quit", "undo", "undo 2", "restart", "wait")} !") fails _
}
