import ./race { Starter }

fn at_turn(turn: Int) -> Race { Race { ..Race.start(), turn } }

fn is_about(remark: Text?, topic: Topic) -> Bool {
  topic.remarks().any(words => remark == "\"{words},\" says the rye.")
}

test "the rye picks the sorest subject" {
  var heckler = Heckler.new(1)
  expect is_about(heckler.remark([:ate(:you, :jam), :flattened(:rye)], at_turn(1)), :salted)
  expect heckler.remark([:radiator(:cool)], at_turn(9)) is none
}

test "after a remark it lets small things pass for a while, but not salt" {
  var heckler = Heckler.new(1)
  expect is_about(heckler.remark([:ate(:you, :jam)], at_turn(1)), :your_meal)
  expect heckler.remark([:missed_peak(:you)], at_turn(3)) is none
  expect is_about(heckler.remark([:missed_peak(:you)], at_turn(4)), :missed_peak)
  expect is_about(heckler.remark([:flattened(:you)], at_turn(5)), :your_salt)
}

test "it never repeats itself" (seed: u64) {
  var heckler = Heckler.new(seed), heard = List<Text>()
  for turn in 0..36 {
    if heckler.remark([:ate(:you, :jam)], at_turn(turn)) is some(remark) { heard.push(remark) }
  }

  expect heard.size == 4 and Set.of(heard).size == 4
}

test "it has the last word" {
  var heckler = Heckler.new(1)
  won = Race { ..at_turn(20), you: Starter { place: :bowl } }
  expect is_about(heckler.remark([:spilled(:you, :bowl, :long)], won), :beaten)
}
