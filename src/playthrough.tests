// Whole nights in drawn kitchens, judged only by what the player reads. A night that's lost ends
// with a search for the last chance, which is slow in a test's build, so each test has a longer
// limit.
import random
import ./command { spelled }
import ./draw { draw_kitchen }
import ./fixtures { galley, one_of }
import ./kitchen { Food }
import ./place { Place }
import ./session { Session }

// Plays at random, with enough smears and spills that tins get popped. Most lines are refused.
fn random_line(edit rng: random.Rng) -> Text {
  match rng.below(12) {
    0..=2 => spelled(:eat(one_of(edit rng, Food.all)))
    3..=8 => spelled(:spill(one_of(edit rng, Place.all)))
    9 => "smear"
    10 => one_of(edit rng, ["cling", "look", "map", "listen", "spill", "help"])
    else => "wait"
  }
}

fn new_session(edit rng: random.Rng) -> Session { Session.new(0, draw_kitchen(edit rng), []) }

// The strokes are two marks for each turn and two for midnight, after a label of four.
fn turn_of(report: [Text]) -> Int { (report[report.size - 1].char_count() - 6) / 2 }

test "reports fit the screen, and each turn only adds to the strokes" (seed: u64) {
  set_time_limit(120s)
  var rng = random.new(seed)
  var session = new_session(edit rng), previous = session.begin()
  while session.is_racing() {
    report = session.answer(random_line(edit rng))
    expect report.all(line => line.char_count() < 80)
    expect turn_of(report) - turn_of(previous) is 0 | 1
    for back in 1..=2 {
      expect report[report.size - back].starts_with(previous[previous.size - back])
    }

    previous = report
  }
}

test "the rye never makes the same remark twice in a night" (seed: u64) {
  set_time_limit(120s)
  var rng = random.new(seed)
  var session = new_session(edit rng), heard = List<Text>()
  while session.is_racing() {
    heard.append(session.answer(random_line(edit rng)).filter(line => line.starts_with("\"")))
  }

  expect not heard.is_empty() and Set.of(heard).size == heard.size
}

// For each of one owner's dabs, the turn that a sniff says it peaks on, or none if that has passed.
fn promised_peaks(report: [Text], owner: Str) -> List<Int?> {
  report.filter(line => line.starts_with("{owner} dab")).map(line => {
    if line.contains("past its peak") { return none }
    if line.contains("at its peak") { return turn_of(report) }
    count = line.cut_text("It peaks in ").1?.cut(' ').0.to_int() else panic("no count in: {line}")
    turn_of(report) + count
  })
}

test "a dab peaks on the turn that its first sniff promised, whatever happens next" (seed: u64) {
  set_time_limit(120s)
  var rng = random.new(seed)
  var session = new_session(edit rng), promises = Map<(Text, Int), Int>()
  while session.is_racing() {
    report = session.answer("sniff dabs")
    for owner in ["Your", "The rye's"] {
      for at, peak in promised_peaks(report, owner) {
        promise = promises.get_or_insert((owner, at), peak else -1)
        expect promise >= 0
        expect peak == if turn_of(report) <= promise { promise } else { none }
      }
    }

    _ = session.answer(random_line(edit rng))
  }
}

test "sniffing a place gives just that place's share of a sniff of every dab" (seed: u64) {
  set_time_limit(120s)
  var rng = random.new(seed)
  var session = new_session(edit rng)
  while session.is_racing() {
    everywhere = session.answer("sniff dabs").filter(line => line.contains(" smells of "))
    place = one_of(edit rng, Place.all)
    here = everywhere.filter(line => line.contains("dab {place.located()} smells"))
    report = session.answer("sniff {place.name}")
    expect report[..report.size - 2]
      == if here.is_empty() { ["Nobody has left a dab {place.located()}."] } else { here }

    _ = session.answer(random_line(edit rng))
  }
}

// A line that spent time, and how many turns it took.
data Spent { line: Text, turns: Int }

// What's left of these lines when the night goes back to this turn.
fn standing_at(lines: [Spent], turn: Int) -> List<Spent> {
  var standing = List<Spent>(), left = turn
  for spent in lines {
    if left == 0 { break }
    standing.push(
      if spent.turns <= left { spent } else { Spent { line: "wait {left}", turns: left } }
    )
    left -= min(spent.turns, left)
  }

  standing
}

test "after turns are taken back, it's as if only the lines that stand had been typed" (seed: u64) {
  set_time_limit(120s)
  var rng = random.new(seed), standing = List<Spent>()
  kitchen = draw_kitchen(edit rng)
  var session = Session.new(seed, kitchen, []), twin = Session.new(seed, kitchen, [])
  for _ in 0..150 {
    if session.is_over() { break }
    turn = standing.sum(spent => spent.turns)
    count = rng.between(1, 4)
    if turn == 0 or rng.below(12) > 0 {
      line = if rng.below(12) == 0 { "wait {count}" } else { random_line(edit rng) }
      report = session.answer(line)
      expect report.filter(told => not told.starts_with("You took back")) == twin.answer(line)
      if turn_of(report) > turn { standing.push(Spent { line, turns: turn_of(report) - turn }) }
      continue
    }

    (line, back_to) = match rng.below(8) {
      0 => ("restart", 0)
      1..=3 => ("undo", turn - standing[standing.size - 1].turns)
      else => ("undo {count}", max(turn - count, 0))
    }

    // The twin never takes a turn back. It starts again, and is only told what stands.
    standing = standing_at(standing, back_to)
    twin = Session.new(seed, kitchen, [])
    for spent in standing { _ = twin.answer(spent.line) }
    expect session.answer(line)[1..] == twin.answer("look")
  }
}

test "a head start is like a first wait that can't be taken back" (seed: u64) {
  set_time_limit(120s)
  var rng = random.new(seed)

  // Searches are quick in the small kitchen. With these edges, it has four turns to spare.
  var kitchen = galley()
  for edit edge in kitchen.edges {
    if edge.from is :cupboard | :sill { edge.rim = 12 }
  }

  slept = rng.between(1, 4)
  var session = Session.new(seed, kitchen, []), twin = Session.new(seed, kitchen, [])
  var report = twin.answer("wait {slept}")
  expect session.begin(slept).last_items(report.size) == report
  for _ in 0..100 {
    if session.is_over() { break }
    played = turn_of(report) - slept
    count = rng.between(1, 6)
    (line, twins_line) = match rng.below(30) {
      0 => ("restart", "undo {played}")
      1 => ("undo {count}", "undo {min(count, played)}")
      2 => ("undo", "undo")
      3 => ("rewind", "rewind")
      4 => ("wait {count}", "wait {count}")
      else => {
        same = random_line(edit rng)
        (same, same)
      }
    }

    expected = if played == 0 and twins_line.starts_with("undo") {
      ["The night has only just begun."] + report.last_items(2)
    } else {
      twin.answer(twins_line)
        .map(told => told.replace("--seed {seed}.", "--seed {seed} --head-start {slept}."))
    }

    report = session.answer(line)
    expect report == expected and turn_of(report) >= slept
  }
}
