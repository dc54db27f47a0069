import ./command { spelled }
import ./fixtures { galley, quick_win }
import ./night { clock, turns }

const winning_lines: List<Text> = quick_win.map(spelled)

// Types the lines in the small test kitchen, and returns the last report.
fn report_after(lines: [Text]) -> List<Text> {
  var session = Session.new(7, galley(), []), report = session.begin()
  for line in lines { report = session.answer(line) }
  report
}

test "a report tells the news, then the status, and ends with the strokes" {
  expect report_after(["eat crumbs", "wait", "spill"]) == [
    "You bulge, tip, and land on the spice rack. Flop.",
    "00:30 on the spice rack, cool: flat.",
    "Food: dust 1, oats 6. Edges: bowl 6.",
    "A loose-lidded tin of sugar here would tip onto the windowsill.",
    "The rye is on the next shelf: at PEAK, 6 high, eyeing the cupboard.",
    "you ⠄⠄▃▄▄▅⠤⠄",
    "rye ⠄⠄▃▄▄▅▅▆",
  ]
}

test "looking, nonsense and refused moves take no turn" {
  line = each(
    "look",
    "map",
    "sniff",
    "listen",
    "hint",
    "help",
    "undo",
    "undo 3",
    "restart",
    "rewind",
    "",
    "dance",
    "eat",
    "cling",
    "spill rack",
  )
  expect report_after([line]).last_items(2) == ["you ⠄⠄", "rye ⠄⠄"]
}

test "a refusal says what's wrong" {
  expect report_after(["spill rack"])[0] == "That edge takes 4, and you're 0 high."
  expect report_after(["eat crumbs", "eat crumbs"])[0]
    == "No crumbs here. There's dust 1, oats 6, jam 8, flour 11."
}

test "you can sniff yourself, as a puzzled sniff says that you can" {
  expect report_after(["sniff moon"])[0] == "You can sniff a dab, a place, the rye or yourself."
  expect report_after(["sniff yourself"])[0] == "You're flat."
}

test "a bare spill asks which edge, if there's a choice" {
  expect report_after(["eat oats", "wait 2", "spill"])[0]
    == "Spill where? The edges are rack 4, shelf 6."
}

test "a bare spill tries the only edge, even if it's too high" {
  expect report_after(["eat crumbs", "wait", "spill", "spill"])[0]
    == "That edge takes 6, and you're 0 high."
}

test "half of one place's name doesn't spill you into another" {
  // You're high enough for the spice rack, but not for the next shelf.
  expect report_after(["eat crumbs", "wait", "spill next"])[0]
    == "You know of no such place. LOOK lists the edges here."
}

test "trying to exit your jar doesn't end the game" {
  var session = Session.new(7, galley(), [])
  _ = session.answer("exit the jar")
  expect not session.is_over()
}

test "a long wait stops at your peak, or when the race ends" {
  expect report_after(["eat oats", "wait 9"]).has("00:30 in your jar, cool: at PEAK, 6 high.")
  expect report_after(["wait 36"]).any(line => line.starts_with("01:30 The rye spreads"))
}

test "a win ends the session" {
  var session = Session.new(7, galley(), [])
  for line in winning_lines[..winning_lines.size - 1] { _ = session.answer(line) }
  expect not session.is_over()
  expect session.answer("spill").join(" ").contains("YOU WIN") and session.is_over()
}

test "a dead heat isn't told as a win" {
  report = report_after(["wait 2"] + winning_lines)
  expect report.join(" ").contains("A DEAD HEAT") and not report.join(" ").contains("YOU WIN")
}

test "if nobody reaches the bowl, the night ends at dawn" {
  kitchen = Kitchen { ..galley(), edges: galley().edges.filter(edge => edge.to != :bowl) }
  var session = Session.new(7, kitchen, [])
  expect session.answer("wait 35").any(line => line.starts_with("05:50")) and session.is_racing()
  expect session.answer("wait 9").join(" ").contains("NOBODY IS BAKED")
  expect not session.is_racing() and not session.is_over()
}

test "hints lead to a win after a detour, and admit it when they can't" {
  var session = Session.new(7, galley(), quick_win)
  _ = session.answer("eat oats")
  while session.is_racing() {
    hint = session.answer("hint")[0]
    _ = session.answer(hint.trim_prefix("Your oldest bubbles whisper: "))
  }

  expect session.race.ending() == :won
  expect report_after(["wait 6", "hint"])[0]
    == "The rye can't be beaten from here. REWIND to your last chance."
}

test "an undo takes back the last line that spent time, and then looks" {
  expect report_after(["eat oats", "wait 2", "look", "spill bowl", "undo"])
    == ["You knock the night back 2 turns, to 00:10."] + report_after(["eat oats", "look"])
}

test "a wait that's cut short counts as the shorter wait" {
  expect report_after(["wait", "wait 4", "undo 1"])[0]
    == "You knock the night back 1 turn, to 00:40."
  expect report_after(["wait", "wait 4", "undo 1", "undo"])[0]
    == "You knock the night back 3 turns, to 00:10."
}

test "the night goes back as far as midnight" {
  expect report_after(["eat oats", "wait 2", each("restart", "undo 3", "undo 36")])[0]
    == "You knock the night back 3 turns, to 00:00."
  expect report_after([each("restart", "undo", "undo 1")])[0] == "The night has only just begun."
}

test "a rewind goes back to the last chance, which may be now" {
  // Your quickest way takes 7 turns and the rye's takes 9, so there's one to spare.
  lost: List<Text> = ["wait 6", "rewind"]
  expect report_after(lost)[0] == "You knock the night back 5 turns, to 00:10."
  expect report_after(lost + ["hint"])[0].starts_with("Your oldest bubbles whisper: ")
  expect report_after(lost + ["wait", "hint"])[0].starts_with("The rye can't be beaten")
  expect report_after(lost + ["rewind"])[0] == "Nothing is lost yet."
  expect report_after(["rewind"])[0] == "Nothing is lost yet."
}

test "a win counts every turn that was taken back, if any was" {
  expect not report_after(["undo"] + winning_lines).join(" ").contains("You took back")
  expect report_after(["wait", "undo"] + winning_lines).last_items(4)[..2]
    == ["You took back 1 turn.", "To play this kitchen again, use --seed 7."]
  expect report_after(["wait 3", "undo 2", "wait 4", "restart"] + winning_lines)
    .has("You took back 7 turns.")
}

test "help lists the ways to take turns back" {
  verb = each("undo", "restart", "rewind")
  expect report_after(["help"]).any(line => line.starts_with("  {verb} "))
}

test "a restart does what help says, with or without a head start" {
  var session = Session.new(7, galley(), [])
  slept = each(0, 1)
  _ = session.begin(slept)
  expect session.answer("help").has("  restart      Take back every turn that you've played.")

  played = each(1, 3)
  _ = session.answer("wait {played}")
  expect session.answer("restart")[0]
    == "You knock the night back {turns(played)}, to {clock(slept)}."
}

test "a loss names the last chance, and the move as a hint would spell it" {
  expect report_after(["z", "lick", "e the flour", "wait 36", "wait 36"]).last_items(5)[..3] == [
    "Your last chance was at 00:10, and your move was: eat flour.",
    "REWIND to it, or UNDO, RESTART or QUIT.",
    "To play this kitchen again, use --seed 7.",
  ]
}

test "dawn names a last chance too" {
  kitchen = Kitchen { ..galley(), edges: galley().edges.filter(edge => edge.from is :jar | :rack) }
  var session = Session.new(7, kitchen, [])
  expect session.answer("wait 36").has("Your last chance was at 04:50, and your move was: wait.")
  expect session.answer("rewind")[0] == "You knock the night back 7 turns, to 04:50."
}

test "once the race is over, turns can still be taken back" {
  (line, expected) = each(
    ("undo", "You knock the night back 8 turns, to 00:10."),
    ("undo 1", "You knock the night back 1 turn, to 01:20."),
    ("undo 0", "You can undo from 1 to 36 turns."),
    ("restart", "You knock the night back 9 turns, to 00:00."),
    ("rewind", "You knock the night back 8 turns, to 00:10."),
    ("help", "These take a turn, for you, the rye and every dab:"),
    ("quit", "You settle where you are, and form a crust. To play this kitchen again, use"),
  )
  expect report_after(["wait", "wait 36", line])[0] == expected
}

test "once the race is over, any other line is refused" {
  line = each(
    "wait",
    "wait 2",
    "wait 0",
    "eat",
    "eat oats",
    "eat cat",
    "spill",
    "spill rack",
    "cling",
    "smear",
    "sniff",
    "look",
    "listen",
    "map",
    "hint",
    "",
    "dance",
    "rewind 3",
    "restart now",
    "exit the jar",
  )
  expect report_after(["wait 36", line])
    == ["The race is over. REWIND, UNDO, RESTART or QUIT."]
      + report_after(["wait 36"]).last_items(2)
}
