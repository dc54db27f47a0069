// These tests run the real main on a simulated machine.
import server/scenarios { run_command }
import ./command { spelled }

fn with_game(scene: fn()) { scenarios.run(main, autostart: false, scene) }

test "it plays until the input ends, and the last lines are the strokes" with scenarios {
  with_game(() => {
    run = run_command("--seed 1", input: "eat oats\r\nwait")
    expect run.exit_code == 0 and run.stderr == ""
    expect run.stdout.starts_with("\nFIRST TO RISE, kitchen 1\n")
    expect run.stdout.ends_with("\nyou ⠄⠄▄▅▅▆\nrye ⠄⠄▃▄▄▅\n")
  })
}

test "kitchen 1 plays as README.md shows" with scenarios {
  with_game(() => {
    run = run_command("--seed 1", input: "eat oats\nwait\nspill rack\n")
    expect run.stdout.lines().last_items(7) == [
      "You bulge, tip, and land on the spice rack. Flop.",
      "00:30 on the spice rack, hot: at PEAK, 1 high.",
      "Food: dust 1, oats 6, flour 11. Edges: cupboard 7.",
      "A loose-lidded tin of salt here would tip onto the larder.",
      "The rye is on the next shelf: rising, 6 high, eyeing the larder.",
      "you ⠄⠄▄▅▅▆▄▃",
      "rye ⠄⠄▃▄▄▅▅▆",
    ]
  })
}

// In kitchen 1297, this leaves you on the drainer at 01:40, where salt lands as your food runs out.
const into_the_salt = "eat oats\neat crumbs\nwait\nspill rack\neat jam\nsmear\nspill cupboard\n"
  + "spill drainer\neat flour\nsmear\n"

test "a long wait stops when salt ends your rise with no peak" with scenarios {
  with_game(() => {
    run = run_command("--seed 1297", input: into_the_salt + "wait 9\n")
    expect run.stdout.lines().last_where(line => line.contains(" on the drainer, "))
      == "01:50 on the drainer, salted: flat."
  })
}

test "a report doesn't promise a peak that salt will take away" with scenarios {
  with_game(() => {
    run = run_command("--seed 1297", input: into_the_salt)
    expect run.stdout.lines()
      .has("01:40 on the drainer, hot: rising, 6 high, due to be salted flat in 1 turn.")
  })
}

test "when two tins pop at once, it's the salt that knocks the rye flat" with scenarios {
  with_game(() => {
    moves =
      "eat oats\nwait\nspill shelf\neat crumbs\nsmear\ncling\nwait 2\neat dust\neat dust\nwait\n"
    told = run_command("--seed 567", input: moves).stdout.replace("\n", " ")
    expect told.contains("sugar hisses down onto the breadbin.")
    expect told.contains("salt hisses down onto the drainer. It knocks the rye flat.")
  })
}

test "a hint doesn't give up after one wasted turn" with scenarios {
  with_game(() => {
    run = run_command("--seed 31", input: "wait\nhint\n")
    expect run.stdout.lines().last_items(3)[0].starts_with("Your oldest bubbles whisper: ")
  })
}

test "a hint finds the win that's left in kitchen 51" with scenarios {
  with_game(() => {
    run = run_command("--seed 51", input: "eat oats\nwait\nspill rack\neat oats\nhint\n")
    expect run.stdout.lines().last_items(3)[0].starts_with("Your oldest bubbles whisper: ")
  })
}

test "it reads no further once you quit or win, but it does after a loss" with scenarios {
  with_game(() => {
    quit = run_command("--seed 1", input: "quit\n")
    expect quit.exit_code == 0 and run_command("--seed 1", input: "quit\nwait\n") == quit
    lost = run_command("--seed 1", input: "wait 36\nhelp\n")
    expect lost.exit_code == 0 and lost.stdout.contains("These take a turn")
    moves = deal(1).solution.map(move => "{spelled(move)}\n").join("")
    won = run_command("--seed 1", input: moves)
    expect won.exit_code == 0 and run_command("--seed 1", input: moves + "undo\n") == won
  })
}

test "with no seed it picks one, and says which" with scenarios {
  with_game(() => {
    unseeded = run_command("", input: "map\n")
    seed = unseeded.stdout.lines()[1].trim_prefix("FIRST TO RISE, kitchen ")
    expect run_command("--seed {seed}", input: "map\n") == unseeded
  })
}

test "a bad seed is refused" with scenarios {
  with_game(() => {
    for seed in ["rye", "-1", "18446744073709551616"] {
      run = run_command("--seed {seed}")
      expect run.exit_code == 2 and run.stdout == ""
    }
  })
}
