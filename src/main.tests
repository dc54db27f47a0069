// These tests run the real main on a simulated machine.
import server/scenarios { run_command }
import ./command { spelled }

// The owner's cases, one to a file. To add one, put its transcript in that folder.
const nights: [(Str, Str)] = embed "nights/"
const readme: Str = embed "../README.md"

fn with_game(scene: fn()) { scenarios.run(main, autostart: false, scene) }

// A transcript's first line is the command, and each line that begins with ">" is typed. The rest
// is all that the game prints. A failure gives the place of the first line that differs.
fn check_transcript(name: Str, transcript: Str) {
  lines = transcript.split('\n').list()
  options = lines[0].trim_prefix("$ tmp/main ")
  typed = lines.filter_map(line => line.strip_prefix(">")).map(line => "{line.trim_prefix(" ")}\n")
  with_game(() => {
    run = run_command(options, input: typed.join(""))
    expect run.exit_code == 0 and run.stderr == ""
    var output = run.stdout.split('\n')
    for at, line in lines {
      if at == 0 or line.starts_with(">") { continue }
      printed = output.next() else "(the output has ended)"
      expect "{name}:{at + 1}: {printed}" == "{name}:{at + 1}: {line}"
    }

    expect output.next() is none
  })
}

test "each of the owner's nights plays word for word" with scenarios {
  set_time_limit(120s)
  (name, transcript) = each(nights)
  check_transcript(name, transcript)
}

test "it plays until the input ends, and the last lines are the strokes" with scenarios {
  with_game(() => {
    run = run_command("--seed 1", input: "eat oats\r\nwait")
    expect run.exit_code == 0 and run.stderr == ""
    expect run.stdout.starts_with("\nFIRST TO RISE, kitchen 1\n")
    expect run.stdout.ends_with("\nyou ⠄⠄▄▅▅▆\nrye ⠄⠄▃▄▄▅\n")
  })
}

test "kitchen 1 plays as README.md shows" with scenarios {
  example = readme.cut_text("```text\n").1?.cut_text("```").0 else panic("README.md has an example")
  check_transcript("README.md's example", example)
}

// In kitchen 1297, this leaves you on the drainer at 01:40, where salt lands as your food runs out.
const into_the_salt = "eat oats\neat crumbs\nwait\nspill rack\neat jam\nsmear\nspill cupboard\n"
  + "spill drainer\neat flour\nsmear\n"

test "a long wait stops when salt ends your rise with no peak" with scenarios {
  with_game(() => {
    run = run_command("--seed 1297", input: into_the_salt + "wait 9\n")
    expect run.stdout.lines().last_where(line => line.contains(" on the drainer, "))
      == "01:50 on the drainer, salted: flat."
  })
}

test "a report doesn't promise a peak that salt will take away" with scenarios {
  with_game(() => {
    run = run_command("--seed 1297", input: into_the_salt)
    expect run.stdout.lines()
      .has("01:40 on the drainer, hot: rising, 6 high, due to be salted flat in 1 turn.")
  })
}

test "when two tins pop at once, it's the salt that knocks the rye flat" with scenarios {
  with_game(() => {
    moves =
      "eat oats\nwait\nspill shelf\neat crumbs\nsmear\ncling\nwait 2\neat dust\neat dust\nwait\n"
    told = run_command("--seed 567", input: moves).stdout.replace("\n", " ")
    expect told.contains("sugar hisses down onto the breadbin.")
    expect told.contains("salt hisses down onto the drainer. It knocks the rye flat.")
  })
}

test "a hint doesn't give up after one wasted turn" with scenarios {
  with_game(() => {
    run = run_command("--seed 31", input: "wait\nhint\n")
    expect run.stdout.lines().last_items(3)[0].starts_with("Your oldest bubbles whisper: ")
  })
}

test "a hint finds the win that's left in kitchen 51" with scenarios {
  with_game(() => {
    run = run_command("--seed 51", input: "eat oats\nwait\nspill rack\neat oats\nhint\n")
    expect run.stdout.lines().last_items(3)[0].starts_with("Your oldest bubbles whisper: ")
  })
}

test "it reads no further once you quit or win, but it does after a loss" with scenarios {
  with_game(() => {
    quit = run_command("--seed 1", input: "quit\n")
    expect quit.exit_code == 0 and run_command("--seed 1", input: "quit\nwait\n") == quit
    lost = run_command("--seed 1", input: "wait 36\nhelp\n")
    expect lost.exit_code == 0 and lost.stdout.contains("These take a turn")
    moves = deal(1).solution.map(move => "{spelled(move)}\n").join("")
    won = run_command("--seed 1", input: moves)
    expect won.exit_code == 0 and run_command("--seed 1", input: moves + "undo\n") == won
  })
}

test "with no seed it picks one, and says which" with scenarios {
  with_game(() => {
    unseeded = run_command("", input: "map\n")
    seed = unseeded.stdout.lines()[1].trim_prefix("FIRST TO RISE, kitchen ")
    expect run_command("--seed {seed}", input: "map\n") == unseeded
  })
}

test "a bad seed is refused by name" with scenarios {
  with_game(() => {
    for seed in ["rye", "-1", "18446744073709551616"] {
      run = run_command("--seed {seed}")
      expect run.exit_code == 2 and run.stdout == ""
      expect run.stderr.lines()[0].contains("--seed")
    }
  })
}

test "a bad head start is refused by name" with scenarios {
  with_game(() => {
    for count in ["5", "1.5", "-1", "rye", "18446744073709551616", ""] {
      run = run_command("--seed 1 --head-start {count}")
      expect run.exit_code == 2 and run.stdout == ""
      expect run.stderr.lines()[0].contains("--head-start")
    }
  })
}

test "--help lists the head start" with scenarios {
  with_game(() => {
    expect run_command("--help").stdout.contains("--head-start N")
  })
}

test "a head start opens with the report of that wait" with scenarios {
  with_game(() => {
    waited = run_command("--seed 2", input: "wait 2\n").stdout.split_text("\n\n").list()
    slept = run_command("--seed 2 --head-start 2").stdout.split_text("\n\n").list()
    expect slept.size == 4 and slept[..2] == waited[..2]
    expect "{slept[2]} Try EAT CRUMBS, or HELP." == waited[2]
    expect slept[3] == "You oversleep by 2 turns.\n{waited[4]}"
  })
}

test "a head start that would leave no win is cut short, and says so" with scenarios {
  with_game(() => {
    // Kitchen 17 is lost after three waits.
    input = "hint\nwait 36\nrewind\nundo\n"
    told = run_command("--seed 17 --head-start {each(3, 4)}", input: input).stdout
    excuse = " Any longer, and this kitchen couldn't be won."
    expect told.lines().has("You oversleep by 2 turns.{excuse}")
    expect told.contains("Your oldest bubbles whisper: ")
    expect told.contains("Your last chance was at 00:20")
    expect told.replace(excuse, "") == run_command("--seed 17 --head-start 2", input: input).stdout
  })
}

test "with a head start and no seed, it names a kitchen that plays the same again" with scenarios {
  set_time_limit(120s)
  with_game(() => {
    unseeded = run_command("--head-start 4", input: "quit\n")
    seed = unseeded.stdout.lines()[1].trim_prefix("FIRST TO RISE, kitchen ")
    expect unseeded.stdout.lines().has("--seed {seed} --head-start 4.")
    expect run_command("--seed {seed} --head-start 4", input: "quit\n") == unseeded
  })
}
