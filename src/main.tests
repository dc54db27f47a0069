// These tests run the real main on a simulated machine.
import codec
import sha256 { sha256 }
import server/scenarios { run_command }
import ./command { spelled }

fn with_game(scene: fn()) { scenarios.run(main, autostart: false, scene) }

test "it plays until the input ends, and the last lines are the strokes" with scenarios {
  with_game(() => {
    run = run_command("--seed 1", input: "eat oats\r\nwait")
    expect run.exit_code == 0 and run.stderr == ""
    expect run.stdout.starts_with("\nFIRST TO RISE, kitchen 1\n")
    expect run.stdout.ends_with("\nyou ⠄⠄▄▅▅▆\nrye ⠄⠄▃▄▄▅\n")
  })
}

test "kitchen 1 plays as README.md shows" with scenarios {
  with_game(() => {
    run = run_command("--seed 1", input: "eat oats\nwait\nspill rack\n")
    expect run.stdout.lines().last_items(7) == [
      "You bulge, tip, and land on the spice rack. Flop.",
      "00:30 on the spice rack, hot: at PEAK, 1 high.",
      "Food: dust 1, oats 6, flour 11. Edges: cupboard 7.",
      "A loose-lidded tin of salt here would tip onto the larder.",
      "The rye is on the next shelf: rising, 6 high, eyeing the larder.",
      "you ⠄⠄▄▅▅▆▄▃",
      "rye ⠄⠄▃▄▄▅▅▆",
    ]
  })
}

// In kitchen 1297, this leaves you on the drainer at 01:40, where salt lands as your food runs out.
const into_the_salt = "eat oats\neat crumbs\nwait\nspill rack\neat jam\nsmear\nspill cupboard\n"
  + "spill drainer\neat flour\nsmear\n"

test "a long wait stops when salt ends your rise with no peak" with scenarios {
  with_game(() => {
    run = run_command("--seed 1297", input: into_the_salt + "wait 9\n")
    expect run.stdout.lines().last_where(line => line.contains(" on the drainer, "))
      == "01:50 on the drainer, salted: flat."
  })
}

test "a report doesn't promise a peak that salt will take away" with scenarios {
  with_game(() => {
    run = run_command("--seed 1297", input: into_the_salt)
    expect run.stdout.lines()
      .has("01:40 on the drainer, hot: rising, 6 high, due to be salted flat in 1 turn.")
  })
}

test "when two tins pop at once, it's the salt that knocks the rye flat" with scenarios {
  with_game(() => {
    moves =
      "eat oats\nwait\nspill shelf\neat crumbs\nsmear\ncling\nwait 2\neat dust\neat dust\nwait\n"
    told = run_command("--seed 567", input: moves).stdout.replace("\n", " ")
    expect told.contains("sugar hisses down onto the breadbin.")
    expect told.contains("salt hisses down onto the drainer. It knocks the rye flat.")
  })
}

test "a hint doesn't give up after one wasted turn" with scenarios {
  with_game(() => {
    run = run_command("--seed 31", input: "wait\nhint\n")
    expect run.stdout.lines().last_items(3)[0].starts_with("Your oldest bubbles whisper: ")
  })
}

test "a hint finds the win that's left in kitchen 51" with scenarios {
  with_game(() => {
    run = run_command("--seed 51", input: "eat oats\nwait\nspill rack\neat oats\nhint\n")
    expect run.stdout.lines().last_items(3)[0].starts_with("Your oldest bubbles whisper: ")
  })
}

test "it reads no further once you quit or win, but it does after a loss" with scenarios {
  with_game(() => {
    quit = run_command("--seed 1", input: "quit\n")
    expect quit.exit_code == 0 and run_command("--seed 1", input: "quit\nwait\n") == quit
    lost = run_command("--seed 1", input: "wait 36\nhelp\n")
    expect lost.exit_code == 0 and lost.stdout.contains("These take a turn")
    moves = deal(1).solution.map(move => "{spelled(move)}\n").join("")
    won = run_command("--seed 1", input: moves)
    expect won.exit_code == 0 and run_command("--seed 1", input: moves + "undo\n") == won
  })
}

test "with no seed it picks one, and says which" with scenarios {
  with_game(() => {
    unseeded = run_command("", input: "map\n")
    seed = unseeded.stdout.lines()[1].trim_prefix("FIRST TO RISE, kitchen ")
    expect run_command("--seed {seed}", input: "map\n") == unseeded
  })
}

test "a bad seed is refused" with scenarios {
  with_game(() => {
    for seed in ["rye", "-1", "18446744073709551616"] {
      run = run_command("--seed {seed}")
      expect run.exit_code == 2 and run.stdout == ""
    }
  })
}

test "a bad head start is refused by name" with scenarios {
  with_game(() => {
    for count in ["5", "1.5", "-1", "rye", "18446744073709551616", ""] {
      run = run_command("--seed 1 --head-start {count}")
      expect run.exit_code == 2 and run.stdout == ""
      expect run.stderr.lines()[0].contains("--head-start")
    }
  })
}

test "--help lists the head start" with scenarios {
  with_game(() => {
    expect run_command("--help").stdout.contains("--head-start N")
  })
}

test "a head start opens with the report of that wait" with scenarios {
  with_game(() => {
    waited = run_command("--seed 2", input: "wait 2\n").stdout.split_text("\n\n").list()
    slept = run_command("--seed 2 --head-start 2").stdout.split_text("\n\n").list()
    expect slept.size == 4 and slept[..2] == waited[..2]
    expect "{slept[2]} Try EAT CRUMBS, or HELP." == waited[2]
    expect slept[3] == "You oversleep by 2 turns.\n{waited[4]}"
  })
}

test "a head start that would leave no win is cut short, and says so" with scenarios {
  with_game(() => {
    // Kitchen 17 is lost after three waits.
    input = "hint\nwait 36\nrewind\nundo\n"
    told = run_command("--seed 17 --head-start {each(3, 4)}", input: input).stdout
    excuse = " Any longer, and this kitchen couldn't be won."
    expect told.lines().has("You oversleep by 2 turns.{excuse}")
    expect told.contains("Your oldest bubbles whisper: ")
    expect told.contains("Your last chance was at 00:20")
    expect told.replace(excuse, "") == run_command("--seed 17 --head-start 2", input: input).stdout
  })
}

test "with a head start and no seed, it names a kitchen that plays the same again" with scenarios {
  set_time_limit(120s)
  with_game(() => {
    unseeded = run_command("--head-start 4", input: "quit\n")
    seed = unseeded.stdout.lines()[1].trim_prefix("FIRST TO RISE, kitchen ")
    expect unseeded.stdout.lines().has("--seed {seed} --head-start 4.")
    expect run_command("--seed {seed} --head-start 4", input: "quit\n") == unseeded
  })
}

// The rest are the owner's cases. Each lists the lines that begin in one of these ways, and has
// a fingerprint of all that the owner expects it to print.
const openings: List<Text> = [
  "You knock", "The night has", "Nothing is lost", "You can undo", "The race is over",
  "Your last chance", "You took back", "Your oldest", "The rye can't", "You oversleep",
  "To leave a place", "That's beyond", "That's one turn", "You can wait", "  restart",
]

fn check_night(options: Str, typed: Str, told: [Str], fingerprint: Str, separator: Str = ", ") {
  with_game(() => {
    run = run_command(options, input: typed.replace(separator, "\n") + "\n")
    expect run.exit_code == 0 and run.stderr == ""
    expect run.stdout.lines().filter(line => openings.any(opening => line.starts_with(opening)))
      == told
    expect codec.hex(sha256(run.stdout)[..8]) == fingerprint
  })
}

test "undo skips free and refused lines, and stops at midnight" with scenarios {
  check_night(
    "--seed 1",
    "eat oats, wait, spill rack, sniff me, spill bowl, undo, spill rack, undo 2, undo, undo",
    [
      "You knock the night back 1 turn, to 00:20.",
      "You knock the night back 2 turns, to 00:10.",
      "You knock the night back 1 turn, to 00:00.",
      "The night has only just begun.",
    ],
    "98b088b1740b8209",
  )
}

test "undo N cuts a wait short, and a bad count is refused" with scenarios {
  check_night(
    "--seed 2",
    "restart, rewind, wait 5, undo 3, eat crumbs, undo, undo, wait 2, undo 0, undo 37, undo"
      + " 1.5, undo 36",
    [
      "The night has only just begun.",
      "Nothing is lost yet.",
      "You knock the night back 3 turns, to 00:20.",
      "You knock the night back 1 turn, to 00:20.",
      "You knock the night back 2 turns, to 00:00.",
      "You can undo from 1 to 36 turns.",
      "You can undo from 1 to 36 turns.",
      "You can undo from 1 to 36 turns.",
      "You knock the night back 2 turns, to 00:00.",
    ],
    "057da05916487638",
  )
}

test "a loss can be rewound, restarted or quit" with scenarios {
  check_night(
    "--seed 2",
    "wait 36, eat oats, hint, , rewind, rewind, wait 36, restart, quit, look",
    [
      "Your last chance was at 00:40, and your move was: wait.",
      "The race is over. REWIND, UNDO, RESTART or QUIT.",
      "The race is over. REWIND, UNDO, RESTART or QUIT.",
      "The race is over. REWIND, UNDO, RESTART or QUIT.",
      "You knock the night back 13 turns, to 00:40.",
      "Nothing is lost yet.",
      "Your last chance was at 00:40, and your move was: wait.",
      "You knock the night back 17 turns, to 00:00.",
    ],
    "01897260114da460",
  )
}

test "a hint gives up just after the last chance" with scenarios {
  check_night(
    "--seed 44",
    "eat oats, wait, spill rack, eat oats, wait, cling, spill cupboard, eat oats, wait, "
      + "spill larder, hint, eat jam, hint, wait, rewind, hint",
    [
      "Your oldest bubbles whisper: eat oats.",
      "The rye can't be beaten from here. REWIND to your last chance.",
      "You knock the night back 2 turns, to 01:40.",
      "Your oldest bubbles whisper: eat oats.",
    ],
    "aaa6b025362652bf",
  )
}

test "an undo puts the salt back in its tin" with scenarios {
  check_night(
    "--seed 481",
    "eat oats, wait, spill rack, eat flour, eat oats, wait, wait, smear, cling, spill "
      + "drainer, eat jam, wait 2, map, undo, sniff dabs, map, wait 2",
    ["You knock the night back 2 turns, to 01:50."],
    "ae407e185a3884c2",
  )
}

test "a win counts the turns taken back from a dead heat" with scenarios {
  check_night(
    "--seed 26",
    "eat oats, wait, spill rack, eat oats, wait, spill cupboard, eat crumbs, wait, spill "
      + "larder, wait, eat oats, smear, eat dust, spill counter, eat jam, eat flour, wait 9, "
      + "spill chair, spill bowl, undo, spill bowl, rewind, smear, spill chair, spill bowl, "
      + "undo",
    [
      "Your last chance was at 03:10, and your move was: wait.",
      "You knock the night back 1 turn, to 03:40.",
      "Your last chance was at 03:10, and your move was: wait.",
      "You knock the night back 4 turns, to 03:10.",
      "You took back 5 turns.",
    ],
    "d8451349914977bc",
  )
}

test "a win with no turns taken back has no count, and ends the program" with scenarios {
  check_night(
    "--seed 26",
    "eat oats, wait, spill rack, eat oats, wait, spill cupboard, eat crumbs, wait, spill "
      + "larder, wait, eat oats, smear, eat dust, spill counter, eat jam, eat flour, wait 3, "
      + "smear, spill chair, spill bowl, undo",
    [],
    "66c668521b4c9e09",
  )
}

test "you can quit after a dead heat" with scenarios {
  check_night(
    "--seed 26",
    "eat oats, wait, spill rack, eat oats, wait, spill cupboard, eat crumbs, wait, spill "
      + "larder, wait, eat oats, smear, eat dust, spill counter, eat jam, eat flour, wait 9, "
      + "spill chair, spill bowl, quit",
    ["Your last chance was at 03:10, and your move was: wait."],
    "e9869cbac93e07b7",
  )
}

test "you wake to the rye's head start, and quit gives both options" with scenarios {
  check_night(
    "--seed 1 --head-start 3",
    "look, sniff, eat oats, quit",
    ["You oversleep by 3 turns."],
    "24502cbe44eb421c",
  )
}

test "undo and restart stop at when you woke" with scenarios {
  check_night(
    "--seed 6 --head-start 1",
    "undo, restart, undo 5, rewind, eat oats, wait, undo 36, undo",
    [
      "You oversleep by 1 turn.",
      "The night has only just begun.",
      "The night has only just begun.",
      "The night has only just begun.",
      "Nothing is lost yet.",
      "You knock the night back 2 turns, to 00:10.",
      "The night has only just begun.",
    ],
    "d66e2d593d2a1bf2",
  )
}

test "a loss after a head start can be rewound, and then undone as far as waking" with scenarios {
  check_night(
    "--seed 3 --head-start 4",
    "wait 36, look, rewind, undo, undo",
    [
      "You oversleep by 4 turns.",
      "Your last chance was at 01:10, and your move was: wait.",
      "The race is over. REWIND, UNDO, RESTART or QUIT.",
      "You knock the night back 18 turns, to 01:10.",
      "You knock the night back 3 turns, to 00:40.",
      "The night has only just begun.",
    ],
    "1ccd295f2dd7a49b",
  )
}

test "a win doesn't count the turns that you slept through" with scenarios {
  check_night(
    "--seed 2 --head-start 2",
    "eat crumbs, wait, restart, eat crumbs, wait, eat oats, wait, spill rack, eat jam, "
      + "wait, smear, spill sill, eat crumbs, eat flour, wait, wait, wait, wait, wait, wait, "
      + "spill larder, eat oats, wait, wait, spill trolley, eat oats, wait, wait, spill bowl",
    [
      "You oversleep by 2 turns.",
      "You knock the night back 2 turns, to 00:20.",
      "You took back 2 turns.",
    ],
    "af588275d5bb67ed",
  )
}

test "a head start of 0 is none" with scenarios {
  check_night(
    "--seed 5 --head-start 0",
    "eat crumbs, undo, quit",
    ["You knock the night back 1 turn, to 00:00."],
    "1ae2513f4e130ed9",
  )
}

test "a line that only mentions an exit doesn't end the night" with scenarios {
  check_night(
    "--seed 1",
    "eat oats, to the exit, quit my turn, exit over, quit game turn, wait, Exit the game!, "
      + "look",
    [
      "To leave a place, SPILL. To give up the night, type QUIT by itself.",
      "To leave a place, SPILL. To give up the night, type QUIT by itself.",
      "To leave a place, SPILL. To give up the night, type QUIT by itself.",
      "To leave a place, SPILL. To give up the night, type QUIT by itself.",
    ],
    "ef3e3b7dd7b16251",
  )
}

test "small words around an undo, a rewind or a restart take no turn back" with scenarios {
  check_night(
    "--seed 1",
    "wait 12; undo to turn 10; undo to 10; undo turn 10; a turn, undo; the undo 2; "
      + "a turn rewind; the restart; Undo 2 turns.; undo 1 turn; rewind!; q game; look",
    [
      "You can undo from 1 to 36 turns.",
      "You can undo from 1 to 36 turns.",
      "You can undo from 1 to 36 turns.",
      "You can undo from 1 to 36 turns.",
      "You can undo from 1 to 36 turns.",
      "That's beyond a starter. Try EAT, WAIT, SPILL, CLING, SMEAR, SNIFF or HELP.",
      "That's beyond a starter. Try EAT, WAIT, SPILL, CLING, SMEAR, SNIFF or HELP.",
      "You knock the night back 2 turns, to 01:40.",
      "You knock the night back 1 turn, to 01:30.",
      "You knock the night back 4 turns, to 00:50.",
    ],
    "e070c7d3d374d711",
    separator: "; ",
  )
}

test "a smear that names another place, or a number, leaves no dab" with scenarios {
  check_night(
    "--seed 1",
    "eat oats, wait, spill rack, smear the larder, smear here, eat flour, smear the larder, "
      + "dab 2, smear a dab under the lid of the salt tin on the spice rack, sniff dabs",
    [
      "That's one turn at a time, and only where you are. Type SMEAR by itself.",
      "That's one turn at a time, and only where you are. Type SMEAR by itself.",
      "That's one turn at a time, and only where you are. Type SMEAR by itself.",
    ],
    "9b310f6f65289fbe",
  )
}

test "a cling that names another place, or a number, takes no turn" with scenarios {
  check_night(
    "--seed 1",
    "cling 2, eat oats, wait, cling 2, hold tight, cling to the rack, "
      + "cling to the edge of my jar, hold on, cling here, undo",
    [
      "That's one turn at a time, and only where you are. Type CLING by itself.",
      "That's one turn at a time, and only where you are. Type CLING by itself.",
      "That's one turn at a time, and only where you are. Type CLING by itself.",
      "That's one turn at a time, and only where you are. Type CLING by itself.",
      "You knock the night back 1 turn, to 00:30.",
    ],
    "597196ef23e9ada7",
  )
}

test "a wait for a turn's number isn't a wait of that many turns" with scenarios {
  check_night(
    "--seed 1",
    "wait 2, wait for turn 5, wait to 5, z turn 5, wait for the next 3 turns, wait a turn, "
      + "wait for 1 turn, undo",
    [
      "You can wait from 1 to 36 turns.",
      "You can wait from 1 to 36 turns.",
      "You can wait from 1 to 36 turns.",
      "You knock the night back 1 turn, to 01:00.",
    ],
    "abe40949551ba5fb",
  )
}

test "help doesn't promise to take back the turns that you slept through" with scenarios {
  check_night(
    "--seed 1 --head-start 3",
    "help, eat oats, the restart, restart",
    [
      "You oversleep by 3 turns.",
      "  restart      Take back every turn that you've played.",
      "That's beyond a starter. Try EAT, WAIT, SPILL, CLING, SMEAR, SNIFF or HELP.",
      "You knock the night back 1 turn, to 00:30.",
    ],
    "71197fa095219a8a",
  )
}

test "once the race is over, a refused undo is told the range, and the rest are too late"
    with scenarios {
  check_night(
    "--seed 2",
    "wait 36; to the exit; quit my turn; undo to turn 10; a turn, undo; a turn rewind; "
      + "smear the larder; cling 2; wait to 5; undo 2 turns; quit the game",
    [
      "Your last chance was at 00:40, and your move was: wait.",
      "The race is over. REWIND, UNDO, RESTART or QUIT.",
      "The race is over. REWIND, UNDO, RESTART or QUIT.",
      "You can undo from 1 to 36 turns.",
      "You can undo from 1 to 36 turns.",
      "The race is over. REWIND, UNDO, RESTART or QUIT.",
      "The race is over. REWIND, UNDO, RESTART or QUIT.",
      "The race is over. REWIND, UNDO, RESTART or QUIT.",
      "The race is over. REWIND, UNDO, RESTART or QUIT.",
      "You knock the night back 2 turns, to 02:30.",
    ],
    "45274b3e8d640b6b",
    separator: "; ",
  )
}
