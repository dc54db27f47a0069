#!/usr/bin/env python3
# Tries the hints in many kitchens, through the built program, a line at a time.
import os
import subprocess


def read_report(game):
    lines = []
    while len(lines) < 2 or not (lines[-2].startswith("you ⠄") and lines[-1].startswith("rye ⠄")):
        line = game.stdout.readline()
        assert line, f"the output ended in the middle of a report: {lines}"
        lines.append(line.strip())
    return lines[1:]


def start(seed, head_start=0):
    command = [os.environ["PROGRAM"], "--seed", str(seed), "--head-start", str(head_start)]
    pipe = subprocess.PIPE
    game = subprocess.Popen(command, stdin=pipe, stdout=pipe, encoding="utf-8")
    read_report(game)
    return game


def say(game, line):
    print(line, file=game.stdin, flush=True)
    return read_report(game)


# The hinted move, or "" if the hint gives up.
def hint(game):
    return say(game, "hint")[0].partition("whisper: ")[2]


def hints_win(seed, opening, head_start=0):
    with start(seed, head_start) as game:
        for line in opening.split(", "):
            say(game, line)
        for _ in range(36):
            move = hint(game)
            assert move, f"the hints gave up in kitchen {seed}, after `{opening}`"
            if "YOU WIN" in " ".join(say(game, move)):
                assert game.wait(timeout=60) == 0
                return
    raise AssertionError(f"the hints didn't win kitchen {seed}, after `{opening}`")


def waiting_brings_no_hint_back(seed):
    with start(seed) as game:
        while hint(game):
            say(game, "wait")
        for _ in range(3):
            if "THE RYE WINS" in " ".join(say(game, "wait")):
                return
            assert not hint(game), f"a hint gave up too soon in kitchen {seed}"


# At midnight, hints follow the win that came with the kitchen, so many kitchens can be tried.
for seed in [*range(100), 2**64 - 1]:
    hints_win(seed, "look")

# Once you stray from that win a hint has to search, which is slower, so fewer kitchens are tried.
# In kitchens 31, 34 and 134, the rough search misses the win that's left after one wait.
for seed in [*range(5), 31, 34, 134]:
    # Every kitchen is dealt with a win after each of these.
    for opening in ["wait", "wait 2", "eat crumbs"]:
        hints_win(seed, opening)
    waiting_brings_no_hint_back(seed)

# The rough search misses the win in mid-race here, so these hints come from trying every move.
hints_win(51, "eat oats, wait, spill rack, eat oats")

# There's a win from waking, even in kitchens such as 5 and 17, which are lost after four waits.
for seed in [*range(20), 2**64 - 1]:
    hints_win(seed, "wait 3, restart", head_start=4)
