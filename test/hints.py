#!/usr/bin/env python3
# Wins many kitchens through the built program, a line at a time, by doing what each hint says.
import os
import subprocess


def read_report(game):
    lines = []
    while len(lines) < 2 or not (lines[-2].startswith("you ⠄") and lines[-1].startswith("rye ⠄")):
        line = game.stdout.readline()
        assert line, f"the output ended in the middle of a report: {lines}"
        lines.append(line.strip())
    return lines[1:]


def say(game, line):
    print(line, file=game.stdin, flush=True)
    return read_report(game)


def win(seed):
    command = [os.environ["PROGRAM"], "--seed", str(seed)]
    pipe = subprocess.PIPE
    with subprocess.Popen(command, stdin=pipe, stdout=pipe, encoding="utf-8") as game:
        read_report(game)
        for _ in range(36):
            move = say(game, "hint")[0].split("whisper: ")[1]
            if "YOU WIN" in " ".join(say(game, move)):
                assert game.wait(timeout=60) == 0
                return
    raise AssertionError(f"the hints didn't win kitchen {seed}")


for seed in [*range(100), 2**64 - 1]:
    win(seed)
