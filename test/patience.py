#!/usr/bin/env python3
# No report keeps the player waiting, even in the kitchens with the most ways to lose.
import os
import resource
import subprocess

# The limit covers a whole run, dealing included. It's in processor time, since other scripts run
# alongside.
COUPLE_OF_SECONDS = 3


def timed(seed, lines, options):
    before = resource.getrusage(resource.RUSAGE_CHILDREN).ru_utime
    command = [os.environ["PROGRAM"], "--seed", str(seed), *options]
    typed = "\n".join(lines) + "\n"
    output = subprocess.run(command, input=typed, capture_output=True, encoding="utf-8", check=True)
    return output.stdout, resource.getrusage(resource.RUSAGE_CHILDREN).ru_utime - before


def check(seed, lines, expected, options=()):
    output, seconds = timed(seed, lines, options)
    assert expected in output, f"kitchen {seed} didn't say `{expected}` after {lines}"

    # The work is the same every time, so a second try only takes a busy machine out of it.
    if seconds > COUPLE_OF_SECONDS:
        _, seconds = timed(seed, lines, options)
    assert seconds <= COUPLE_OF_SECONDS, f"kitchen {seed} took {seconds:.1f} s over {lines}"


# Of the first 6,000 kitchens, these take the longest search after a night of waiting. Each seed is
# paired with the most turns that you can wait there and still win. Those counts were worked out
# without this program, so don't update them from its answers.
for seed, turn in [(5703, 8), (2786, 4), (1840, 8), (4757, 3)]:
    clock = f"{turn // 6:02}:{turn % 6}0"
    check(seed, ["wait 36"], f"Your last chance was at {clock}, and your move was: wait.")
    check(seed, [f"wait {turn}", "hint"], "Your oldest bubbles whisper: ")
    check(seed, [f"wait {turn + 1}", "hint"], "The rye can't be beaten from here.")
    check(seed, [f"wait {turn + 1}", "rewind"], f"You knock the night back 1 turn, to {clock}.")
    check(seed, ["wait", "rewind"], "Nothing is lost yet.")
    check(seed, [], f"You oversleep by {min(turn, 4)} turns.", ["--head-start", "4"])

# Taking turns back gets no slower, however often it's done.
check(1, ["wait 12", "undo 5", "restart"] * 2000, "You knock the night back 7 turns, to 00:00.")
