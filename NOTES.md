# Notes

## Open questions about the spec
None.

## Rules that must always hold
1. Every seeded kitchen can be won: from the first turn, some list of moves beats the rye outright
   before dawn. A seed always gives the same kitchen.
2. A sniff tells the truth: a dab peaks in exactly as many turns as it says, whatever anyone does.
3. The rye obeys your rules: it can do just what you could do in its place, with the same result.
4. Nobody moves except by swelling as high as an edge and spilling over it.
5. Every turn ferments both starters and every dab, watched or not, and waiting is a turn like any
   other.
6. Each report ends with two brushstrokes, fat where each starter was rising and dry where it had
   slumped.
7. A refused line leaves the night exactly as it was.
8. Turns only go back for the whole lines `undo`, `undo N`, `undo N turn`, `undo N turns`, `restart`
   and `rewind`. Any other word gets the line refused, even a small one before the verb. An `undo`
   is then told the range, and a `restart` or a `rewind` is "beyond a starter".
9. After turns are taken back, the game goes on word for word as if you had typed only the lines
   that stand. Only the count of turns taken back, and which winning move a hint picks, may differ.
10. The program only quits for `quit`, `exit` or `q`, alone or followed by just `game` or
    `the game`. Any other quit, such as `to the exit`, is told to type QUIT by itself.
11. Your last chance is exact: the race can be won from that turn, and from no later turn of the
    night as it stands. A hint gives up only when no win exists, and following hints wins.
12. A smear or a cling is never played for a line that names another place, or a number.
13. A head start never changes a seed's kitchen, and is cut short only as far as it must be to leave
    a win. If you sleep for N turns, the night goes word for word as if `wait N` had been your first
    line, except that:
    - No command takes back a turn that you slept through, or counts one as taken back. Where you
      woke, `undo` and `restart` say "The night has only just begun."
    - The opening drops "Try EAT CRUMBS, or HELP." and the midnight status, and says "You oversleep
      by N turns." If you asked for more, it adds "Any longer, and this kitchen couldn't be won."
    - Every ending, and `quit`, gives `--head-start N` as well as `--seed`.
    - A hint may pick another winning move.

## Other rules that a player would notice
The race:
- You can share a place with the rye. If you go for the same food on the same turn, you both get it.
- Edges only lead toward the bowl. Two in each kitchen are long flops, which skip a stage.
- Each food in a place can be eaten once. Dust is everywhere and never runs out, but can't be eaten
  while rising.
- Height and uneaten food together can't pass 20.
- A spill from your peak, with height to spare, lands you still at your peak.
- A bare `spill` tries the edge if there's only one, or only one that you'll be high enough for.
- The cat prowls for one or two turns between beds, and reports give three turns' warning.
- Salt and sugar affect both starters, but never a dab.
- Salt takes your height but not your food, so you rise again on what's left. If it lands as the
  food runs out, there's no peak, and reports warn of that.
- A smear that takes the last of your food, even if that's only 1, ends your rise at the height that
  you already had.
- A dab in a place with no shut tin does nothing but lower your peak and bring it sooner.

What you're told:
- The forecast of a starter's peak, unlike a dab's, assumes that both starters only wait. So a sniff
  of the rye may not come true.
- A sniff reaches every dab in the kitchen, and tells of both starters' dabs, whoever's you ask for.
- A hint's win needn't be the quickest one.
- The rye never makes the same remark twice in a night, unless the first was taken back.
- No report takes more than a couple of seconds.

Going back, and after the race:
- The N of `undo N` is from 1 to 36. If you've played fewer turns, they all go back.
- `rewind` does nothing if the race can still be won.
- Nothing resets the count of turns taken back, and a win only gives it if there were any.
- After a loss, a dead heat or dawn, you can only take turns back, quit or ask for `help`. A refused
  `undo` is still told the range, and any other line gets "The race is over."

Reading a line:
- Capitals, spacing, and a `.`, `,` or `!` after a word don't matter. With a space before the mark,
  as in `quit !`, a quit, a wait or taking turns back is refused, but a smear or a cling is played.
- The small words are the, a, an, some, my, your, to, on, onto, in, into, at, over, under, for, of,
  turn, turns and around. The verb is the first word that isn't one. They're ignored, except by
  rules 8 and 10 and in a wait.
- A wait with `to` or `turn` anywhere between the verb and the number is told the range.
  `wait for the next 3 turns` and `wait a turn` are fine.
- A smear or a cling may name the place that you're in more than once. One with a word that
  README.md doesn't allow is told to type SMEAR or CLING by itself, even if the plain move would be
  refused too.

The program:
- `--head-start 0` is the same as leaving it out. The message for a bad option names that option.
- It exits with 0 on a win, on `quit` and at the end of the input. It exits with 2 for a bad option
  or input that can't be read, 101 if its output can't be written, and 141 if its pipe is closed.
  Nothing is saved.
