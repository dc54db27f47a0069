# Notes

## Open questions about the spec
None.

## Rules that must always hold
1. Every seeded kitchen can be won, and a seed always gives the same kitchen.
2. A sniff tells the truth: a dab peaks in exactly as many turns as it says, whatever anyone does.
3. The rye obeys my rules: it can do just what I could do in its place, with the same result.
4. Nobody moves except by swelling as high as an edge and spilling over it.
5. Everything keeps rising on every turn, watched or not, and waiting is a turn like any other.
6. Each report ends with two brushstrokes, fat where we were rising and dry where we'd slumped.
7. After turns are taken back, the game goes on word for word as if I had typed only the lines that
   stand. Only the count of turns taken back, and which winning move a hint picks, may differ.
8. My last chance is exact: the race can be won from that turn, and from no later turn of the night as
   it stands. A hint gives up only when no win exists, and following hints wins.
9. No turn is taken back unless I ask. Only these whole lines ask: `undo`, `undo N`, `undo N turn`,
   `undo N turns`, `restart` and `rewind`.
10. A seed deals the same kitchen with or without a head start.
11. No command takes back a turn that I slept through, or counts one as taken back.
12. The program only quits for `quit`, `exit` or `q`, alone or followed by just `game` or `the game`.
13. A refused line leaves the night exactly as it was.
14. A smear or a cling is never played for a line that names another place, or a number.

## Other rules that a player would notice
The owner has settled these seven:
- The first arrival ends the race. Two on the same turn are baked as one loaf, which isn't a win.
- Every move, waiting included, ferments the rye and every dab, wherever they are. Thinking, looking,
  sniffing and a command that's refused take no turn.
- "Can be won" means that from the first turn, some list of moves beats the rye outright before dawn.
  You can still play yourself into a lost position.
- A starter's forecast, unlike a dab's, assumes that both starters only wait. So a sniff of the rye
  may not come true.
- Once the race is over, a refused `undo` is still told the range. Any other line that's refused, such
  as `rewind 3` or `quit now`, gets "The race is over."
- Small words count as other words, before the verb or after it, so that no turn goes back unasked.
  `undo to 10` and `a turn, undo` are told the range. `rewind a turn` and `the restart` are "beyond a
  starter".
- A head start is cut short only where it would leave no win, as in kitchen 17. There you sleep for as
  long as still leaves one, and are told: "You oversleep by 2 turns. Any longer, and this kitchen
  couldn't be won." Endings then give `--head-start 2`.

A head start:
- `--head-start N` takes a whole number from 0 to 4, and 0 is the same as leaving it out. Anything else
  is a bad option, and the message names `--head-start`.
- You wait in your jar for the first N turns. The clock and the strokes count them, and dawn stays put.
- The opening drops "Try EAT CRUMBS, or HELP.", says "You oversleep by 3 turns.", and gives the report
  of `wait 3` in place of the midnight status.
- The night then goes on word for word as if that wait had been your first line, but for which winning
  move a hint picks, and the next two rules.
- `undo` and `restart` go back no further than when you woke. There they say "The night has only just
  begun."
- Every ending, and `quit`, gives both `--seed` and `--head-start`.
- There's always a win from when you wake, so your last chance is never earlier. With no `--seed`, the
  kitchen is picked from those that can be won after the whole head start.

Taking turns back:
- `undo`, `restart` and `rewind` take no turn. `undo` takes back the last line that spent time and
  still stands, `undo N` from 1 to 36 turns, or all if you've played fewer, and `restart` every turn
  that you've played.
- A wait that's cut short counts as the shorter wait, for the rye's remark and for the next `undo`.
- `rewind` goes back to your last chance, and does nothing if the race can still be won.
- A loss, a dead heat or dawn names your last chance and the move that you made then. After that, only
  `rewind`, `undo`, `restart`, `quit` and `help` work.
- A win ends the program, and gives the total of turns taken back, if any were. Nothing resets it.
- No report takes more than a couple of seconds.

Reading a line:
- Capitals, spacing, and a `.`, `,` or `!` after a word don't matter. With a space before the mark, as
  in `quit !`, a quit, a wait or taking turns back is refused, but a smear or a cling is played.
- The small words are the, a, an, some, my, your, to, on, onto, in, into, at, over, under, for, of, turn,
  turns and around. The verb is the first word that isn't one. They're ignored, except as follows.
- Any quit that rule 12 doesn't list, such as `to the exit` or `quit my turn`, is told to type QUIT by
  itself.
- A wait with `to` or `turn` anywhere between the verb and the number, such as `wait for turn 5`, is told
  the range. `wait for the next 3 turns` and `wait a turn` are fine.
- A smear or a cling may name the place that you're in more than once. One with a word that README.md
  doesn't allow is told to type SMEAR or CLING by itself, even if the plain move would be refused too.

The rest:
- You and the rye move at once. If you go for the same food on the same turn you both get it, and you
  can share a place.
- Edges only lead toward the bowl. Two in each kitchen are long flops, which skip a stage.
- Each food in a place can be eaten once. Dust is everywhere and never runs out, but can't be eaten
  while rising.
- Height and uneaten food together can't pass 20.
- A spill from your peak, with height to spare, lands you still at your peak. Any other lands you flat.
- The cat prowls for one or two turns between beds, and reports give three turns' warning.
- Salt and sugar stay where they land, and affect both starters, but never a dab.
- Salt takes your height but not your food, so you rise again on what's left. If it lands as the food
  runs out, there's no peak, and the forecast says so.
- A smear that takes the last of your food, even if that's only 1, ends your rise at the height that
  you already had.
- A dab in a place with no shut tin does nothing but lower your peak and bring it sooner.
- A sniff reaches every dab in the kitchen, and tells of both starters' dabs, whoever's you ask for.
- In every kitchen the rye wins if you do nothing, and copying its habits doesn't beat it. There's
  still a win after two wasted turns, or after opening with `eat crumbs`.
- A hint's win needn't be the quickest one.
- A bare `spill` takes the edge if there's only one, or only one that you'll be high enough for.
- The rye never makes the same remark twice in a night, unless the first was taken back.
- The program exits with 0 on a win, on `quit` and at the end of the input. It exits with 2 for a bad
  option or input that can't be read, 101 if its output can't be written, and 141 if its pipe is
  closed. Nothing is saved.
