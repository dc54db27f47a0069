# Reviews

## 2027-01-07, at 63697c8
Two small bugs, both in how a line is read. I found none in the race, the sniffs, the hints, the last
chance or the head start.

### Bugs
1. **`undo to turn 10` takes back 10 turns.** With `--seed 1`, type `wait 12` and `undo to turn 10`.
   - Right: "You can undo from 1 to 36 turns.", and nothing goes back. The line asks for 2 turns, and
     NOTES.md says "No turn is taken back unless I ask" and "Small words count as other words, so that
     no turn goes back unasked". `undo a turn` is refused for that reason.
   - Seen: "You knock the night back 10 turns, to 00:20." `undo to 10` and `undo turn 10` do the same.
     There's no redo, so the 8 extra turns have to be played again, and they count as taken back.
2. **`quit my turn` ends the program.** With `--seed 1`, type `eat oats` and `quit my turn`.
   - Right: "To leave a place, SPILL. To give up the night, type QUIT by itself.", as for `quit now`.
     NOTES.md says that `quit` or `exit` "only ends the game by itself, or as `quit the game`".
   - Seen: "You settle where you are, and form a crust.", and the night is gone, since nothing is
     saved. `quit turn` and `exit over` do the same.

### For the owner to decide
- **A head start can be shorter than you asked for.** `--seed 17 --head-start 4` says "You oversleep by
  2 turns. Any longer, and this kitchen couldn't be won.", where the ticket says N turns. In 18,073
  kitchens, 11% were lost after 3 waits and 32% after 4. This is the open question in NOTES.md.
- **`help` says that `restart` will "Take back every turn"**, even with a head start, when it stops
  where you woke.
- **`wait for turn 5` waits 5 turns**, and not until turn 5. `undo` gets them back.

### What I tried
- 2,553 random nights through the built program, with every head start and all four endings, mixing
  hints, smears, `undo`, `restart` and `rewind`. The lines that stood were then typed into the build from
  before head starts (62e6ca1), after a `wait N` where there was one, and the reports matched.
- In those nights, 4,854 dab forecasts came true on the turn that a sniff gave, and so did your own
  forecast whenever you waited it out. `listen` agreed with `map`, and no line was wider than 79.
- A night of waiting in 18,073 kitchens past the first 6,000. The slowest was 12778, at 1.1 s. Half of
  the random nights were in the slowest kitchens, and no report took more than 1.6 s.
- Odd values for `--head-start`, CR LF, a byte-order mark, a NUL, bytes that aren't UTF-8, no final
  newline, a 20 MB line, and the game's output piped into itself.
- The gap in a sniff of the rye. In kitchen 1, after `eat oats`, it's "due to peak at 8 in 3 turns", and
  then eats again. The owner has settled that.

## 2027-01-07, a second review, at d147104
This one looked where the first didn't: at the words of each report, at a real terminal, and for the
slowest search. I found one small bug, which is close to the two above. Those are still there.

### Bug
1. **Small words before `exit`, `undo`, `restart` or `rewind` are ignored, so `to the exit` ends the
   program.** With `--seed 1`, type `eat oats` and `to the exit`.
   - Right: a refusal, and the night goes on, as it does for `go to the exit` and `exit the jar`.
     NOTES.md says that `exit` "only ends the game by itself, or as `quit the game`".
   - Seen: "You settle where you are, and form a crust.", and the night is gone.
   - Turns go back in the same way, though few would type it. After `wait 12`, `a turn, undo` takes
     back all 12 and `a turn rewind` takes back 7. NOTES.md says "Small words count as other words",
     and `undo a turn` is refused. The first review's lines all had their small words after the verb.

### For the owner to decide
- **`smear PLACE` smears where you are, whatever place you name.** In kitchen 1, type `eat oats`,
  `wait`, `spill rack`, `eat flour` and `smear the larder`. The dab goes under the salt tin on the rack,
  and the report doesn't say that the place was ignored. NOTES.md allows it, and `undo` gets it back.

### What I tried
- 10,000 nights (kitchens 30000 to 39999) against a second game, written in Python, which learned each
  kitchen and the rye's moves only from what was printed. They mixed hints, salting the rye, stalling
  and random moves, and reached all four endings. On about 229,000 turns the two agreed on the news,
  heights, food, edges, warmth, tins, the cat's warnings, `map`, where the rye was heading and the
  strokes. Every move of the rye's was allowed, no remark came twice, and about 168,000 moves that the
  rules forbid were refused.
- The gap in your own forecast, which assumes that the rye only waits. All 37,000 that were waited out
  came true.
- A night of waiting in kitchens 40039 to 99999. None crashed, and the slowest was 74725, at 1.4 s.
  Then, in 24 of the slowest kitchens, I searched for the opening that makes a `hint`, a `rewind` or a
  loss slowest. The worst run took just under 2 s and 150 MB, with four running at once.
- A real terminal: stopping and resuming, Ctrl-D in mid-line, a hang-up, arrow keys, non-blocking input
  and 200 pasted lines. Also closed input and output, the largest seed, and bad or repeated options.
