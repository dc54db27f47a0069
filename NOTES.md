# Notes

## Open questions about the spec
- **Does the second starter to reach the bowl get baked too?** Taken as no: the first arrival ends
  the race. If both land on the same turn they're baked as one marbled loaf, which isn't a win.
- **Does time pass while you think or look?** Taken as no. "Everything keeps rising whether you're
  watching or not" is read as: every move, waiting included, ferments the rye and every dab,
  wherever they are. Looking, sniffing and a command that's refused take no turn.
- **What does "can be won" promise?** Taken as: from the first turn, some list of moves beats the
  rye outright before dawn. You can still play yourself into a lost position.
- **Must a sniff of the rye itself come true, as a dab's does?** Taken as no. It gives the peak that
  the rye will reach if both starters only wait. About one in eight is overtaken by events, as when
  the rye eats again or smears. It could allow for the rye's habits, which would give its plans away.
- **Must a hint find every win?** Taken as no, since the spec doesn't ask for hints. Once you stray,
  one can give up on a race that can still be won. A wider search would miss fewer, but be slower.

## Rules that must always hold
1. Every seeded kitchen can be won, and a seed always gives the same kitchen.
2. A sniff tells the truth: a dab peaks in exactly as many turns as it says, whatever anyone does.
3. The rye obeys my rules: it can do just what I could do in its place, with the same result.
4. Nobody moves except by swelling as high as an edge and spilling over it.
5. Everything keeps rising on every turn, watched or not, and waiting is a turn like any other.
6. Each report ends with two brushstrokes, fat where we were rising and dry where we'd slumped.

## Other rules that a player would notice
- You and the rye move at once. If you go for the same food on the same turn you both get it, and you
  can share a place.
- Edges only lead toward the bowl. Two in each kitchen are long flops, which skip a stage.
- Each food in a place can be eaten once. Dust is everywhere and never runs out, but can't be eaten
  while rising.
- Height and uneaten food together can't pass 20.
- A spill from your peak, with height to spare, lands you still at your peak. Any other lands you flat.
- The cat prowls for one or two turns between beds, and reports give three turns' warning.
- Salt and sugar stay where they land, and affect both starters, but never a dab.
- Salt takes your height but not your food, so you rise again on what's left. If it lands as the food
  runs out, there's no peak, and the forecast says so.
- A smear that takes the last of your food, even if that's only 1, ends your rise at the height that
  you already had.
- A dab in a place with no shut tin does nothing but lower your peak and bring it sooner.
- A sniff reaches every dab in the kitchen, and tells of both starters' dabs, whoever's you ask for.
- A starter's forecast, unlike a dab's, assumes that both starters only wait.
- In every kitchen the rye wins if you do nothing, and copying its habits doesn't beat it. There's
  still a win after two wasted turns, or after opening with `eat crumbs`.
- Following hints from the first turn always wins. Once you stray, a hint may miss a win that exists,
  but if it gives up, waiting won't bring it back.
- A bare `spill` takes the edge if there's only one, or only one that you'll be high enough for.
- The rye never makes the same remark twice in a night.
- `quit` or `exit` only ends the game by itself, or as `quit the game`. `exit the jar` is refused.
- `cling` and `smear` ignore any words after them, and act once, where you are.
- The program exits with 0 however the race ends, and on `quit` or at the end of the input. It exits
  with 2 for a bad option or input that can't be read, 101 if its output can't be written, and 141 if
  its pipe is closed. Nothing is saved.
