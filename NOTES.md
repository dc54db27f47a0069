# Notes

## Open questions about the spec
- **Does the second starter to reach the bowl get baked too?** Taken as no: the first arrival ends
  the race. If both land on the same turn they're baked as one marbled loaf, which isn't a win.
- **Does time pass while you think or look?** Taken as no. "Everything keeps rising whether you're
  watching or not" is read as: every move, waiting included, ferments the rye and every dab,
  wherever they are. Looking, sniffing and a command that's refused take no turn.
- **What does "can be won" promise?** Taken as: from the first turn, some list of moves beats the
  rye outright before dawn. You can still play yourself into a lost position.

## Rules that must always hold
1. Every seeded kitchen can be won, and a seed always gives the same kitchen.
2. A sniff tells the truth: a dab peaks in exactly as many turns as it says, whatever anyone does.
3. The rye obeys my rules: it can do just what I could do in its place, with the same result.
4. Nobody moves except by swelling as high as an edge and spilling over it.
5. Everything keeps rising on every turn, watched or not, and waiting is a turn like any other.
6. Each report ends with two brushstrokes, fat where we were rising and dry where we'd slumped.
