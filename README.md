# First to Rise

A text adventure in which two sourdough starters race across a dark kitchen, able to move only by
swelling until they spill. Beat the rye to the mixing bowl before dawn, 36 turns away.

    stet build
    tmp/main             # a random kitchen
    tmp/main --seed 1    # the same kitchen every time

It reads and prints whole lines, and needs a UTF-8 terminal that's 80 columns wide. In kitchen 1,
typing `eat oats`, `wait` and `spill rack` gets you this far:

```text
You bulge, tip, and land on the spice rack. Flop.
00:30 on the spice rack, hot: at PEAK, 1 high.
Food: dust 1, oats 6, flour 11. Edges: cupboard 7.
A loose-lidded tin of salt here would tip onto the larder.
The rye is on the next shelf: rising, 6 high, eyeing the larder.
you ⠄⠄▄▅▅▆▄▃
rye ⠄⠄▃▄▄▅▅▆
```

The last two lines are the night so far: fat where each of you was rising, and dry where you'd slumped.

## How to play
| Takes a turn | |
|-|-|
| `eat FOOD` | Each unit of food becomes height: 2 a turn in a cool place, 3 in a warm one and 4 in a hot one. When it's used up, you're at your peak for one turn. |
| `wait [N]` | Keep rising, or slump by 2. A longer wait stops at your peak. |
| `spill PLACE` | Flop over an edge, once you've stopped rising and are at least that high. At your peak you keep any spare height. |
| `cling` | Hold your peak, up to twice in each place. Nobody can eat or spill while the cat is changing beds. |
| `smear` | While rising, give 2 food to a dab. It peaks 3 to 6 turns later, and pops any tin in that place. Salt flattens whoever it lands on, and slows that place to 1 a turn. Sugar speeds it up by 2. |

`sniff`, `listen` (for where the warmth is going), `map`, `look`, `hint`, `help` and `quit` are free.
The rye pays no attention to warmth, or to salt that hasn't fallen yet. You should.

## What's proved, and what isn't
Proved:
- A dab's forecast counts down by one on every turn, whatever either starter does, and the dab is at
  its peak just when the count runs out.
- If you and the rye traded places, the rules would allow the same moves, with the same results. The
  rye only picks moves that they allow.
- In a turn, a starter only changes place by spilling over an edge that it's as high as, and never
  gains more than it eats. Every move takes one turn, and rising dough grows through a wait unless
  salt lands on it.
- Every report ends with the two strokes. The history that each is painted from has an entry for
  every turn, and ends with that starter as it is now.

Checked on every run: a kitchen is only dealt after a list of moves has been replayed in it, and has
beaten the rye. That nothing skips this check is proved. A seed whose 64 draws all fail gets kitchen
0. That dealing never crashes is only tested.

Only tested: that a seed repeats, putting a forecast into words, painting the strokes, tins, warmth,
the cat, hints, the parser and the prose.
