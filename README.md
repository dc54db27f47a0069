# First to Rise

A text adventure in which two sourdough starters race across a dark kitchen, able to move only by
swelling until they spill. Beat the rye to the mixing bowl before dawn, 36 turns away.

    stet build
    tmp/main                            # a random kitchen
    tmp/main --seed 1                   # the same kitchen every time
    tmp/main --seed 1 --head-start 3    # that kitchen, with the rye 3 turns ahead

It reads and prints whole lines, and needs a UTF-8 terminal that's 80 columns wide. In kitchen 1,
typing `eat oats`, `wait` and `spill rack` gets you this far:

```text
You bulge, tip, and land on the spice rack. Flop.
00:30 on the spice rack, hot: at PEAK, 1 high.
Food: dust 1, oats 6, flour 11. Edges: cupboard 7.
A loose-lidded tin of salt here would tip onto the larder.
The rye is on the next shelf: rising, 6 high, eyeing the larder.
you ⠄⠄▄▅▅▆▄▃
rye ⠄⠄▃▄▄▅▅▆
```

The last two lines are the night so far: fat where each of you was rising, and dry where you'd slumped.

## How to play
| Takes a turn | |
|-|-|
| `eat FOOD` | Each unit of food becomes height: 2 a turn in a cool place, 3 in a warm one and 4 in a hot one. When it's used up, you're at your peak for one turn. |
| `wait [N]` | Keep rising, or slump by 2. A longer wait stops when your rise ends. |
| `spill PLACE` | Flop over an edge, once you've stopped rising and are at least that high. At your peak you keep any spare height. |
| `cling` | Hold your peak, up to twice in each place. Nobody can eat or spill while the cat is changing beds. |
| `smear` | While rising, give 2 food to a dab. It peaks 3 to 6 turns later, and pops any tin in that place. Salt flattens whoever it lands on, and slows that place to 1 a turn. Sugar speeds it up by 2. |

`sniff`, `listen` (for where the warmth is going), `map`, `look`, `hint`, `help` and `quit` are free.
The rye pays no attention to warmth, or to salt that hasn't fallen yet. You should.

| Takes turns back | |
|-|-|
| `undo [N]` | Take back the last line that spent time, or N turns. A wait that's cut short counts as the shorter wait. |
| `restart` | Take back every turn that you've played. |
| `rewind` | Go back to your last chance: the latest turn from which the rye can still be beaten. |

These work after a loss, a dead heat or dawn too, when the game names your last chance and the move
that you made then. A win ends the program, and says how many turns you took back. `hint` finds a win
whenever there is one.

With `--head-start N`, from 0 to 4, you oversleep: you wait in your jar for the first N turns while the
rye plays. Dawn is still at 06:00, and those turns can't be taken back. Every kitchen allows 2. About
one in eight can't be won after 3, and one in three after 4, so there you wake at your last chance, and
the opening says so. With no `--seed`, you get a kitchen that allows all N.

## What's proved, and what isn't
Proved, of every kitchen that's dealt:
- It can be won from the first turn, after waiting out the first two turns, and after opening with
  `eat crumbs`. The rye wins if you only wait, and copying its habits doesn't beat it.
- Dealing always ends, and could only crash if seed 0 had no good draw, which a test rules out.

Proved, of every turn:
- Just which moves are allowed, and waiting always is. If you and the rye traded places, the rules
  would allow the same moves, with the same results. The rye only picks moves that they allow.
- A starter with food left rises by the pace of its place, whether it waits, eats or smears. A smear
  takes its 2 food first. Without food it's at its peak, and then slumps by 2 for each wait. Salt
  flattens it on the turn that it lands, and salt and sugar stay.
- A starter only changes place by spilling over an edge that it's as high as, keeps spare height only
  from its peak, and never gains more than it eats. It clings at most twice in a place.
- A dab's forecast counts down by one, whatever either starter does, and the dab is at its peak just
  when the count runs out. A new dab's count is from 3 to 6.
- Playing a turn, replaying some moves and searching for a win always end, and never crash, given
  stack for a search that's one call deep for each turn.

Proved, of the night that you play:
- There's one session, in the kitchen that was dealt, and its race is always just what the moves
  that stand have made of it, a turn at a time.
- You sleep through the whole head start if that leaves a win, and otherwise through as much of it as
  does, which is at least 2 turns. So there's always a win from when you wake.
- The turns that you slept through are waits. No command takes one back, or counts it as taken back.
- An allowed move takes one turn. `wait N` takes N, but stops as soon as your rise or the race ends.
  A refused move, nonsense and any command that only tells you something leave the race as it was.
- Only `undo`, `restart` and `rewind` take turns back, and just the ones that they should. Both
  starters, food, dabs, tins and the strokes' history go back with them, and every turn is counted.
- `rewind` goes to your exact last chance: some moves win from that turn, and none from any later one.
- After a loss, a dead heat or dawn, only those three and `quit` change anything.
- A bare `spill` tries the one edge that you'll be high enough for. With more or none, it takes no turn.
- A sniff of a place, or of all dabs, has one line for each such dab, made from its owner, its place
  and its forecast. It says that there are none only if there are none.
- A hint gives up only when no list of moves wins. Otherwise its move is the first of a win, and if you
  follow hints from there, they last until you've won.
- Every report ends with the two strokes. The history that each is painted from says how that starter
  really was on every turn.

Where the proofs stop:
- They assume that memory and time don't run out. Code that isn't named above as never crashing, such
  as the parser and the reports, is only tested not to.
- They start from a command once it's parsed, and end before words are chosen or printed. So these are
  only tested: reading a line, putting a forecast or a hint into words, laying those out in a report,
  painting the strokes and printing.
- They take these as the code gives them, so they're only tested too: where you both start, how warm
  a place is, how big each food is, which of 3 to 6 turns a new dab takes, and the rye's habits.

Also only tested: a starter's own forecast, `look`, `listen`, `map`, the news, the rye's remarks, the
shape of a drawn kitchen, that a seed whose 64 draws all fail gets kitchen 0, and the exit codes.

So are these parts of taking turns back:
- That the rye's remarks go back too. Random nights are compared, word for word, with a game that was
  only told the lines that stand.
- The lines that close a race. They name the last chance that `rewind` goes to, or give the count.
- Speed. Finding the last chance after a night of waiting usually takes about a tenth of a second, and
  about one second in the hardest of the first 6,000 kitchens.

And these parts of a head start:
- Reading the option, the words of the opening and the endings, and picking a kitchen with no `--seed`.
- That the night goes on word for word as it would after that wait. Random nights compare the two.
- Speed. The opening needs a search, and takes under a second in each of the first 6,000 kitchens.

That a seed keeps its kitchen is only tested, against a record of what 100 seeds deal and 1,000 draw.
A change to the draw, the rules, the rye's habits or the beam search can give a seed another kitchen.
