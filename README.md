# First to Rise

A text adventure in which two sourdough starters race across a dark kitchen, able to move only by
swelling until they spill. Beat the rye to the mixing bowl before dawn, 36 turns away.

    stet build
    tmp/main                            # a random kitchen
    tmp/main --seed 1                   # the same kitchen every time
    tmp/main --seed 1 --head-start 3    # that kitchen, with the rye 3 turns ahead

It reads and prints whole lines, and needs a UTF-8 terminal that's 80 columns wide. In kitchen 1,
typing `eat oats`, `wait` and `spill rack` gets you this far:

```text
You bulge, tip, and land on the spice rack. Flop.
00:30 on the spice rack, hot: at PEAK, 1 high.
Food: dust 1, oats 6, flour 11. Edges: cupboard 7.
A loose-lidded tin of salt here would tip onto the larder.
The rye is on the next shelf: rising, 6 high, eyeing the larder.
you ⠄⠄▄▅▅▆▄▃
rye ⠄⠄▃▄▄▅▅▆
```

The last two lines are the night so far: fat where each of you was rising, and dry where you'd slumped.

## How to play
| Takes a turn | |
|-|-|
| `eat FOOD` | Each unit of food becomes height: 2 a turn in a cool place, 3 in a warm one and 4 in a hot one. When it's used up, you're at your peak for one turn. |
| `wait [N]` | Keep rising, or slump by 2. A longer wait stops when your rise ends. |
| `spill PLACE` | Flop over an edge, once you've stopped rising and are at least that high. At your peak you keep any spare height. |
| `cling` | Hold your peak, up to twice in each place. Nobody can eat or spill while the cat is changing beds. |
| `smear` | While rising, give 2 food to a dab. It peaks 3 to 6 turns later, and pops any tin in that place. Salt flattens whoever it lands on, and slows that place to 1 a turn. Sugar speeds it up by 2. |

`smear` (or `dab`) and `cling` (or `hold`, or `c`) act once, where you are. After them you may type only
small words such as `the` and `under`, the place that you're in, and `dab`, `tin`, `lid`, `salt`,
`sugar`, `edge` and `here`. Any other line is refused, even a harmless one such as `hold tight`.

`sniff`, `listen` (for where the warmth is going), `map`, `look`, `hint`, `help` and `quit` are free.
The rye pays no attention to warmth, or to salt that hasn't fallen yet. You should.

| Takes turns back | |
|-|-|
| `undo [N]` | Take back the last line that spent time, or N turns. A wait that's cut short counts as the shorter wait. |
| `restart` | Take back every turn that you've played. |
| `rewind` | Go back to your last chance: the latest turn from which the rye can still be beaten. |

These work after a loss, a dead heat or dawn too, when the game names your last chance and the move
that you made then. A win ends the program, and says how many turns you took back. `hint` finds a win
whenever there is one.

Type those three with no other words, apart from `turn` or `turns` after N. Likewise, `quit` (or `exit`,
or `q`) may only be followed by `game` or `the game`. N is always a count of turns, so `undo to 10` and
`wait for turn 5` are refused.

With `--head-start N`, from 0 to 4, you oversleep: you wait in your jar for the first N turns while the
rye plays. Dawn is still at 06:00, and those turns can't be taken back. Every kitchen allows 2. About
one in eight can't be won after 3, and one in three after 4, so there you wake at your last chance, and
the opening says so. With no `--seed`, you get a kitchen that allows all N.

## What's proved, and what isn't
Proved, of every kitchen that a seed gives:
- It can be won from the first turn, after waiting out the first two turns, and after opening with
  `eat crumbs`. The rye wins if you only wait, and playing as it does won't beat it.
- Setting it up always ends. It could only crash while setting up kitchen 0 as a fallback, and a test
  shows that it doesn't.

Proved, of every turn:
- A move is allowed exactly when the rules say so, and you can always wait.
- The rye only makes moves that the rules allow. In its place you'd have the same moves, with the same
  results.
- A starter with food left rises at the pace of its place, whether it waits, eats or smears. A smear
  takes its 2 food first. When the food runs out it's at its peak, and then slumps by 2 for each wait.
- Salt flattens a starter on the turn that it lands. Salt and sugar stay where they land.
- A starter only changes place by spilling over an edge that it's as high as, keeps spare height only
  from its peak, and never gains more than it eats. It clings at most twice in a place.
- A dab's forecast counts down by one, whatever either starter does, and the dab is at its peak just
  when the count runs out. A new dab's count is from 3 to 6.
- Working out where a turn leaves both starters and the dabs always ends, and never crashes.

Proved, of the night that you play:
- You stay in the kitchen that the seed gave. The race is always the result of your moves so far,
  leaving out any that you took back.
- You sleep through the whole head start if that leaves a win. Otherwise you sleep for as long as does
  leave one, which is at least 2 turns. So you can always win from when you wake.
- The turns that you slept through are waits. No command takes one back, or counts it as taken back.
- An allowed move takes one turn. `wait N` takes N, but stops as soon as your rise or the race ends.
  A refused move, nonsense and any command that only tells you something leave the race as it was.
- You give up the night exactly when a line's words are `quit`, `exit` or `q`, alone or followed by
  just `game` or `the game`.
- Turns only go back when a line's words are `undo`, `undo N`, `undo N turn`, `undo N turns`, `restart`
  or `rewind`, and each goes as far as "How to play" says. Both starters, food, dabs, tins and the
  strokes go back too, and every turn taken back is counted.
- `rewind` goes to your exact last chance: some moves win from that turn, and none from any later one.
- After a loss, a dead heat or dawn, only those lines change anything.
- A bare `spill` tries the one edge that you'll be high enough for. With more or none, it takes no turn.
- A sniff of a place, or of all dabs, has one line for each such dab, made from its owner, its place
  and its forecast. It says that there are none only if there are none.
- A hint gives up only when there's no way to win. Otherwise its move is the first of a win, and if you
  keep following hints, you win. Its search always ends, and never crashes.
- Every report ends with the two strokes, painted from a true record of each starter on every turn.

The proofs assume that memory, stack and time don't run out. These things are only tested:
- **Understanding what you type:** the options, splitting a line into words, and what those words mean
  unless they quit or take turns back. Drawn lines test that a smear or a cling is refused if it names
  another place or a number, and a wait if `to` or `turn` leads to its number.
- **The words that you see.** That covers the opening, the news, the rye's remarks, `look`, `listen`,
  `map`, painting the strokes, and putting a forecast, a hint, your last chance or a count into words.
- **That the rest never crashes or hangs.** That includes taking turns back, and the search for your
  last chance, which `rewind`, a lost race and a head start all use.
- **What the rules are given:** where you both start, a kitchen's layout, how warm a place is, how big
  each food is, which of 3 to 6 turns a new dab takes, and how the rye picks its moves.
- **A starter's own forecast,** as opposed to a dab's.
- **That a night goes on word for word,** remarks included, after turns are taken back or slept through.
  Random nights are compared with ones that had only the lines that stand, or began with `wait N`.
- **That a seed keeps its kitchen,** against a record of 100 finished kitchens and 1,000 first drafts. A
  change to the rules, the rye's habits or how kitchens are drafted and checked can give it another.
- **Picking a kitchen** when there's no `--seed`, and falling back on kitchen 0 if none of a seed's 64
  drafts makes a good race.
- **Speed.** Finding the last chance after a night of waiting usually takes about a tenth of a second,
  and about one second in the hardest of the first 6,000 kitchens. In those, the opening with a head
  start takes under a second.
- **The exit codes.**
