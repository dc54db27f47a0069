# First to Rise

First to Rise is a text adventure for the terminal. You are a sourdough starter with a loose lid,
and you race a rye starter across a dark kitchen to the mixing bowl. You can only travel by eating,
swelling and spilling over an edge into the next place, so the game is about timing your peak.

A night is 36 turns of ten minutes, from midnight until dawn at 06:00. You win if you reach the bowl
before the rye does. You lose if the rye gets there first, or if dawn comes and the bowl is still
empty. If you both land in it on the same turn, that's a dead heat: you're baked as one loaf, and it
isn't a win.

## Your first night
Run `stet build`, and then `tmp/main`, in a UTF-8 terminal that's at least 80 columns wide. That
gives you a random kitchen. Each kitchen has a number, called its seed, and `--seed` gives you the
same one again. Here are the first three turns in kitchen 1. The lines after `>` are the ones that
you type.

```text
$ tmp/main --seed 1

FIRST TO RISE, kitchen 1

Midnight. You are a sourdough starter, and your lid is loose. Across the dark
kitchen stands the mixing bowl, and whoever is first into it by dawn gets
baked. The rye on the next shelf is already out.

You have no legs. EAT to swell, WAIT for your peak, and SPILL over an edge
that's no higher than you are. Try EAT CRUMBS, or HELP.

00:00 in your jar, hot: flat.
Food: dust 1, crumbs 4, oats 6. Edges: rack 5 (hot), shelf 6.
The rye is on the next shelf: flat, eyeing the larder.
you ⠄⠄
rye ⠄⠄
> eat oats

You fold yourself around the oats. The rye eats the jam.
"They named you a pun, I hear," says the rye.
00:10 in your jar, hot: rising, 4 high, due to peak at 6 in 1 turn.
Food: dust 1, crumbs 4. Edges: rack 5 (hot), shelf 6.
The rye is on the next shelf: rising, 2 high, eyeing the larder.
you ⠄⠄▄▅
rye ⠄⠄▃▄
> wait

The rye eats the oats.
00:20 in your jar, hot: at PEAK, 6 high.
Food: dust 1, crumbs 4. Edges: rack 5 (hot), shelf 6.
The rye is on the next shelf: rising, 4 high, eyeing the larder.
you ⠄⠄▄▅▅▆
rye ⠄⠄▃▄▄▅
> spill rack

You bulge, tip, and land on the spice rack. Flop.
00:30 on the spice rack, hot: at PEAK, 1 high.
Food: dust 1, oats 6, flour 11. Edges: cupboard 7.
A loose-lidded tin of salt here would tip onto the larder.
The rye is on the next shelf: rising, 6 high, eyeing the larder.
you ⠄⠄▄▅▅▆▄▃
rye ⠄⠄▃▄▄▅▅▆
```

The oats were 6 food, which became 6 height. The edge to the rack took 5 of that, so you landed 1
high. The last two lines of each report are brushstrokes that show the night so far. They're fat
where each of you was rising, and dry where you had slumped.

## How to play
These five moves take a turn. The rye moves at the same time, and by the same rules.

| Move | What it does |
|-|-|
| `eat FOOD` | You rise as the food becomes height: 2 a turn in a cool place, 3 in a warm one and 4 in a hot one. When it's used up, you're at your peak for one turn. |
| `wait` | You keep rising, or slump by 2 if you have no food left. `wait 5` waits for five turns, but stops early when your rise ends. |
| `spill PLACE` | You flop over the edge to that place, if you've stopped rising and are at least as high as the edge. From your peak you keep any spare height, and later you land flat. |
| `cling` | You hold your peak for a turn, up to twice in each place. It helps while the cat is changing beds, when nobody can eat or spill. |
| `smear` | While you're rising, you give 2 food to a dab of dough that stays behind. It peaks 3 to 6 turns later, and pops the lid of any tin in that place. |

When a tin pops, its salt or sugar lands on a place further on, and stays there. Salt flattens
whoever it lands on, and slows rising there to 1 a turn. Sugar speeds it up by 2. The warmth moves
during the night too, with the radiator, the dishwasher and the cat. The rye pays no attention to
warmth, or to salt that hasn't fallen yet, so those are your ways to get ahead.

Finding things out takes no turn, and nor does a line that's refused. `look` repeats how things
stand, and `map` shows the whole way ahead. `sniff` tells how near each starter and dab is to its
peak, and `listen` tells where the warmth is going. `hint` gives the next move of a win, if there
still is one. `help` lists the commands, and `quit` gives up the night.

### Taking turns back
| Command | What it does |
|-|-|
| `undo` | It takes back the last line that spent time. `undo 3` takes back three turns, and a wait that's cut short then counts as the shorter wait. |
| `restart` | It takes back every turn that you've played. |
| `rewind` | It goes back to your last chance, which is the latest turn from which the rye can still be beaten. |

These also work after a loss or a dead heat, when the game names your last chance and the move that
you made then. A win ends the program, and says how many turns you took back.

### A harder night
With `--head-start N`, from 0 to 4, you oversleep. You wait in your jar for the first N turns while
the rye plays, and dawn still comes at 06:00. If that would leave no way to win, you wake at your
last chance. Every kitchen allows 2 turns, about seven in eight allow 3, and two in three allow 4.
With no `--seed`, you get a kitchen that allows all N.

### If a line is refused
Most commands ignore small words such as `the` and `under`, so `spill onto the spice rack` is fine.
A few are stricter, so that they never do something that you didn't ask for.

- Type `undo`, `restart`, `rewind` and `quit` as they're shown here, with no other words.
- A number is always a count of turns, so `undo to 10` and `wait for turn 5` are refused.
- `smear` (or `dab`) and `cling` (or `hold`, or `c`) act once, where you are. After them you may
  type only small words, the place that you're in, and `dab`, `tin`, `lid`, `salt`, `sugar`, `edge`
  and `here`.

NOTES.md has the finer rules.

## What's proved, and what's only tested
Stet's compiler proves these things for every seed and every way of playing, so long as memory,
stack and time don't run out.

- **Every kitchen can be won,** even if you begin with two waits or with `eat crumbs`, and from when
  you wake after a head start. The rye wins if you only wait, and playing as it does won't beat it.
- **Both starters follow the same rules.** A move is allowed exactly when the rules allow it, and
  takes one turn. Each starter rises, peaks, slumps and is salted as they say, and only changes
  place by spilling over an edge.
- **A sniff tells the truth about dabs.** It leaves none out, and each one peaks in exactly the
  number of turns that was worked out for it, whatever anyone does.
- **Hints win.** A hint gives up only when there's no way to win, and if you keep following hints,
  you win.
- **Your last chance is exact.** You can win from that turn, and from no later one. A head start is
  cut short only that far, and never below 2 turns.
- **Turns only go back, and you only quit, when your line asks for it.** Each way of going back goes
  just as far as this page says, and never into the turns that you slept through. The race is always
  the result of the moves that still stand, and a refused line leaves it as it was.
- **Every report ends with the two strokes,** which are painted from a true record of each turn.
- **Working out a turn or searching for a hint never crashes or hangs.** Nor does setting up a
  kitchen, except perhaps the spare one that stands in when a seed gives no good race. A test covers
  that one.

These things are only tested.

- Tests check how the options are read, how a line is split into words, and what those words mean,
  apart from the ones that quit or take turns back.
- Tests check all the wording, and the painting of the strokes. That includes what you're told of
  when a starter, as opposed to a dab, will peak.
- Tests check what the rules are given: where you both start, the layout, the warmth, the size of
  each food, which of 3 to 6 turns a dab takes, and how the rye picks its moves.
- Random nights check that the game goes on word for word after turns are taken back or slept
  through.
- A record of 100 kitchens checks that a seed keeps its kitchen. A change to the rules, to how the
  rye plays or to how kitchens are made and chosen can give it another.
- Tests check the exit codes, the choice of a kitchen when there's no `--seed`, and that the rest of
  the game doesn't crash or hang. That includes going back, and the search for your last chance.
- A script checks that no report takes more than a couple of seconds, in the hardest of the first
  6,000 kitchens.

To check it all, run `stet prove --thorough` and then `stet test --thorough --scripts`. The tests
replay the night above, and each one in src/nights/, and compare every line.
