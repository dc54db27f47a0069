$ tmp/main --seed 2

FIRST TO RISE, kitchen 2

Midnight. You are a sourdough starter, and your lid is loose. Across the dark
kitchen stands the mixing bowl, and whoever is first into it by dawn gets
baked. The rye on the next shelf is already out.

You have no legs. EAT to swell, WAIT for your peak, and SPILL over an edge
that's no higher than you are. Try EAT CRUMBS, or HELP.

00:00 in your jar, hot: flat.
Food: dust 1, crumbs 4, oats 6. Edges: rack 6 (hot), shelf 6.
The rye is on the next shelf: flat, eyeing the windowsill.
you ⠄⠄
rye ⠄⠄
> restart

The night has only just begun.
you ⠄⠄
rye ⠄⠄
> rewind

Nothing is lost yet.
you ⠄⠄
rye ⠄⠄
> wait 5

The rye eats the flour. The rye slips a dab under the lid of the salt tin above
the breadbin. The radiator ticks, cooling.
"Just tidying," says the rye.
00:50 in your jar, warm: flat.
Food: dust 1, crumbs 4, oats 6. Edges: rack 6 (warm), shelf 6.
The cat stirs. In 3 turns she'll be up, and prowl for 1.
The rye is on the next shelf: at PEAK, 9 high, eyeing the windowsill.
you ⠄⠄⠄⠄⠄⠄⠄⠄⠄⠄⠄⠄
rye ⠄⠄▃▄▄▅▅▆▆▇▇▇
> undo 3

You knock the night back 3 turns, to 00:20.
00:20 in your jar, hot: flat.
Food: dust 1, crumbs 4, oats 6. Edges: rack 6 (hot), shelf 6.
The rye is on the next shelf: rising, 4 high, eyeing the windowsill.
you ⠄⠄⠄⠄⠄⠄
rye ⠄⠄▃▄▄▅
> eat crumbs

You creep over the crumbs and they're gone.
00:30 in your jar, hot: at PEAK, 4 high.
Food: dust 1, oats 6. Edges: rack 6 (hot), shelf 6.
The rye is on the next shelf: rising, 6 high, eyeing the windowsill.
you ⠄⠄⠄⠄⠄⠄▄▅
rye ⠄⠄▃▄▄▅▅▆
> undo

You knock the night back 1 turn, to 00:20.
00:20 in your jar, hot: flat.
Food: dust 1, crumbs 4, oats 6. Edges: rack 6 (hot), shelf 6.
The rye is on the next shelf: rising, 4 high, eyeing the windowsill.
you ⠄⠄⠄⠄⠄⠄
rye ⠄⠄▃▄▄▅
> undo

You knock the night back 2 turns, to 00:00.
00:00 in your jar, hot: flat.
Food: dust 1, crumbs 4, oats 6. Edges: rack 6 (hot), shelf 6.
The rye is on the next shelf: flat, eyeing the windowsill.
you ⠄⠄
rye ⠄⠄
> wait 2

The rye eats the flour. The rye slips a dab under the lid of the salt tin above
the breadbin.
"Just tidying," says the rye.
00:20 in your jar, hot: flat.
Food: dust 1, crumbs 4, oats 6. Edges: rack 6 (hot), shelf 6.
The rye is on the next shelf: rising, 4 high, eyeing the windowsill.
you ⠄⠄⠄⠄⠄⠄
rye ⠄⠄▃▄▄▅
> undo 0

You can undo from 1 to 36 turns.
you ⠄⠄⠄⠄⠄⠄
rye ⠄⠄▃▄▄▅
> undo 37

You can undo from 1 to 36 turns.
you ⠄⠄⠄⠄⠄⠄
rye ⠄⠄▃▄▄▅
> undo 1.5

You can undo from 1 to 36 turns.
you ⠄⠄⠄⠄⠄⠄
rye ⠄⠄▃▄▄▅
> undo 36

You knock the night back 2 turns, to 00:00.
00:00 in your jar, hot: flat.
Food: dust 1, crumbs 4, oats 6. Edges: rack 6 (hot), shelf 6.
The rye is on the next shelf: flat, eyeing the windowsill.
you ⠄⠄
rye ⠄⠄
