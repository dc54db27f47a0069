$ tmp/main --seed 1

FIRST TO RISE, kitchen 1

Midnight. You are a sourdough starter, and your lid is loose. Across the dark
kitchen stands the mixing bowl, and whoever is first into it by dawn gets
baked. The rye on the next shelf is already out.

You have no legs. EAT to swell, WAIT for your peak, and SPILL over an edge
that's no higher than you are. Try EAT CRUMBS, or HELP.

00:00 in your jar, hot: flat.
Food: dust 1, crumbs 4, oats 6. Edges: rack 5 (hot), shelf 6.
The rye is on the next shelf: flat, eyeing the larder.
you ⠄⠄
rye ⠄⠄
> wait 2

The rye eats the jam. The rye eats the oats.
00:20 in your jar, hot: flat.
Food: dust 1, crumbs 4, oats 6. Edges: rack 5 (hot), shelf 6.
The rye is on the next shelf: rising, 4 high, eyeing the larder.
you ⠄⠄⠄⠄⠄⠄
rye ⠄⠄▃▄▄▅
> wait for turn 5

You can wait from 1 to 36 turns.
you ⠄⠄⠄⠄⠄⠄
rye ⠄⠄▃▄▄▅
> wait to 5

You can wait from 1 to 36 turns.
you ⠄⠄⠄⠄⠄⠄
rye ⠄⠄▃▄▄▅
> z turn 5

You can wait from 1 to 36 turns.
you ⠄⠄⠄⠄⠄⠄
rye ⠄⠄▃▄▄▅
> wait for the next 3 turns

You wait. Bubbles tick.
00:50 in your jar, hot: flat.
Food: dust 1, crumbs 4, oats 6. Edges: rack 5 (hot), shelf 6.
The cat stirs. In 3 turns she'll be up, and prowl for 1.
The rye is on the next shelf: rising, 10 high, eyeing the larder.
you ⠄⠄⠄⠄⠄⠄⠄⠄⠄⠄⠄⠄
rye ⠄⠄▃▄▄▅▅▆▆▇▇█
> wait a turn

You wait. Bubbles tick.
01:00 in your jar, hot: flat.
Food: dust 1, crumbs 4, oats 6. Edges: rack 5 (hot), shelf 6.
The cat stirs. In 2 turns she'll be up, and prowl for 1.
The rye is on the next shelf: rising, 12 high, eyeing the larder.
you ⠄⠄⠄⠄⠄⠄⠄⠄⠄⠄⠄⠄⠄⠄
rye ⠄⠄▃▄▄▅▅▆▆▇▇███
> wait for 1 turn

The radiator ticks, cooling.
01:10 in your jar, warm: flat.
Food: dust 1, crumbs 4, oats 6. Edges: rack 5 (warm), shelf 6.
The cat stirs. In 1 turn she'll be up, and prowl for 1.
The rye is on the next shelf: at PEAK, 14 high, eyeing the larder.
you ⠄⠄⠄⠄⠄⠄⠄⠄⠄⠄⠄⠄⠄⠄⠄⠄
rye ⠄⠄▃▄▄▅▅▆▆▇▇█████
> undo

You knock the night back 1 turn, to 01:00.
01:00 in your jar, hot: flat.
Food: dust 1, crumbs 4, oats 6. Edges: rack 5 (hot), shelf 6.
The cat stirs. In 2 turns she'll be up, and prowl for 1.
The rye is on the next shelf: rising, 12 high, eyeing the larder.
you ⠄⠄⠄⠄⠄⠄⠄⠄⠄⠄⠄⠄⠄⠄
rye ⠄⠄▃▄▄▅▅▆▆▇▇███
