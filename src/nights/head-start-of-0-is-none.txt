$ tmp/main --seed 5 --head-start 0

FIRST TO RISE, kitchen 5

Midnight. You are a sourdough starter, and your lid is loose. Across the dark
kitchen stands the mixing bowl, and whoever is first into it by dawn gets
baked. The rye on the next shelf is already out.

You have no legs. EAT to swell, WAIT for your peak, and SPILL over an edge
that's no higher than you are. Try EAT CRUMBS, or HELP.

00:00 in your jar, hot: flat.
Food: dust 1, crumbs 4, oats 6. Edges: rack 5 (hot), shelf 5.
The rye is on the next shelf: flat, eyeing the windowsill.
you ⠄⠄
rye ⠄⠄
> eat crumbs

You creep over the crumbs and they're gone. The rye eats the oats.
"I can always tell who was started from a video," says the rye.
00:10 in your jar, hot: at PEAK, 4 high.
Food: dust 1, oats 6. Edges: rack 5 (hot), shelf 5.
The rye is on the next shelf: rising, 2 high, eyeing the windowsill.
you ⠄⠄▄▅
rye ⠄⠄▃▄
> undo

You knock the night back 1 turn, to 00:00.
00:00 in your jar, hot: flat.
Food: dust 1, crumbs 4, oats 6. Edges: rack 5 (hot), shelf 5.
The rye is on the next shelf: flat, eyeing the windowsill.
you ⠄⠄
rye ⠄⠄
> quit

You settle where you are, and form a crust. To play this kitchen again, use
--seed 5.
you ⠄⠄
rye ⠄⠄
