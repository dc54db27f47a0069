$ tmp/main --seed 1 --head-start 3

FIRST TO RISE, kitchen 1

Midnight. You are a sourdough starter, and your lid is loose. Across the dark
kitchen stands the mixing bowl, and whoever is first into it by dawn gets
baked. The rye on the next shelf is already out.

You have no legs. EAT to swell, WAIT for your peak, and SPILL over an edge
that's no higher than you are.

You oversleep by 3 turns.
The rye eats the jam. The rye eats the oats.
00:30 in your jar, hot: flat.
Food: dust 1, crumbs 4, oats 6. Edges: rack 5 (hot), shelf 6.
The rye is on the next shelf: rising, 6 high, eyeing the larder.
you ⠄⠄⠄⠄⠄⠄⠄⠄
rye ⠄⠄▃▄▄▅▅▆
> look

00:30 in your jar, hot: flat.
Food: dust 1, crumbs 4, oats 6. Edges: rack 5 (hot), shelf 6.
The rye is on the next shelf: rising, 6 high, eyeing the larder.
you ⠄⠄⠄⠄⠄⠄⠄⠄
rye ⠄⠄▃▄▄▅▅▆
> sniff

You're flat.
The rye is rising, 6 high, due to peak at 14 in 4 turns.
Nobody has left a dab anywhere.
you ⠄⠄⠄⠄⠄⠄⠄⠄
rye ⠄⠄▃▄▄▅▅▆
> eat oats

You fold yourself around the oats.
"They named you a pun, I hear," says the rye.
00:40 in your jar, hot: rising, 4 high, due to peak at 6 in 1 turn.
Food: dust 1, crumbs 4. Edges: rack 5 (hot), shelf 6.
The rye is on the next shelf: rising, 8 high, eyeing the larder.
you ⠄⠄⠄⠄⠄⠄⠄⠄▄▅
rye ⠄⠄▃▄▄▅▅▆▆▇
> quit

You settle where you are, and form a crust. To play this kitchen again, use
--seed 1 --head-start 3.
you ⠄⠄⠄⠄⠄⠄⠄⠄▄▅
rye ⠄⠄▃▄▄▅▅▆▆▇
