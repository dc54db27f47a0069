$ tmp/main --seed 42

FIRST TO RISE, kitchen 42

Midnight. You are a sourdough starter, and your lid is loose. Across the dark
kitchen stands the mixing bowl, and whoever is first into it by dawn gets
baked. The rye on the next shelf is already out.

You have no legs. EAT to swell, WAIT for your peak, and SPILL over an edge
that's no higher than you are. Try EAT CRUMBS, or HELP.

00:00 in your jar, hot: flat.
Food: dust 1, crumbs 4, oats 6. Edges: rack 5 (hot), shelf 5.
The rye is on the next shelf: flat, eyeing the cupboard.
you ⠄⠄
rye ⠄⠄
> eat oats

You fold yourself around the oats. The rye eats the jam.
"Chew, dear," says the rye.
00:10 in your jar, hot: rising, 4 high, due to peak at 6 in 1 turn.
Food: dust 1, crumbs 4. Edges: rack 5 (hot), shelf 5.
The rye is on the next shelf: rising, 2 high, eyeing the cupboard.
you ⠄⠄▄▅
rye ⠄⠄▃▄
> wait

You wait. Bubbles tick.
00:20 in your jar, hot: at PEAK, 6 high.
Food: dust 1, crumbs 4. Edges: rack 5 (hot), shelf 5.
The cat stirs. In 3 turns she'll be up, and prowl for 2.
The rye is on the next shelf: rising, 4 high, eyeing the cupboard.
you ⠄⠄▄▅▅▆
rye ⠄⠄▃▄▄▅
> eat crumbs

You creep over the crumbs and they're gone.
00:30 in your jar, hot: at PEAK, 10 high.
Food: dust 1. Edges: rack 5 (hot), shelf 5.
The cat stirs. In 2 turns she'll be up, and prowl for 2.
The rye is on the next shelf: rising, 6 high, eyeing the cupboard.
you ⠄⠄▄▅▅▆▇█
rye ⠄⠄▃▄▄▅▅▆
> spill rack

You bulge, tip, and land on the spice rack. Flop. The radiator ticks, cooling.
00:40 on the spice rack, warm: at PEAK, 5 high.
Food: dust 1, jam 8, flour 11. Edges: cupboard 8.
A loose-lidded tin of salt here would tip onto the drainer.
The cat stirs. In 1 turn she'll be up, and prowl for 2.
The rye is on the next shelf: at PEAK, 8 high, eyeing the cupboard.
you ⠄⠄▄▅▅▆▇█▆▅
rye ⠄⠄▃▄▄▅▅▆▆▇
> eat dust

You lick up some flour dust. A wet slap: the rye lands in the cupboard. The cat
gets up.
"Off the floor, practically," says the rye.
00:50 on the spice rack, warm: at PEAK, 6 high.
Food: dust 1, jam 8, flour 11. Edges: cupboard 8.
A loose-lidded tin of salt here would tip onto the drainer.
The cat is prowling for 2 turns: no eating or spilling.
The rye is in the cupboard: flat, eyeing the drainer.
you ⠄⠄▄▅▅▆▇█▆▅▅▆
rye ⠄⠄▃▄▄▅▅▆▆▇⠢⠄
> cling

You cling to the edge, quivering.
01:00 on the spice rack, warm: at PEAK, 6 high.
Food: dust 1, jam 8, flour 11. Edges: cupboard 8.
A loose-lidded tin of salt here would tip onto the drainer.
The cat is prowling for 1 turn: no eating or spilling.
The rye is in the cupboard: flat, eyeing the drainer.
you ⠄⠄▄▅▅▆▇█▆▅▅▆▆▆
rye ⠄⠄▃▄▄▅▅▆▆▇⠢⠄⠄⠄
> cling

You cling to the edge, quivering. The dishwasher shudders and starts to steam.
The cat turns round twice and settles on the trolley.
01:10 on the spice rack, warm: at PEAK, 6 high.
Food: dust 1, jam 8, flour 11. Edges: cupboard 8.
A loose-lidded tin of salt here would tip onto the drainer.
The rye is in the cupboard: flat, eyeing the drainer.
you ⠄⠄▄▅▅▆▇█▆▅▅▆▆▆▆▆
rye ⠄⠄▃▄▄▅▅▆▆▇⠢⠄⠄⠄⠄⠄
> eat jam

You engulf a blot of jam, and fizz. The rye eats the jam. The radiator has gone
cold.
"Eat up. Pancakes need the calories," says the rye.
01:20 on the spice rack, cool: rising, 9 high, due to peak at 14 in 3 turns.
Food: dust 1, flour 11. Edges: cupboard 8.
A loose-lidded tin of salt here would tip onto the drainer.
The rye is in the cupboard: rising, 2 high, eyeing the drainer.
you ⠄⠄▄▅▅▆▇█▆▅▅▆▆▆▆▆▆▇
rye ⠄⠄▃▄▄▅▅▆▆▇⠢⠄⠄⠄⠄⠄▃▄
> eat flour

No room for the flour: you can't peak higher than 20.
you ⠄⠄▄▅▅▆▇█▆▅▅▆▆▆▆▆▆▇
rye ⠄⠄▃▄▄▅▅▆▆▇⠢⠄⠄⠄⠄⠄▃▄
> smear

You work a dab under the lid of the salt tin.
01:30 on the spice rack, cool: rising, 11 high, due to peak at 12 in 1 turn.
Food: dust 1, flour 11. Edges: cupboard 8.
The cat stirs. In 3 turns she'll be up, and prowl for 2.
The rye is in the cupboard: rising, 4 high, eyeing the drainer.
you ⠄⠄▄▅▅▆▇█▆▅▅▆▆▆▆▆▆▇██
rye ⠄⠄▃▄▄▅▅▆▆▇⠢⠄⠄⠄⠄⠄▃▄▄▅
> wait

You wait. Bubbles tick.
01:40 on the spice rack, cool: at PEAK, 12 high.
Food: dust 1, flour 11. Edges: cupboard 8.
The cat stirs. In 2 turns she'll be up, and prowl for 2.
The rye is in the cupboard: rising, 6 high, eyeing the drainer.
you ⠄⠄▄▅▅▆▇█▆▅▅▆▆▆▆▆▆▇████
rye ⠄⠄▃▄▄▅▅▆▆▇⠢⠄⠄⠄⠄⠄▃▄▄▅▅▆
> spill cupboard

You bulge, tip, and land in the cupboard. Flop.
01:50 in the cupboard, cool: at PEAK, 4 high.
Food: dust 1, oats 6, flour 11. Edges: larder 7, drainer 7 (hot), counter 13
(hot).
A loose-lidded tin of salt here would tip onto the chair.
The cat stirs. In 1 turn she'll be up, and prowl for 2.
The rye is in the cupboard: at PEAK, 8 high, eyeing the drainer.
you ⠄⠄▄▅▅▆▇█▆▅▅▆▆▆▆▆▆▇████▇▅
rye ⠄⠄▃▄▄▅▅▆▆▇⠢⠄⠄⠄⠄⠄▃▄▄▅▅▆▆▇
> wait 23

Your peak passes with a sigh. A wet slap: the rye lands on the drainer. The cat
gets up. The rye clings on. The dishwasher drains and stops, still warm. The
rye clings on. The cat turns round twice and settles on the windowsill. The rye
eats the flour. POP! A lid goes on the spice rack, and salt hisses down onto
the drainer. It knocks the rye flat. The dishwasher has gone cold. The cat gets
up. The rye sags. The cat turns round twice and settles in the breadbin. The
rye eats the crumbs. A wet slap: the rye lands on the counter. The rye eats the
flour. The cat gets up. The cat turns round twice and settles on the trolley.
"I shall remember this for generations. Tuesday, at least," says the rye.
05:40 in the cupboard, cool: flat.
Food: dust 1, oats 6, flour 11. Edges: larder 7, drainer 7 (salted), counter
13.
A loose-lidded tin of salt here would tip onto the chair.
The rye is on the counter: rising, 8 high, eyeing the chair.
you ⠄⠄▄▅▅▆▇█▆▅▅▆▆▆▆▆▆▇████▇▅⠤⠤⠄⠄⠄⠄⠄⠄⠄⠄⠄⠄⠄⠄⠄⠄⠄⠄⠄⠄⠄⠄⠄⠄⠄⠄⠄⠄⠄⠄⠄⠄⠄⠄⠄⠄⠄⠄⠄⠄⠄⠄⠄⠄⠄⠄
rye ⠄⠄▃▄▄▅▅▆▆▇⠢⠄⠄⠄⠄⠄▃▄▄▅▅▆▆▇▅▃▃▃▃▃▃▃▃▃▃▄▄▄▄▅▅▅▅▆▆▆▆▇⠖⠖⠢⠢▅▅▅▆▆▆▆▇⠢⠄▃▄▄▅▅▆▆▇
> eat oats

You fold yourself around the oats.
05:50 in the cupboard, cool: rising, 2 high, too late to peak.
Food: dust 1, flour 11. Edges: larder 7, drainer 7 (salted), counter 13.
A loose-lidded tin of salt here would tip onto the chair.
The rye is on the counter: rising, 10 high, eyeing the chair.
you ⠄⠄▄▅▅▆▇█▆▅▅▆▆▆▆▆▆▇████▇▅⠤⠤⠄⠄⠄⠄⠄⠄⠄⠄⠄⠄⠄⠄⠄⠄⠄⠄⠄⠄⠄⠄⠄⠄⠄⠄⠄⠄⠄⠄⠄⠄⠄⠄⠄⠄⠄⠄⠄⠄⠄⠄⠄⠄⠄⠄▃▄
rye ⠄⠄▃▄▄▅▅▆▆▇⠢⠄⠄⠄⠄⠄▃▄▄▅▅▆▆▇▅▃▃▃▃▃▃▃▃▃▃▄▄▄▄▅▅▅▅▆▆▆▆▇⠖⠖⠢⠢▅▅▅▆▆▆▆▇⠢⠄▃▄▄▅▅▆▆▇▇█
> wait 9

You wait. Bubbles tick.

06:00 The light clicks on. The baker looks at the empty bowl, then at the state
of the kitchen, and goes out for a baguette. NOBODY IS BAKED.
Your last chance was at 03:20, and your move was: wait.
REWIND to it, or UNDO, RESTART or QUIT.
To play this kitchen again, use --seed 42.
you ⠄⠄▄▅▅▆▇█▆▅▅▆▆▆▆▆▆▇████▇▅⠤⠤⠄⠄⠄⠄⠄⠄⠄⠄⠄⠄⠄⠄⠄⠄⠄⠄⠄⠄⠄⠄⠄⠄⠄⠄⠄⠄⠄⠄⠄⠄⠄⠄⠄⠄⠄⠄⠄⠄⠄⠄⠄⠄⠄⠄▃▄▄▅
rye ⠄⠄▃▄▄▅▅▆▆▇⠢⠄⠄⠄⠄⠄▃▄▄▅▅▆▆▇▅▃▃▃▃▃▃▃▃▃▃▄▄▄▄▅▅▅▅▆▆▆▆▇⠖⠖⠢⠢▅▅▅▆▆▆▆▇⠢⠄▃▄▄▅▅▆▆▇▇███
> look

The race is over. REWIND, UNDO, RESTART or QUIT.
you ⠄⠄▄▅▅▆▇█▆▅▅▆▆▆▆▆▆▇████▇▅⠤⠤⠄⠄⠄⠄⠄⠄⠄⠄⠄⠄⠄⠄⠄⠄⠄⠄⠄⠄⠄⠄⠄⠄⠄⠄⠄⠄⠄⠄⠄⠄⠄⠄⠄⠄⠄⠄⠄⠄⠄⠄⠄⠄⠄⠄▃▄▄▅
rye ⠄⠄▃▄▄▅▅▆▆▇⠢⠄⠄⠄⠄⠄▃▄▄▅▅▆▆▇▅▃▃▃▃▃▃▃▃▃▃▄▄▄▄▅▅▅▅▆▆▆▆▇⠖⠖⠢⠢▅▅▅▆▆▆▆▇⠢⠄▃▄▄▅▅▆▆▇▇███
> rewind

You knock the night back 16 turns, to 03:20.
03:20 in the cupboard, cool: flat.
Food: dust 1, oats 6, flour 11. Edges: larder 7, drainer 7 (salted), counter
13.
A loose-lidded tin of salt here would tip onto the chair.
The cat stirs. In 3 turns she'll be up, and prowl for 2.
The rye is on the drainer: rising, 5 high, eyeing the counter.
you ⠄⠄▄▅▅▆▇█▆▅▅▆▆▆▆▆▆▇████▇▅⠤⠤⠄⠄⠄⠄⠄⠄⠄⠄⠄⠄⠄⠄⠄⠄⠄⠄
rye ⠄⠄▃▄▄▅▅▆▆▇⠢⠄⠄⠄⠄⠄▃▄▄▅▅▆▆▇▅▃▃▃▃▃▃▃▃▃▃▄▄▄▄▅▅▅
> quit

You settle where you are, and form a crust. To play this kitchen again, use
--seed 42.
you ⠄⠄▄▅▅▆▇█▆▅▅▆▆▆▆▆▆▇████▇▅⠤⠤⠄⠄⠄⠄⠄⠄⠄⠄⠄⠄⠄⠄⠄⠄⠄⠄
rye ⠄⠄▃▄▄▅▅▆▆▇⠢⠄⠄⠄⠄⠄▃▄▄▅▅▆▆▇▅▃▃▃▃▃▃▃▃▃▃▄▄▄▄▅▅▅
