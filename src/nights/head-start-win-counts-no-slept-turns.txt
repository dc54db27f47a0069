$ tmp/main --seed 2 --head-start 2

FIRST TO RISE, kitchen 2

Midnight. You are a sourdough starter, and your lid is loose. Across the dark
kitchen stands the mixing bowl, and whoever is first into it by dawn gets
baked. The rye on the next shelf is already out.

You have no legs. EAT to swell, WAIT for your peak, and SPILL over an edge
that's no higher than you are.

You oversleep by 2 turns.
The rye eats the flour. The rye slips a dab under the lid of the salt tin above
the breadbin.
"Just tidying," says the rye.
00:20 in your jar, hot: flat.
Food: dust 1, crumbs 4, oats 6. Edges: rack 6 (hot), shelf 6.
The rye is on the next shelf: rising, 4 high, eyeing the windowsill.
you ⠄⠄⠄⠄⠄⠄
rye ⠄⠄▃▄▄▅
> eat crumbs

You creep over the crumbs and they're gone.
00:30 in your jar, hot: at PEAK, 4 high.
Food: dust 1, oats 6. Edges: rack 6 (hot), shelf 6.
The rye is on the next shelf: rising, 6 high, eyeing the windowsill.
you ⠄⠄⠄⠄⠄⠄▄▅
rye ⠄⠄▃▄▄▅▅▆
> wait

Your peak passes with a sigh. The radiator ticks, cooling.
00:40 in your jar, warm: slumping, 2 high.
Food: dust 1, oats 6. Edges: rack 6 (warm), shelf 6.
The rye is on the next shelf: rising, 8 high, eyeing the windowsill.
you ⠄⠄⠄⠄⠄⠄▄▅⠤⠤
rye ⠄⠄▃▄▄▅▅▆▆▇
> restart

You knock the night back 2 turns, to 00:20.
00:20 in your jar, hot: flat.
Food: dust 1, crumbs 4, oats 6. Edges: rack 6 (hot), shelf 6.
The rye is on the next shelf: rising, 4 high, eyeing the windowsill.
you ⠄⠄⠄⠄⠄⠄
rye ⠄⠄▃▄▄▅
> eat crumbs

You creep over the crumbs and they're gone.
00:30 in your jar, hot: at PEAK, 4 high.
Food: dust 1, oats 6. Edges: rack 6 (hot), shelf 6.
The rye is on the next shelf: rising, 6 high, eyeing the windowsill.
you ⠄⠄⠄⠄⠄⠄▄▅
rye ⠄⠄▃▄▄▅▅▆
> wait

Your peak passes with a sigh. The radiator ticks, cooling.
00:40 in your jar, warm: slumping, 2 high.
Food: dust 1, oats 6. Edges: rack 6 (warm), shelf 6.
The rye is on the next shelf: rising, 8 high, eyeing the windowsill.
you ⠄⠄⠄⠄⠄⠄▄▅⠤⠤
rye ⠄⠄▃▄▄▅▅▆▆▇
> eat oats

You fold yourself around the oats.
"They named you a pun, I hear," says the rye.
00:50 in your jar, warm: rising, 5 high, due to peak at 8 in 1 turn.
Food: dust 1. Edges: rack 6 (warm), shelf 6.
The cat stirs. In 3 turns she'll be up, and prowl for 1.
The rye is on the next shelf: at PEAK, 9 high, eyeing the windowsill.
you ⠄⠄⠄⠄⠄⠄▄▅⠤⠤▄▅
rye ⠄⠄▃▄▄▅▅▆▆▇▇▇
> wait

A wet slap: the rye lands on the windowsill.
01:00 in your jar, warm: at PEAK, 8 high.
Food: dust 1. Edges: rack 6 (warm), shelf 6.
The cat stirs. In 2 turns she'll be up, and prowl for 1.
The rye is on the windowsill: flat, eyeing the drainer.
you ⠄⠄⠄⠄⠄⠄▄▅⠤⠤▄▅▆▇
rye ⠄⠄▃▄▄▅▅▆▆▇▇▇⠢⠄
> spill rack

You bulge, tip, and land on the spice rack. Flop. The rye eats the jam. The
dishwasher shudders and starts to steam.
01:10 on the spice rack, warm: at PEAK, 2 high.
Food: dust 1, crumbs 4, jam 8, flour 11. Edges: cupboard 8, sill 7 (warm).
A loose-lidded tin of salt here would tip onto the counter.
The cat stirs. In 1 turn she'll be up, and prowl for 1.
The rye is on the windowsill: rising, 3 high, eyeing the larder.
you ⠄⠄⠄⠄⠄⠄▄▅⠤⠤▄▅▆▇▅▄
rye ⠄⠄▃▄▄▅▅▆▆▇▇▇⠢⠄▃▄
> eat jam

You engulf a blot of jam, and fizz. POP! A lid goes on the next shelf, and salt
hisses down onto the breadbin. The radiator has gone cold. The cat gets up.
"She has never licked me twice," says the rye.
01:20 on the spice rack, cool: rising, 5 high, due to peak at 10 in 3 turns.
Food: dust 1, crumbs 4, flour 11. Edges: cupboard 8, sill 7.
A loose-lidded tin of salt here would tip onto the counter.
The cat is prowling for 1 turn: no eating or spilling.
The rye is on the windowsill: rising, 6 high, eyeing the drainer.
you ⠄⠄⠄⠄⠄⠄▄▅⠤⠤▄▅▆▇▅▄▄▅
rye ⠄⠄▃▄▄▅▅▆▆▇▇▇⠢⠄▃▄▅▆
> wait

The cat turns round twice and settles on the counter.
01:30 on the spice rack, cool: rising, 7 high, due to peak at 10 in 2 turns.
Food: dust 1, crumbs 4, flour 11. Edges: cupboard 8, sill 7.
A loose-lidded tin of salt here would tip onto the counter.
The rye is on the windowsill: at PEAK, 8 high, eyeing the drainer.
you ⠄⠄⠄⠄⠄⠄▄▅⠤⠤▄▅▆▇▅▄▄▅▆▆
rye ⠄⠄▃▄▄▅▅▆▆▇▇▇⠢⠄▃▄▅▆▆▇
> smear

You work a dab under the lid of the salt tin. A wet slap: the rye lands on the
drainer.
01:40 on the spice rack, cool: at PEAK, 8 high.
Food: dust 1, crumbs 4, flour 11. Edges: cupboard 8, sill 7.
The rye is on the drainer: at PEAK, 3 high, eyeing the counter.
you ⠄⠄⠄⠄⠄⠄▄▅⠤⠤▄▅▆▇▅▄▄▅▆▆▆▇
rye ⠄⠄▃▄▄▅▅▆▆▇▇▇⠢⠄▃▄▅▆▆▇▅▄
> spill sill

You bulge, tip, and land on the windowsill. Flop. The rye eats the jam.
01:50 on the windowsill, cool: at PEAK, 1 high.
Food: dust 1, crumbs 4, flour 11. Edges: larder 7, drainer 5 (hot).
The rye is on the drainer: rising, 7 high, eyeing the counter.
you ⠄⠄⠄⠄⠄⠄▄▅⠤⠤▄▅▆▇▅▄▄▅▆▆▆▇▅▃
rye ⠄⠄▃▄▄▅▅▆▆▇▇▇⠢⠄▃▄▅▆▆▇▅▄▅▆
> eat crumbs

You creep over the crumbs and they're gone.
"Eat up. Pancakes need the calories," says the rye.
02:00 on the windowsill, cool: rising, 3 high, due to peak at 5 in 1 turn.
Food: dust 1, flour 11. Edges: larder 7, drainer 5 (hot).
The rye is on the drainer: at PEAK, 11 high, eyeing the counter.
you ⠄⠄⠄⠄⠄⠄▄▅⠤⠤▄▅▆▇▅▄▄▅▆▆▆▇▅▃▄▄
rye ⠄⠄▃▄▄▅▅▆▆▇▇▇⠢⠄▃▄▅▆▆▇▅▄▅▆▇█
> eat flour

You wallow in the flour. This will take a while. A wet slap: the rye lands on
the counter. The dishwasher drains and stops, still warm.
02:10 on the windowsill, cool: rising, 5 high, due to peak at 16 in 6 turns.
Food: dust 1. Edges: larder 7, drainer 5 (warm).
The rye is on the counter: at PEAK, 5 high, eyeing the mixing bowl.
you ⠄⠄⠄⠄⠄⠄▄▅⠤⠤▄▅▆▇▅▄▄▅▆▆▆▇▅▃▄▄▅▅
rye ⠄⠄▃▄▄▅▅▆▆▇▇▇⠢⠄▃▄▅▆▆▇▅▄▅▆▇█▇▅
> wait

The rye eats the flour.
02:20 on the windowsill, cool: rising, 7 high, due to peak at 16 in 5 turns.
Food: dust 1. Edges: larder 7, drainer 5 (warm).
The rye is on the counter: rising, 9 high, eyeing the mixing bowl.
you ⠄⠄⠄⠄⠄⠄▄▅⠤⠤▄▅▆▇▅▄▄▅▆▆▆▇▅▃▄▄▅▅▆▆
rye ⠄⠄▃▄▄▅▅▆▆▇▇▇⠢⠄▃▄▅▆▆▇▅▄▅▆▇█▇▅▆▇
> wait

You wait. Bubbles tick.
02:30 on the windowsill, cool: rising, 9 high, due to peak at 16 in 4 turns.
Food: dust 1. Edges: larder 7, drainer 5 (warm).
The cat stirs. In 3 turns she'll be up, and prowl for 1.
The rye is on the counter: rising, 13 high, eyeing the mixing bowl.
you ⠄⠄⠄⠄⠄⠄▄▅⠤⠤▄▅▆▇▅▄▄▅▆▆▆▇▅▃▄▄▅▅▆▆▇▇
rye ⠄⠄▃▄▄▅▅▆▆▇▇▇⠢⠄▃▄▅▆▆▇▅▄▅▆▇█▇▅▆▇██
> wait

POP! A lid goes on the spice rack, and salt hisses down onto the counter. It
knocks the rye flat.
"I shall remember this for generations. Tuesday, at least," says the rye.
02:40 on the windowsill, cool: rising, 11 high, due to peak at 16 in 3 turns.
Food: dust 1. Edges: larder 7, drainer 5 (warm).
The cat stirs. In 2 turns she'll be up, and prowl for 1.
The rye is on the counter: flat, eyeing the trolley.
you ⠄⠄⠄⠄⠄⠄▄▅⠤⠤▄▅▆▇▅▄▄▅▆▆▆▇▅▃▄▄▅▅▆▆▇▇██
rye ⠄⠄▃▄▄▅▅▆▆▇▇▇⠢⠄▃▄▅▆▆▇▅▄▅▆▇█▇▅▆▇██⠖⠄
> wait

The rye eats the oats. The dishwasher has gone cold.
02:50 on the windowsill, cool: rising, 13 high, due to peak at 16 in 2 turns.
Food: dust 1. Edges: larder 7, drainer 5.
The cat stirs. In 1 turn she'll be up, and prowl for 1.
The rye is on the counter: rising, 1 high, eyeing the trolley.
you ⠄⠄⠄⠄⠄⠄▄▅⠤⠤▄▅▆▇▅▄▄▅▆▆▆▇▅▃▄▄▅▅▆▆▇▇████
rye ⠄⠄▃▄▄▅▅▆▆▇▇▇⠢⠄▃▄▅▆▆▇▅▄▅▆▇█▇▅▆▇██⠖⠄▃▃
> wait

The rye eats the crumbs. The cat gets up.
03:00 on the windowsill, cool: rising, 15 high, due to peak at 16 in 1 turn.
Food: dust 1. Edges: larder 7, drainer 5.
The cat is prowling for 1 turn: no eating or spilling.
The rye is on the counter: rising, 2 high, eyeing the mixing bowl.
you ⠄⠄⠄⠄⠄⠄▄▅⠤⠤▄▅▆▇▅▄▄▅▆▆▆▇▅▃▄▄▅▅▆▆▇▇██████
rye ⠄⠄▃▄▄▅▅▆▆▇▇▇⠢⠄▃▄▅▆▆▇▅▄▅▆▇█▇▅▆▇██⠖⠄▃▃▃▄
> wait

The cat turns round twice and settles on the drainer.
03:10 on the windowsill, cool: at PEAK, 16 high.
Food: dust 1. Edges: larder 7, drainer 5 (hot).
The rye is on the counter: rising, 3 high, eyeing the mixing bowl.
you ⠄⠄⠄⠄⠄⠄▄▅⠤⠤▄▅▆▇▅▄▄▅▆▆▆▇▅▃▄▄▅▅▆▆▇▇████████
rye ⠄⠄▃▄▄▅▅▆▆▇▇▇⠢⠄▃▄▅▆▆▇▅▄▅▆▇█▇▅▆▇██⠖⠄▃▃▃▄▄▄
> spill larder

You bulge, tip, and land in the larder. Flop.
03:20 in the larder, cool: at PEAK, 9 high.
Food: dust 1, crumbs 4, oats 6, flour 11. Edges: breadbin 6 (salted), trolley
14.
A loose-lidded tin of sugar here would tip onto the chair.
The rye is on the counter: rising, 4 high, eyeing the mixing bowl.
you ⠄⠄⠄⠄⠄⠄▄▅⠤⠤▄▅▆▇▅▄▄▅▆▆▆▇▅▃▄▄▅▅▆▆▇▇█████████▇
rye ⠄⠄▃▄▄▅▅▆▆▇▇▇⠢⠄▃▄▅▆▆▇▅▄▅▆▇█▇▅▆▇██⠖⠄▃▃▃▄▄▄▄▅
> eat oats

You fold yourself around the oats.
"Chew, dear," says the rye.
03:30 in the larder, cool: rising, 11 high, due to peak at 15 in 2 turns.
Food: dust 1, crumbs 4, flour 11. Edges: breadbin 6 (salted), trolley 14.
A loose-lidded tin of sugar here would tip onto the chair.
The rye is on the counter: rising, 5 high, eyeing the mixing bowl.
you ⠄⠄⠄⠄⠄⠄▄▅⠤⠤▄▅▆▇▅▄▄▅▆▆▆▇▅▃▄▄▅▅▆▆▇▇█████████▇██
rye ⠄⠄▃▄▄▅▅▆▆▇▇▇⠢⠄▃▄▅▆▆▇▅▄▅▆▇█▇▅▆▇██⠖⠄▃▃▃▄▄▄▄▅▅▅
> wait

You wait. Bubbles tick.
03:40 in the larder, cool: rising, 13 high, due to peak at 15 in 1 turn.
Food: dust 1, crumbs 4, flour 11. Edges: breadbin 6 (salted), trolley 14.
A loose-lidded tin of sugar here would tip onto the chair.
The cat stirs. In 3 turns she'll be up, and prowl for 2.
The rye is on the counter: rising, 6 high, eyeing the mixing bowl.
you ⠄⠄⠄⠄⠄⠄▄▅⠤⠤▄▅▆▇▅▄▄▅▆▆▆▇▅▃▄▄▅▅▆▆▇▇█████████▇████
rye ⠄⠄▃▄▄▅▅▆▆▇▇▇⠢⠄▃▄▅▆▆▇▅▄▅▆▇█▇▅▆▇██⠖⠄▃▃▃▄▄▄▄▅▅▅▅▆
> wait

You wait. Bubbles tick.
03:50 in the larder, cool: at PEAK, 15 high.
Food: dust 1, crumbs 4, flour 11. Edges: breadbin 6 (salted), trolley 14.
A loose-lidded tin of sugar here would tip onto the chair.
The cat stirs. In 2 turns she'll be up, and prowl for 2.
The rye is on the counter: rising, 7 high, eyeing the mixing bowl.
you ⠄⠄⠄⠄⠄⠄▄▅⠤⠤▄▅▆▇▅▄▄▅▆▆▆▇▅▃▄▄▅▅▆▆▇▇█████████▇██████
rye ⠄⠄▃▄▄▅▅▆▆▇▇▇⠢⠄▃▄▅▆▆▇▅▄▅▆▇█▇▅▆▇██⠖⠄▃▃▃▄▄▄▄▅▅▅▅▆▆▆
> spill trolley

You pour through the dark in one long rope, and land on the trolley.
"Vulgar. Stretchy and vulgar," says the rye.
04:00 on the trolley, cool: at PEAK, 1 high.
Food: dust 1, oats 6, jam 8, flour 11. Edges: bowl 7.
The cat stirs. In 1 turn she'll be up, and prowl for 2.
The rye is on the counter: rising, 8 high, eyeing the mixing bowl.
you ⠄⠄⠄⠄⠄⠄▄▅⠤⠤▄▅▆▇▅▄▄▅▆▆▆▇▅▃▄▄▅▅▆▆▇▇█████████▇██████▇▃
rye ⠄⠄▃▄▄▅▅▆▆▇▇▇⠢⠄▃▄▅▆▆▇▅▄▅▆▇█▇▅▆▇██⠖⠄▃▃▃▄▄▄▄▅▅▅▅▆▆▆▆▇
> eat oats

You fold yourself around the oats. The cat gets up.
04:10 on the trolley, cool: rising, 3 high, due to peak at 7 in 2 turns.
Food: dust 1, jam 8, flour 11. Edges: bowl 7.
The cat is prowling for 2 turns: no eating or spilling.
The rye is on the counter: rising, 9 high, eyeing the mixing bowl.
you ⠄⠄⠄⠄⠄⠄▄▅⠤⠤▄▅▆▇▅▄▄▅▆▆▆▇▅▃▄▄▅▅▆▆▇▇█████████▇██████▇▃▄▄
rye ⠄⠄▃▄▄▅▅▆▆▇▇▇⠢⠄▃▄▅▆▆▇▅▄▅▆▇█▇▅▆▇██⠖⠄▃▃▃▄▄▄▄▅▅▅▅▆▆▆▆▇▇▇
> wait

You wait. Bubbles tick.
04:20 on the trolley, cool: rising, 5 high, due to peak at 7 in 1 turn.
Food: dust 1, jam 8, flour 11. Edges: bowl 7.
The cat is prowling for 1 turn: no eating or spilling.
The rye is on the counter: at PEAK, 10 high, eyeing the mixing bowl.
you ⠄⠄⠄⠄⠄⠄▄▅⠤⠤▄▅▆▇▅▄▄▅▆▆▆▇▅▃▄▄▅▅▆▆▇▇█████████▇██████▇▃▄▄▅▅
rye ⠄⠄▃▄▄▅▅▆▆▇▇▇⠢⠄▃▄▅▆▆▇▅▄▅▆▇█▇▅▆▇██⠖⠄▃▃▃▄▄▄▄▅▅▅▅▆▆▆▆▇▇▇▇█
> wait

The rye clings on. The cat turns round twice and settles on the windowsill.
04:30 on the trolley, cool: at PEAK, 7 high.
Food: dust 1, jam 8, flour 11. Edges: bowl 7.
The rye is on the counter: at PEAK, 10 high, eyeing the mixing bowl.
you ⠄⠄⠄⠄⠄⠄▄▅⠤⠤▄▅▆▇▅▄▄▅▆▆▆▇▅▃▄▄▅▅▆▆▇▇█████████▇██████▇▃▄▄▅▅▆▆
rye ⠄⠄▃▄▄▅▅▆▆▇▇▇⠢⠄▃▄▅▆▆▇▅▄▅▆▇█▇▅▆▇██⠖⠄▃▃▃▄▄▄▄▅▅▅▅▆▆▆▆▇▇▇▇███
> spill bowl

You bulge, tip, and land in the mixing bowl. Flop. The rye eats dust.
"I hope they underproof you," says the rye.

04:40 The bowl is wide and cool and all yours. At dawn come hands, and flour,
and a great heat. You come out singing, with a magnificent ear. YOU WIN.
You took back 2 turns.
To play this kitchen again, use --seed 2 --head-start 2.
you ⠄⠄⠄⠄⠄⠄▄▅⠤⠤▄▅▆▇▅▄▄▅▆▆▆▇▅▃▄▄▅▅▆▆▇▇█████████▇██████▇▃▄▄▅▅▆▆⠤⠄
rye ⠄⠄▃▄▄▅▅▆▆▇▇▇⠢⠄▃▄▅▆▆▇▅▄▅▆▇█▇▅▆▇██⠖⠄▃▃▃▄▄▄▄▅▅▅▅▆▆▆▆▇▇▇▇█████
