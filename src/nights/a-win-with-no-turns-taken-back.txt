$ tmp/main --seed 26

FIRST TO RISE, kitchen 26

Midnight. You are a sourdough starter, and your lid is loose. Across the dark
kitchen stands the mixing bowl, and whoever is first into it by dawn gets
baked. The rye on the next shelf is already out.

You have no legs. EAT to swell, WAIT for your peak, and SPILL over an edge
that's no higher than you are. Try EAT CRUMBS, or HELP.

00:00 in your jar, hot: flat.
Food: dust 1, crumbs 4, oats 6. Edges: rack 5 (hot), shelf 4.
The rye is on the next shelf: flat, eyeing the larder.
you ⠄⠄
rye ⠄⠄
> eat oats

You fold yourself around the oats. The rye eats the flour.
"Chew, dear," says the rye.
00:10 in your jar, hot: rising, 4 high, due to peak at 6 in 1 turn.
Food: dust 1, crumbs 4. Edges: rack 5 (hot), shelf 4.
The rye is on the next shelf: rising, 2 high, eyeing the larder.
you ⠄⠄▄▅
rye ⠄⠄▃▄
> wait

The rye eats the crumbs.
00:20 in your jar, hot: at PEAK, 6 high.
Food: dust 1, crumbs 4. Edges: rack 5 (hot), shelf 4.
The rye is on the next shelf: rising, 4 high, eyeing the larder.
you ⠄⠄▄▅▅▆
rye ⠄⠄▃▄▄▅
> spill rack

You bulge, tip, and land on the spice rack. Flop.
00:30 on the spice rack, hot: at PEAK, 1 high.
Food: dust 1, oats 6, flour 11. Edges: cupboard 5.
The rye is on the next shelf: rising, 6 high, eyeing the larder.
you ⠄⠄▄▅▅▆▄▃
rye ⠄⠄▃▄▄▅▅▆
> eat oats

You fold yourself around the oats.
"They named you a pun, I hear," says the rye.
00:40 on the spice rack, hot: rising, 5 high, due to peak at 7 in 1 turn.
Food: dust 1, flour 11. Edges: cupboard 5.
The rye is on the next shelf: rising, 8 high, eyeing the larder.
you ⠄⠄▄▅▅▆▄▃▄▅
rye ⠄⠄▃▄▄▅▅▆▆▇
> wait

You wait. Bubbles tick.
00:50 on the spice rack, hot: at PEAK, 7 high.
Food: dust 1, flour 11. Edges: cupboard 5.
The rye is on the next shelf: rising, 10 high, eyeing the larder.
you ⠄⠄▄▅▅▆▄▃▄▅▆▆
rye ⠄⠄▃▄▄▅▅▆▆▇▇█
> spill cupboard

You bulge, tip, and land in the cupboard. Flop. The radiator ticks, cooling.
"All gas and no character," says the rye.
01:00 in the cupboard, cool: at PEAK, 2 high.
Food: dust 1, crumbs 4, jam 8, flour 11. Edges: larder 6.
A loose-lidded tin of salt here would tip onto the breadbin.
The cat stirs. In 3 turns she'll be up, and prowl for 1.
The rye is on the next shelf: rising, 12 high, eyeing the larder.
you ⠄⠄▄▅▅▆▄▃▄▅▆▆▅▄
rye ⠄⠄▃▄▄▅▅▆▆▇▇███
> eat crumbs

You creep over the crumbs and they're gone.
01:10 in the cupboard, cool: rising, 4 high, due to peak at 6 in 1 turn.
Food: dust 1, jam 8, flour 11. Edges: larder 6.
A loose-lidded tin of salt here would tip onto the breadbin.
The cat stirs. In 2 turns she'll be up, and prowl for 1.
The rye is on the next shelf: rising, 14 high, eyeing the larder.
you ⠄⠄▄▅▅▆▄▃▄▅▆▆▅▄▄▅
rye ⠄⠄▃▄▄▅▅▆▆▇▇█████
> wait

The dishwasher shudders and starts to steam.
01:20 in the cupboard, cool: at PEAK, 6 high.
Food: dust 1, jam 8, flour 11. Edges: larder 6.
A loose-lidded tin of salt here would tip onto the breadbin.
The cat stirs. In 1 turn she'll be up, and prowl for 1.
The rye is on the next shelf: at PEAK, 15 high, eyeing the larder.
you ⠄⠄▄▅▅▆▄▃▄▅▆▆▅▄▄▅▅▆
rye ⠄⠄▃▄▄▅▅▆▆▇▇███████
> spill larder

You bulge, tip, and land in the larder. Flop. The rye takes the long flop, and
lands in the larder. The radiator has gone cold. The cat gets up.
"She has never licked me twice," says the rye.
01:30 in the larder, cool: flat.
Food: dust 1, oats 6, jam 8. Edges: breadbin 6, counter 5 (hot), trolley 14.
A loose-lidded tin of salt here would tip onto the trolley.
The cat is prowling for 1 turn: no eating or spilling.
The rye is in the larder: flat, eyeing the counter.
you ⠄⠄▄▅▅▆▄▃▄▅▆▆▅▄▄▅▅▆⠤⠄
rye ⠄⠄▃▄▄▅▅▆▆▇▇███████⠖⠄
> wait

The cat turns round twice and settles on the windowsill.
01:40 in the larder, cool: flat.
Food: dust 1, oats 6, jam 8. Edges: breadbin 6, counter 5 (hot), trolley 14.
A loose-lidded tin of salt here would tip onto the trolley.
The rye is in the larder: flat, eyeing the counter.
you ⠄⠄▄▅▅▆▄▃▄▅▆▆▅▄▄▅▅▆⠤⠄⠄⠄
rye ⠄⠄▃▄▄▅▅▆▆▇▇███████⠖⠄⠄⠄
> eat oats

You fold yourself around the oats. The rye eats the oats.
01:50 in the larder, cool: rising, 2 high, due to peak at 6 in 2 turns.
Food: dust 1, jam 8. Edges: breadbin 6, counter 5 (hot), trolley 14.
A loose-lidded tin of salt here would tip onto the trolley.
The rye is in the larder: rising, 2 high, eyeing the counter.
you ⠄⠄▄▅▅▆▄▃▄▅▆▆▅▄▄▅▅▆⠤⠄⠄⠄▃▄
rye ⠄⠄▃▄▄▅▅▆▆▇▇███████⠖⠄⠄⠄▃▄
> smear

You work a dab under the lid of the salt tin. The dishwasher drains and stops,
still warm.
"You've dropped some of your best part," says the rye.
02:00 in the larder, cool: at PEAK, 4 high.
Food: dust 1, jam 8. Edges: breadbin 6, counter 5 (warm), trolley 14.
The rye is in the larder: rising, 4 high, eyeing the counter.
you ⠄⠄▄▅▅▆▄▃▄▅▆▆▅▄▄▅▅▆⠤⠄⠄⠄▃▄▄▅
rye ⠄⠄▃▄▄▅▅▆▆▇▇███████⠖⠄⠄⠄▃▄▄▅
> eat dust

You lick up some flour dust.
02:10 in the larder, cool: at PEAK, 5 high.
Food: dust 1, jam 8. Edges: breadbin 6, counter 5 (warm), trolley 14.
The rye is in the larder: at PEAK, 6 high, eyeing the counter.
you ⠄⠄▄▅▅▆▄▃▄▅▆▆▅▄▄▅▅▆⠤⠄⠄⠄▃▄▄▅▅▅
rye ⠄⠄▃▄▄▅▅▆▆▇▇███████⠖⠄⠄⠄▃▄▄▅▅▆
> spill counter

You bulge, tip, and land on the counter. Flop. A wet slap: the rye lands on the
counter.
02:20 on the counter, warm: flat.
Food: dust 1, jam 8, flour 11. Edges: chair 9, trolley 5.
The cat stirs. In 3 turns she'll be up, and prowl for 1.
The rye is on the counter: at PEAK, 1 high, eyeing the trolley.
you ⠄⠄▄▅▅▆▄▃▄▅▆▆▅▄▄▅▅▆⠤⠄⠄⠄▃▄▄▅▅▅⠤⠄
rye ⠄⠄▃▄▄▅▅▆▆▇▇███████⠖⠄⠄⠄▃▄▄▅▅▆▄▃
> eat jam

You engulf a blot of jam, and fizz. The rye eats the jam.
"Eat up. Pancakes need the calories," says the rye.
02:30 on the counter, warm: rising, 3 high, due to peak at 8 in 2 turns.
Food: dust 1, flour 11. Edges: chair 9, trolley 5.
The cat stirs. In 2 turns she'll be up, and prowl for 1.
The rye is on the counter: rising, 4 high, eyeing the chair.
you ⠄⠄▄▅▅▆▄▃▄▅▆▆▅▄▄▅▅▆⠤⠄⠄⠄▃▄▄▅▅▅⠤⠄▃▄
rye ⠄⠄▃▄▄▅▅▆▆▇▇███████⠖⠄⠄⠄▃▄▄▅▅▆▄▃▄▅
> eat flour

You wallow in the flour. This will take a while. The dishwasher has gone cold.
02:40 on the counter, cool: rising, 6 high, due to peak at 19 in 5 turns.
Food: dust 1. Edges: chair 9, trolley 5.
The cat stirs. In 1 turn she'll be up, and prowl for 1.
The rye is on the counter: rising, 7 high, eyeing the chair.
you ⠄⠄▄▅▅▆▄▃▄▅▆▆▅▄▄▅▅▆⠤⠄⠄⠄▃▄▄▅▅▅⠤⠄▃▄▅▆
rye ⠄⠄▃▄▄▅▅▆▆▇▇███████⠖⠄⠄⠄▃▄▄▅▅▆▄▃▄▅▅▆
> wait 3

The cat gets up. The rye clings on. POP! A lid goes in the larder, and salt
hisses down onto the trolley. The cat turns round twice and settles on the
counter. A wet slap: the rye lands on the chair.
"Hold still. Try to look like hummus," says the rye.
03:10 on the counter, hot: rising, 14 high, due to peak at 19 in 2 turns.
Food: dust 1. Edges: chair 9, trolley 5 (salted).
The rye is on the chair: flat, eyeing the mixing bowl.
you ⠄⠄▄▅▅▆▄▃▄▅▆▆▅▄▄▅▅▆⠤⠄⠄⠄▃▄▄▅▅▅⠤⠄▃▄▅▆▆▇▇███
rye ⠄⠄▃▄▄▅▅▆▆▇▇███████⠖⠄⠄⠄▃▄▄▅▅▆▄▃▄▅▅▆▇▇▇▇⠢⠄
> smear

With no lid here to pop, you wipe a dab into a crack. The rye eats the oats.
03:20 on the counter, hot: at PEAK, 17 high.
Food: dust 1. Edges: chair 9, trolley 5 (salted).
The rye is on the chair: rising, 2 high, eyeing the mixing bowl.
you ⠄⠄▄▅▅▆▄▃▄▅▆▆▅▄▄▅▅▆⠤⠄⠄⠄▃▄▄▅▅▅⠤⠄▃▄▅▆▆▇▇█████
rye ⠄⠄▃▄▄▅▅▆▆▇▇███████⠖⠄⠄⠄▃▄▄▅▅▆▄▃▄▅▅▆▇▇▇▇⠢⠄▃▄
> spill chair

You bulge, tip, and land on the chair. Flop.
03:30 on the chair, cool: at PEAK, 8 high.
Food: dust 1, jam 8. Edges: bowl 5.
The rye is on the chair: rising, 4 high, eyeing the mixing bowl.
you ⠄⠄▄▅▅▆▄▃▄▅▆▆▅▄▄▅▅▆⠤⠄⠄⠄▃▄▄▅▅▅⠤⠄▃▄▅▆▆▇▇██████▇
rye ⠄⠄▃▄▄▅▅▆▆▇▇███████⠖⠄⠄⠄▃▄▄▅▅▆▄▃▄▅▅▆▇▇▇▇⠢⠄▃▄▄▅
> spill bowl

You bulge, tip, and land in the mixing bowl. Flop.
"I hope they underproof you," says the rye.

03:40 The bowl is wide and cool and all yours. At dawn come hands, and flour,
and a great heat. You come out singing, with a magnificent ear. YOU WIN.
To play this kitchen again, use --seed 26.
you ⠄⠄▄▅▅▆▄▃▄▅▆▆▅▄▄▅▅▆⠤⠄⠄⠄▃▄▄▅▅▅⠤⠄▃▄▅▆▆▇▇██████▇▅▄
rye ⠄⠄▃▄▄▅▅▆▆▇▇███████⠖⠄⠄⠄▃▄▄▅▅▆▄▃▄▅▅▆▇▇▇▇⠢⠄▃▄▄▅▅▆
> undo
