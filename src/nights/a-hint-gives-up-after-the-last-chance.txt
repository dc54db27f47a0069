$ tmp/main --seed 44

FIRST TO RISE, kitchen 44

Midnight. You are a sourdough starter, and your lid is loose. Across the dark
kitchen stands the mixing bowl, and whoever is first into it by dawn gets
baked. The rye on the next shelf is already out.

You have no legs. EAT to swell, WAIT for your peak, and SPILL over an edge
that's no higher than you are. Try EAT CRUMBS, or HELP.

00:00 in your jar, hot: flat.
Food: dust 1, crumbs 4, oats 6. Edges: rack 6 (hot), shelf 6.
The rye is on the next shelf: flat, eyeing the drainer.
you ⠄⠄
rye ⠄⠄
> eat oats

You fold yourself around the oats. The rye eats the jam.
"Eat up. Pancakes need the calories," says the rye.
00:10 in your jar, hot: rising, 4 high, due to peak at 6 in 1 turn.
Food: dust 1, crumbs 4. Edges: rack 6 (hot), shelf 6.
The rye is on the next shelf: rising, 2 high, eyeing the drainer.
you ⠄⠄▄▅
rye ⠄⠄▃▄
> wait

The rye eats the oats.
00:20 in your jar, hot: at PEAK, 6 high.
Food: dust 1, crumbs 4. Edges: rack 6 (hot), shelf 6.
The cat stirs. In 3 turns she'll be up, and prowl for 1.
The rye is on the next shelf: rising, 4 high, eyeing the drainer.
you ⠄⠄▄▅▅▆
rye ⠄⠄▃▄▄▅
> spill rack

You bulge, tip, and land on the spice rack. Flop.
00:30 on the spice rack, hot: flat.
Food: dust 1, oats 6, flour 11. Edges: cupboard 6.
A loose-lidded tin of salt here would tip onto the breadbin.
The cat stirs. In 2 turns she'll be up, and prowl for 1.
The rye is on the next shelf: rising, 6 high, eyeing the drainer.
you ⠄⠄▄▅▅▆⠤⠄
rye ⠄⠄▃▄▄▅▅▆
> eat oats

You fold yourself around the oats.
"They named you a pun, I hear," says the rye.
00:40 on the spice rack, hot: rising, 4 high, due to peak at 6 in 1 turn.
Food: dust 1, flour 11. Edges: cupboard 6.
A loose-lidded tin of salt here would tip onto the breadbin.
The cat stirs. In 1 turn she'll be up, and prowl for 1.
The rye is on the next shelf: rising, 8 high, eyeing the drainer.
you ⠄⠄▄▅▅▆⠤⠄▄▅
rye ⠄⠄▃▄▄▅▅▆▆▇
> wait

The radiator ticks, cooling. The cat gets up.
00:50 on the spice rack, warm: at PEAK, 6 high.
Food: dust 1, flour 11. Edges: cupboard 6.
A loose-lidded tin of salt here would tip onto the breadbin.
The cat is prowling for 1 turn: no eating or spilling.
The rye is on the next shelf: rising, 10 high, eyeing the drainer.
you ⠄⠄▄▅▅▆⠤⠄▄▅▅▆
rye ⠄⠄▃▄▄▅▅▆▆▇▇█
> cling

You cling to the edge, quivering. The cat turns round twice and settles in the
cupboard.
01:00 on the spice rack, warm: at PEAK, 6 high.
Food: dust 1, flour 11. Edges: cupboard 6 (hot).
A loose-lidded tin of salt here would tip onto the breadbin.
The rye is on the next shelf: rising, 12 high, eyeing the drainer.
you ⠄⠄▄▅▅▆⠤⠄▄▅▅▆▆▆
rye ⠄⠄▃▄▄▅▅▆▆▇▇███
> spill cupboard

You bulge, tip, and land in the cupboard. Flop.
"I am not behind. I am developing flavor," says the rye.
01:10 in the cupboard, hot: flat.
Food: dust 1, crumbs 4, oats 6. Edges: larder 6, drainer 9.
The rye is on the next shelf: at PEAK, 14 high, eyeing the drainer.
you ⠄⠄▄▅▅▆⠤⠄▄▅▅▆▆▆⠤⠄
rye ⠄⠄▃▄▄▅▅▆▆▇▇█████
> eat oats

You fold yourself around the oats. The rye takes the long flop, and lands on
the drainer.
01:20 in the cupboard, hot: rising, 4 high, due to peak at 6 in 1 turn.
Food: dust 1, crumbs 4. Edges: larder 6, drainer 9.
The rye is on the drainer: flat, eyeing the breadbin.
you ⠄⠄▄▅▅▆⠤⠄▄▅▅▆▆▆⠤⠄▄▅
rye ⠄⠄▃▄▄▅▅▆▆▇▇█████⠖⠄
> wait

The rye eats the jam.
01:30 in the cupboard, hot: at PEAK, 6 high.
Food: dust 1, crumbs 4. Edges: larder 6, drainer 9.
The cat stirs. In 3 turns she'll be up, and prowl for 1.
The rye is on the drainer: rising, 2 high, eyeing the breadbin.
you ⠄⠄▄▅▅▆⠤⠄▄▅▅▆▆▆⠤⠄▄▅▅▆
rye ⠄⠄▃▄▄▅▅▆▆▇▇█████⠖⠄▃▄
> spill larder

You bulge, tip, and land in the larder. Flop. The radiator has gone cold.
01:40 in the larder, cool: flat.
Food: dust 1, oats 6, jam 8. Edges: breadbin 7, counter 6, trolley 16.
A loose-lidded tin of salt here would tip onto the trolley.
The cat stirs. In 2 turns she'll be up, and prowl for 1.
The rye is on the drainer: rising, 4 high, eyeing the breadbin.
you ⠄⠄▄▅▅▆⠤⠄▄▅▅▆▆▆⠤⠄▄▅▅▆⠤⠄
rye ⠄⠄▃▄▄▅▅▆▆▇▇█████⠖⠄▃▄▄▅
> hint

Your oldest bubbles whisper: eat oats.
you ⠄⠄▄▅▅▆⠤⠄▄▅▅▆▆▆⠤⠄▄▅▅▆⠤⠄
rye ⠄⠄▃▄▄▅▅▆▆▇▇█████⠖⠄▃▄▄▅
> eat jam

You engulf a blot of jam, and fizz.
"Chew, dear," says the rye.
01:50 in the larder, cool: rising, 2 high, due to peak at 8 in 3 turns.
Food: dust 1, oats 6. Edges: breadbin 7, counter 6, trolley 16.
A loose-lidded tin of salt here would tip onto the trolley.
The cat stirs. In 1 turn she'll be up, and prowl for 1.
The rye is on the drainer: rising, 6 high, eyeing the breadbin.
you ⠄⠄▄▅▅▆⠤⠄▄▅▅▆▆▆⠤⠄▄▅▅▆⠤⠄▃▄
rye ⠄⠄▃▄▄▅▅▆▆▇▇█████⠖⠄▃▄▄▅▅▆
> hint

The rye can't be beaten from here. REWIND to your last chance.
you ⠄⠄▄▅▅▆⠤⠄▄▅▅▆▆▆⠤⠄▄▅▅▆⠤⠄▃▄
rye ⠄⠄▃▄▄▅▅▆▆▇▇█████⠖⠄▃▄▄▅▅▆
> wait

The cat gets up.
02:00 in the larder, cool: rising, 4 high, due to peak at 8 in 2 turns.
Food: dust 1, oats 6. Edges: breadbin 7, counter 6, trolley 16.
A loose-lidded tin of salt here would tip onto the trolley.
The cat is prowling for 1 turn: no eating or spilling.
The rye is on the drainer: at PEAK, 8 high, eyeing the breadbin.
you ⠄⠄▄▅▅▆⠤⠄▄▅▅▆▆▆⠤⠄▄▅▅▆⠤⠄▃▄▄▅
rye ⠄⠄▃▄▄▅▅▆▆▇▇█████⠖⠄▃▄▄▅▅▆▆▇
> rewind

You knock the night back 2 turns, to 01:40.
01:40 in the larder, cool: flat.
Food: dust 1, oats 6, jam 8. Edges: breadbin 7, counter 6, trolley 16.
A loose-lidded tin of salt here would tip onto the trolley.
The cat stirs. In 2 turns she'll be up, and prowl for 1.
The rye is on the drainer: rising, 4 high, eyeing the breadbin.
you ⠄⠄▄▅▅▆⠤⠄▄▅▅▆▆▆⠤⠄▄▅▅▆⠤⠄
rye ⠄⠄▃▄▄▅▅▆▆▇▇█████⠖⠄▃▄▄▅
> hint

Your oldest bubbles whisper: eat oats.
you ⠄⠄▄▅▅▆⠤⠄▄▅▅▆▆▆⠤⠄▄▅▅▆⠤⠄
rye ⠄⠄▃▄▄▅▅▆▆▇▇█████⠖⠄▃▄▄▅
