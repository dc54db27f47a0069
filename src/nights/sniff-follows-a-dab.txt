$ tmp/main --seed 1

FIRST TO RISE, kitchen 1

Midnight. You are a sourdough starter, and your lid is loose. Across the dark
kitchen stands the mixing bowl, and whoever is first into it by dawn gets
baked. The rye on the next shelf is already out.

You have no legs. EAT to swell, WAIT for your peak, and SPILL over an edge
that's no higher than you are. Try EAT CRUMBS, or HELP.

00:00 in your jar, hot: flat.
Food: dust 1, crumbs 4, oats 6. Edges: rack 5 (hot), shelf 6.
The rye is on the next shelf: flat, eyeing the larder.
you ⠄⠄
rye ⠄⠄
> eat oats

You fold yourself around the oats. The rye eats the jam.
"They named you a pun, I hear," says the rye.
00:10 in your jar, hot: rising, 4 high, due to peak at 6 in 1 turn.
Food: dust 1, crumbs 4. Edges: rack 5 (hot), shelf 6.
The rye is on the next shelf: rising, 2 high, eyeing the larder.
you ⠄⠄▄▅
rye ⠄⠄▃▄
> eat crumbs

You creep over the crumbs and they're gone. The rye eats the oats.
00:20 in your jar, hot: rising, 8 high, due to peak at 10 in 1 turn.
Food: dust 1. Edges: rack 5 (hot), shelf 6.
The rye is on the next shelf: rising, 4 high, eyeing the larder.
you ⠄⠄▄▅▆▇
rye ⠄⠄▃▄▄▅
> dab my jar, the jar

With no lid here to pop, you wipe a dab into a crack.
00:30 in your jar, hot: at PEAK, 8 high.
Food: dust 1. Edges: rack 5 (hot), shelf 6.
The rye is on the next shelf: rising, 6 high, eyeing the larder.
you ⠄⠄▄▅▆▇▇▇
rye ⠄⠄▃▄▄▅▅▆
> smell the jar

Your dab in your jar smells of yogurt. It peaks in 3 turns.
you ⠄⠄▄▅▆▇▇▇
rye ⠄⠄▃▄▄▅▅▆
> sniff rye

The rye is rising, 6 high, due to peak at 14 in 4 turns.
you ⠄⠄▄▅▆▇▇▇
rye ⠄⠄▃▄▄▅▅▆
> sniff the rack

Nobody has left a dab on the spice rack.
you ⠄⠄▄▅▆▇▇▇
rye ⠄⠄▃▄▄▅▅▆
> sniff moon

You can sniff a dab, a place, the rye or yourself.
you ⠄⠄▄▅▆▇▇▇
rye ⠄⠄▃▄▄▅▅▆
> spill rack

You bulge, tip, and land on the spice rack. Flop.
00:40 on the spice rack, hot: at PEAK, 3 high.
Food: dust 1, oats 6, flour 11. Edges: cupboard 7.
A loose-lidded tin of salt here would tip onto the larder.
The rye is on the next shelf: rising, 8 high, eyeing the larder.
you ⠄⠄▄▅▆▇▇▇▅▄
rye ⠄⠄▃▄▄▅▅▆▆▇
> wait

Your peak passes with a sigh.
"It happens to a lot of young cultures," says the rye.
00:50 on the spice rack, hot: slumping, 1 high.
Food: dust 1, oats 6, flour 11. Edges: cupboard 7.
A loose-lidded tin of salt here would tip onto the larder.
The cat stirs. In 3 turns she'll be up, and prowl for 1.
The rye is on the next shelf: rising, 10 high, eyeing the larder.
you ⠄⠄▄▅▆▇▇▇▅▄⠤⠄
rye ⠄⠄▃▄▄▅▅▆▆▇▇█
> sniff

You're slumping, 1 high.
The rye is rising, 10 high, due to peak at 14 in 2 turns.
Your dab in your jar smells of ripe apples. It peaks in 1 turn.
you ⠄⠄▄▅▆▇▇▇▅▄⠤⠄
rye ⠄⠄▃▄▄▅▅▆▆▇▇█
> wait

Your dab in your jar peaks, unapplauded.
01:00 on the spice rack, hot: flat.
Food: dust 1, oats 6, flour 11. Edges: cupboard 7.
A loose-lidded tin of salt here would tip onto the larder.
The cat stirs. In 2 turns she'll be up, and prowl for 1.
The rye is on the next shelf: rising, 12 high, eyeing the larder.
you ⠄⠄▄▅▆▇▇▇▅▄⠤⠄⠄⠄
rye ⠄⠄▃▄▄▅▅▆▆▇▇███
> sniff dabs

Your dab in your jar smells of cider. It's at its peak.
you ⠄⠄▄▅▆▇▇▇▅▄⠤⠄⠄⠄
rye ⠄⠄▃▄▄▅▅▆▆▇▇███
> wait

The radiator ticks, cooling.
01:10 on the spice rack, warm: flat.
Food: dust 1, oats 6, flour 11. Edges: cupboard 7.
A loose-lidded tin of salt here would tip onto the larder.
The cat stirs. In 1 turn she'll be up, and prowl for 1.
The rye is on the next shelf: at PEAK, 14 high, eyeing the larder.
you ⠄⠄▄▅▆▇▇▇▅▄⠤⠄⠄⠄⠄⠄
rye ⠄⠄▃▄▄▅▅▆▆▇▇█████
> sniff dabs

Your dab in your jar smells of vinegar. It's past its peak.
you ⠄⠄▄▅▆▇▇▇▅▄⠤⠄⠄⠄⠄⠄
rye ⠄⠄▃▄▄▅▅▆▆▇▇█████
> quit !

To leave a place, SPILL. To give up the night, type QUIT by itself.
you ⠄⠄▄▅▆▇▇▇▅▄⠤⠄⠄⠄⠄⠄
rye ⠄⠄▃▄▄▅▅▆▆▇▇█████
> undo !

You can undo from 1 to 36 turns.
you ⠄⠄▄▅▆▇▇▇▅▄⠤⠄⠄⠄⠄⠄
rye ⠄⠄▃▄▄▅▅▆▆▇▇█████
> q

You settle where you are, and form a crust. To play this kitchen again, use
--seed 1.
you ⠄⠄▄▅▆▇▇▇▅▄⠤⠄⠄⠄⠄⠄
rye ⠄⠄▃▄▄▅▅▆▆▇▇█████
