$ tmp/main --seed 1

FIRST TO RISE, kitchen 1

Midnight. You are a sourdough starter, and your lid is loose. Across the dark
kitchen stands the mixing bowl, and whoever is first into it by dawn gets
baked. The rye on the next shelf is already out.

You have no legs. EAT to swell, WAIT for your peak, and SPILL over an edge
that's no higher than you are. Try EAT CRUMBS, or HELP.

00:00 in your jar, hot: flat.
Food: dust 1, crumbs 4, oats 6. Edges: rack 5 (hot), shelf 6.
The rye is on the next shelf: flat, eyeing the larder.
you ⠄⠄
rye ⠄⠄
> eat oats

You fold yourself around the oats. The rye eats the jam.
"They named you a pun, I hear," says the rye.
00:10 in your jar, hot: rising, 4 high, due to peak at 6 in 1 turn.
Food: dust 1, crumbs 4. Edges: rack 5 (hot), shelf 6.
The rye is on the next shelf: rising, 2 high, eyeing the larder.
you ⠄⠄▄▅
rye ⠄⠄▃▄
> wait

The rye eats the oats.
00:20 in your jar, hot: at PEAK, 6 high.
Food: dust 1, crumbs 4. Edges: rack 5 (hot), shelf 6.
The rye is on the next shelf: rising, 4 high, eyeing the larder.
you ⠄⠄▄▅▅▆
rye ⠄⠄▃▄▄▅
> spill rack

You bulge, tip, and land on the spice rack. Flop.
00:30 on the spice rack, hot: at PEAK, 1 high.
Food: dust 1, oats 6, flour 11. Edges: cupboard 7.
A loose-lidded tin of salt here would tip onto the larder.
The rye is on the next shelf: rising, 6 high, eyeing the larder.
you ⠄⠄▄▅▅▆▄▃
rye ⠄⠄▃▄▄▅▅▆
> smear the larder

That's one turn at a time, and only where you are. Type SMEAR by itself.
you ⠄⠄▄▅▅▆▄▃
rye ⠄⠄▃▄▄▅▅▆
> smear here

Only rising dough makes a live dab. Eat first.
you ⠄⠄▄▅▅▆▄▃
rye ⠄⠄▃▄▄▅▅▆
> eat flour

You wallow in the flour. This will take a while.
"I can always tell who was started from a video," says the rye.
00:40 on the spice rack, hot: rising, 5 high, due to peak at 12 in 2 turns.
Food: dust 1, oats 6. Edges: cupboard 7.
A loose-lidded tin of salt here would tip onto the larder.
The rye is on the next shelf: rising, 8 high, eyeing the larder.
you ⠄⠄▄▅▅▆▄▃▄▅
rye ⠄⠄▃▄▄▅▅▆▆▇
> smear the larder

That's one turn at a time, and only where you are. Type SMEAR by itself.
you ⠄⠄▄▅▅▆▄▃▄▅
rye ⠄⠄▃▄▄▅▅▆▆▇
> dab 2

That's one turn at a time, and only where you are. Type SMEAR by itself.
you ⠄⠄▄▅▅▆▄▃▄▅
rye ⠄⠄▃▄▄▅▅▆▆▇
> smear a dab under the lid of the salt tin on the spice rack

You work a dab under the lid of the salt tin.
00:50 on the spice rack, hot: rising, 9 high, due to peak at 10 in 1 turn.
Food: dust 1, oats 6. Edges: cupboard 7.
The cat stirs. In 3 turns she'll be up, and prowl for 1.
The rye is on the next shelf: rising, 10 high, eyeing the larder.
you ⠄⠄▄▅▅▆▄▃▄▅▆▇
rye ⠄⠄▃▄▄▅▅▆▆▇▇█
> sniff dabs

Your dab on the spice rack smells of yogurt. It peaks in 4 turns.
you ⠄⠄▄▅▅▆▄▃▄▅▆▇
rye ⠄⠄▃▄▄▅▅▆▆▇▇█
