$ tmp/main --seed 481

FIRST TO RISE, kitchen 481

Midnight. You are a sourdough starter, and your lid is loose. Across the dark
kitchen stands the mixing bowl, and whoever is first into it by dawn gets
baked. The rye on the next shelf is already out.

You have no legs. EAT to swell, WAIT for your peak, and SPILL over an edge
that's no higher than you are. Try EAT CRUMBS, or HELP.

00:00 in your jar, hot: flat.
Food: dust 1, crumbs 4, oats 6. Edges: rack 6 (hot), shelf 5.
The rye is on the next shelf: flat, eyeing the windowsill.
you ⠄⠄
rye ⠄⠄
> eat oats

You fold yourself around the oats. The rye eats the oats.
"I can always tell who was started from a video," says the rye.
00:10 in your jar, hot: rising, 4 high, due to peak at 6 in 1 turn.
Food: dust 1, crumbs 4. Edges: rack 6 (hot), shelf 5.
The rye is on the next shelf: rising, 2 high, eyeing the windowsill.
you ⠄⠄▄▅
rye ⠄⠄▃▄
> wait

The rye eats the crumbs.
00:20 in your jar, hot: at PEAK, 6 high.
Food: dust 1, crumbs 4. Edges: rack 6 (hot), shelf 5.
The rye is on the next shelf: rising, 4 high, eyeing the windowsill.
you ⠄⠄▄▅▅▆
rye ⠄⠄▃▄▄▅
> spill rack

You bulge, tip, and land on the spice rack. Flop.
00:30 on the spice rack, hot: flat.
Food: dust 1, oats 6, flour 11. Edges: cupboard 7, sill 9 (hot), drainer 14.
A loose-lidded tin of salt here would tip onto the drainer.
The rye is on the next shelf: rising, 6 high, eyeing the windowsill.
you ⠄⠄▄▅▅▆⠤⠄
rye ⠄⠄▃▄▄▅▅▆
> eat flour

You wallow in the flour. This will take a while.
"They named you a pun, I hear," says the rye.
00:40 on the spice rack, hot: rising, 4 high, due to peak at 11 in 2 turns.
Food: dust 1, oats 6. Edges: cupboard 7, sill 9 (hot), drainer 14.
A loose-lidded tin of salt here would tip onto the drainer.
The cat stirs. In 3 turns she'll be up, and prowl for 2.
The rye is on the next shelf: rising, 8 high, eyeing the windowsill.
you ⠄⠄▄▅▅▆⠤⠄▄▅
rye ⠄⠄▃▄▄▅▅▆▆▇
> eat oats

You fold yourself around the oats.
00:50 on the spice rack, hot: rising, 8 high, due to peak at 17 in 3 turns.
Food: dust 1. Edges: cupboard 7, sill 9 (hot), drainer 14.
A loose-lidded tin of salt here would tip onto the drainer.
The cat stirs. In 2 turns she'll be up, and prowl for 2.
The rye is on the next shelf: at PEAK, 10 high, eyeing the windowsill.
you ⠄⠄▄▅▅▆⠤⠄▄▅▆▇
rye ⠄⠄▃▄▄▅▅▆▆▇▇█
> wait

A wet slap: the rye lands on the windowsill.
01:00 on the spice rack, hot: rising, 12 high, due to peak at 17 in 2 turns.
Food: dust 1. Edges: cupboard 7, sill 9 (hot), drainer 14.
A loose-lidded tin of salt here would tip onto the drainer.
The cat stirs. In 1 turn she'll be up, and prowl for 2.
The rye is on the windowsill: at PEAK, 3 high, eyeing the larder.
you ⠄⠄▄▅▅▆⠤⠄▄▅▆▇██
rye ⠄⠄▃▄▄▅▅▆▆▇▇█▆▄
> wait

The rye eats the crumbs. The radiator ticks, cooling. The cat gets up.
"She has never licked me twice," says the rye.
01:10 on the spice rack, warm: rising, 16 high, due to peak at 17 in 1 turn.
Food: dust 1. Edges: cupboard 7, sill 9 (warm), drainer 14.
A loose-lidded tin of salt here would tip onto the drainer.
The cat is prowling for 2 turns: no eating or spilling.
The rye is on the windowsill: at PEAK, 7 high, eyeing the larder.
you ⠄⠄▄▅▅▆⠤⠄▄▅▆▇████
rye ⠄⠄▃▄▄▅▅▆▆▇▇█▆▄▅▆
> smear

You work a dab under the lid of the salt tin. The rye clings on.
01:20 on the spice rack, warm: at PEAK, 16 high.
Food: dust 1. Edges: cupboard 7, sill 9 (warm), drainer 14.
The cat is prowling for 1 turn: no eating or spilling.
The rye is on the windowsill: at PEAK, 7 high, eyeing the larder.
you ⠄⠄▄▅▅▆⠤⠄▄▅▆▇██████
rye ⠄⠄▃▄▄▅▅▆▆▇▇█▆▄▅▆▆▆
> cling

You cling to the edge, quivering. The rye clings on. The cat turns round twice
and settles on the trolley.
01:30 on the spice rack, warm: at PEAK, 16 high.
Food: dust 1. Edges: cupboard 7, sill 9 (warm), drainer 14.
The rye is on the windowsill: at PEAK, 7 high, eyeing the larder.
you ⠄⠄▄▅▅▆⠤⠄▄▅▆▇████████
rye ⠄⠄▃▄▄▅▅▆▆▇▇█▆▄▅▆▆▆▆▆
> spill drainer

You pour through the dark in one long rope, and land on the drainer. A wet
slap: the rye lands in the larder.
"Vulgar. Stretchy and vulgar," says the rye.
01:40 on the drainer, cool: at PEAK, 2 high.
Food: dust 1, jam 8, flour 11. Edges: counter 8.
A loose-lidded tin of salt here would tip onto the chair.
The rye is in the larder: at PEAK, 1 high, eyeing the breadbin.
you ⠄⠄▄▅▅▆⠤⠄▄▅▆▇████████▇▄
rye ⠄⠄▃▄▄▅▅▆▆▇▇█▆▄▅▆▆▆▆▆▅▃
> eat jam

You engulf a blot of jam, and fizz. The rye eats the jam. The radiator has gone
cold.
01:50 on the drainer, cool: rising, 4 high, due to be salted flat in 2 turns.
Food: dust 1, flour 11. Edges: counter 8.
A loose-lidded tin of salt here would tip onto the chair.
The rye is in the larder: rising, 3 high, eyeing the breadbin.
you ⠄⠄▄▅▅▆⠤⠄▄▅▆▇████████▇▄▄▅
rye ⠄⠄▃▄▄▅▅▆▆▇▇█▆▄▅▆▆▆▆▆▅▃▄▄
> wait 2

The dishwasher shudders and starts to steam. POP! A lid goes on the spice rack,
and salt hisses down onto the drainer. It knocks you flat.
"Oh dear. That was your whole personality," says the rye.
02:10 on the drainer, salted: flat.
Food: dust 1, flour 11. Edges: counter 8 (hot).
A loose-lidded tin of salt here would tip onto the chair.
The cat stirs. In 3 turns she'll be up, and prowl for 1.
The rye is in the larder: rising, 7 high, eyeing the breadbin.
you ⠄⠄▄▅▅▆⠤⠄▄▅▆▇████████▇▄▄▅▅▆⠤⠄
rye ⠄⠄▃▄▄▅▅▆▆▇▇█▆▄▅▆▆▆▆▆▅▃▄▄▅▅▆▆
> map

     PLACE    WARMTH     FOOD              EDGES
rye  larder   cool       crumbs            breadbin 9
you  drainer  salted     flour             counter 8
     breadbin cool       crumbs jam flour  chair 6, trolley 5
     counter  hot        oats jam          chair 8, trolley 9
     chair    cool       crumbs flour      bowl 7
     trolley  hot        crumbs jam flour  bowl 5
The sugar in the cupboard would tip onto the breadbin.
The salt in the larder would tip onto the trolley.
The salt on the drainer would tip onto the chair.
The rye means to go: breadbin, trolley, bowl.
you ⠄⠄▄▅▅▆⠤⠄▄▅▆▇████████▇▄▄▅▅▆⠤⠄
rye ⠄⠄▃▄▄▅▅▆▆▇▇█▆▄▅▆▆▆▆▆▅▃▄▄▅▅▆▆
> undo

You knock the night back 2 turns, to 01:50.
01:50 on the drainer, cool: rising, 4 high, due to be salted flat in 2 turns.
Food: dust 1, flour 11. Edges: counter 8.
A loose-lidded tin of salt here would tip onto the chair.
The rye is in the larder: rising, 3 high, eyeing the breadbin.
you ⠄⠄▄▅▅▆⠤⠄▄▅▆▇████████▇▄▄▅
rye ⠄⠄▃▄▄▅▅▆▆▇▇█▆▄▅▆▆▆▆▆▅▃▄▄
> sniff dabs

Your dab on the spice rack smells of ripe apples. It peaks in 2 turns.
you ⠄⠄▄▅▅▆⠤⠄▄▅▆▇████████▇▄▄▅
rye ⠄⠄▃▄▄▅▅▆▆▇▇█▆▄▅▆▆▆▆▆▅▃▄▄
> map

     PLACE    WARMTH     FOOD              EDGES
rye  larder   cool       crumbs            breadbin 9
you  drainer  cool       flour             counter 8
     breadbin cool       crumbs jam flour  chair 6, trolley 5
     counter  cool       oats jam          chair 8, trolley 9
     chair    cool       crumbs flour      bowl 7
     trolley  hot        crumbs jam flour  bowl 5
The salt on the spice rack would tip onto the drainer. There's a dab under its
lid.
The sugar in the cupboard would tip onto the breadbin.
The salt in the larder would tip onto the trolley.
The salt on the drainer would tip onto the chair.
The rye means to go: breadbin, trolley, bowl.
you ⠄⠄▄▅▅▆⠤⠄▄▅▆▇████████▇▄▄▅
rye ⠄⠄▃▄▄▅▅▆▆▇▇█▆▄▅▆▆▆▆▆▅▃▄▄
> wait 2

The dishwasher shudders and starts to steam. POP! A lid goes on the spice rack,
and salt hisses down onto the drainer. It knocks you flat.
"Oh dear. That was your whole personality," says the rye.
02:10 on the drainer, salted: flat.
Food: dust 1, flour 11. Edges: counter 8 (hot).
A loose-lidded tin of salt here would tip onto the chair.
The cat stirs. In 3 turns she'll be up, and prowl for 1.
The rye is in the larder: rising, 7 high, eyeing the breadbin.
you ⠄⠄▄▅▅▆⠤⠄▄▅▆▇████████▇▄▄▅▅▆⠤⠄
rye ⠄⠄▃▄▄▅▅▆▆▇▇█▆▄▅▆▆▆▆▆▅▃▄▄▅▅▆▆
