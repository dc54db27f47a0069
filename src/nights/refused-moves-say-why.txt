$ tmp/main --seed 1

FIRST TO RISE, kitchen 1

Midnight. You are a sourdough starter, and your lid is loose. Across the dark
kitchen stands the mixing bowl, and whoever is first into it by dawn gets
baked. The rye on the next shelf is already out.

You have no legs. EAT to swell, WAIT for your peak, and SPILL over an edge
that's no higher than you are. Try EAT CRUMBS, or HELP.

00:00 in your jar, hot: flat.
Food: dust 1, crumbs 4, oats 6. Edges: rack 5 (hot), shelf 6.
The rye is on the next shelf: flat, eyeing the larder.
you ⠄⠄
rye ⠄⠄
>

The fridge hums. To let a turn pass, WAIT.
you ⠄⠄
rye ⠄⠄
> eat

Eat what? There's dust 1, crumbs 4, oats 6.
you ⠄⠄
rye ⠄⠄
> eat cat

You can't digest that. LOOK lists the food here.
you ⠄⠄
rye ⠄⠄
> eat jam

No jam here. There's dust 1, crumbs 4, oats 6.
you ⠄⠄
rye ⠄⠄
> spill moon

You know of no such place. LOOK lists the edges here.
you ⠄⠄
rye ⠄⠄
> spill rack

That edge takes 5, and you're 0 high.
you ⠄⠄
rye ⠄⠄
> cling

You can only cling at your peak.
you ⠄⠄
rye ⠄⠄
> eat oats

You fold yourself around the oats. The rye eats the jam.
"They named you a pun, I hear," says the rye.
00:10 in your jar, hot: rising, 4 high, due to peak at 6 in 1 turn.
Food: dust 1, crumbs 4. Edges: rack 5 (hot), shelf 6.
The rye is on the next shelf: rising, 2 high, eyeing the larder.
you ⠄⠄▄▅
rye ⠄⠄▃▄
> eat dust

Dust can't tempt you while you're rising.
you ⠄⠄▄▅
rye ⠄⠄▃▄
> spill rack

You're still rising, and too taut to spill. Wait for your peak.
you ⠄⠄▄▅
rye ⠄⠄▃▄
> eat crumbs

You creep over the crumbs and they're gone. The rye eats the oats.
00:20 in your jar, hot: rising, 8 high, due to peak at 10 in 1 turn.
Food: dust 1. Edges: rack 5 (hot), shelf 6.
The rye is on the next shelf: rising, 4 high, eyeing the larder.
you ⠄⠄▄▅▆▇
rye ⠄⠄▃▄▄▅
> wait

You wait. Bubbles tick.
00:30 in your jar, hot: at PEAK, 10 high.
Food: dust 1. Edges: rack 5 (hot), shelf 6.
The rye is on the next shelf: rising, 6 high, eyeing the larder.
you ⠄⠄▄▅▆▇▇█
rye ⠄⠄▃▄▄▅▅▆
> spill

Spill where? The edges are rack 5 (hot), shelf 6.
you ⠄⠄▄▅▆▇▇█
rye ⠄⠄▃▄▄▅▅▆
> wait

Your peak passes with a sigh.
"It happens to a lot of young cultures," says the rye.
00:40 in your jar, hot: slumping, 8 high.
Food: dust 1. Edges: rack 5 (hot), shelf 6.
The rye is on the next shelf: rising, 8 high, eyeing the larder.
you ⠄⠄▄▅▆▇▇█⠳⠳
rye ⠄⠄▃▄▄▅▅▆▆▇
> spill rack

You dribble over the edge, and end up on the spice rack.
00:50 on the spice rack, hot: flat.
Food: dust 1, oats 6, flour 11. Edges: cupboard 7.
A loose-lidded tin of salt here would tip onto the larder.
The cat stirs. In 3 turns she'll be up, and prowl for 1.
The rye is on the next shelf: rising, 10 high, eyeing the larder.
you ⠄⠄▄▅▆▇▇█⠳⠳⠢⠄
rye ⠄⠄▃▄▄▅▅▆▆▇▇█
> eat flour

You wallow in the flour. This will take a while.
01:00 on the spice rack, hot: rising, 4 high, due to peak at 11 in 2 turns.
Food: dust 1, oats 6. Edges: cupboard 7.
A loose-lidded tin of salt here would tip onto the larder.
The cat stirs. In 2 turns she'll be up, and prowl for 1.
The rye is on the next shelf: rising, 12 high, eyeing the larder.
you ⠄⠄▄▅▆▇▇█⠳⠳⠢⠄▄▅
rye ⠄⠄▃▄▄▅▅▆▆▇▇███
