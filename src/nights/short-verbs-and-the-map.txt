$ tmp/main --seed 7

FIRST TO RISE, kitchen 7

Midnight. You are a sourdough starter, and your lid is loose. Across the dark
kitchen stands the mixing bowl, and whoever is first into it by dawn gets
baked. The rye on the next shelf is already out.

You have no legs. EAT to swell, WAIT for your peak, and SPILL over an edge
that's no higher than you are. Try EAT CRUMBS, or HELP.

00:00 in your jar, hot: flat.
Food: dust 1, crumbs 4, oats 6. Edges: rack 4 (hot), shelf 6.
The rye is on the next shelf: flat, eyeing the larder.
you ⠄⠄
rye ⠄⠄
> e crumb

You creep over the crumbs and they're gone. The rye eats the flour.
"They named you a pun, I hear," says the rye.
00:10 in your jar, hot: at PEAK, 4 high.
Food: dust 1, oats 6. Edges: rack 4 (hot), shelf 6.
The rye is on the next shelf: rising, 2 high, eyeing the larder.
you ⠄⠄▄▅
rye ⠄⠄▃▄
> s

You bulge, tip, and land on the spice rack. Flop. The rye eats the oats.
00:20 on the spice rack, hot: flat.
Food: dust 1, crumbs 4, flour 11. Edges: cupboard 9, sill 9 (hot).
The cat stirs. In 3 turns she'll be up, and prowl for 1.
The rye is on the next shelf: rising, 4 high, eyeing the larder.
you ⠄⠄▄▅⠤⠄
rye ⠄⠄▃▄▄▅
> e the flour

You wallow in the flour. This will take a while.
00:30 on the spice rack, hot: rising, 4 high, due to peak at 11 in 2 turns.
Food: dust 1, crumbs 4. Edges: cupboard 9, sill 9 (hot).
The cat stirs. In 2 turns she'll be up, and prowl for 1.
The rye is on the next shelf: rising, 6 high, eyeing the larder.
you ⠄⠄▄▅⠤⠄▄▅
rye ⠄⠄▃▄▄▅▅▆
> z

You wait. Bubbles tick.
00:40 on the spice rack, hot: rising, 8 high, due to peak at 11 in 1 turn.
Food: dust 1, crumbs 4. Edges: cupboard 9, sill 9 (hot).
The cat stirs. In 1 turn she'll be up, and prowl for 1.
The rye is on the next shelf: rising, 8 high, eyeing the larder.
you ⠄⠄▄▅⠤⠄▄▅▆▇
rye ⠄⠄▃▄▄▅▅▆▆▇
> rise 5

The cat gets up.
"She has never licked me twice," says the rye.
00:50 on the spice rack, hot: at PEAK, 11 high.
Food: dust 1, crumbs 4. Edges: cupboard 9, sill 9 (hot).
The cat is prowling for 1 turn: no eating or spilling.
The rye is on the next shelf: rising, 10 high, eyeing the larder.
you ⠄⠄▄▅⠤⠄▄▅▆▇▇█
rye ⠄⠄▃▄▄▅▅▆▆▇▇█
> go to the windowsill

Not while the cat is up. She licks anything that moves. CLING!
you ⠄⠄▄▅⠤⠄▄▅▆▇▇█
rye ⠄⠄▃▄▄▅▅▆▆▇▇█
> flop

Spill where? The edges are cupboard 9, sill 9 (hot).
you ⠄⠄▄▅⠤⠄▄▅▆▇▇█
rye ⠄⠄▃▄▄▅▅▆▆▇▇█
> c

You cling to the edge, quivering. The cat turns round twice and settles in the
breadbin.
01:00 on the spice rack, hot: at PEAK, 11 high.
Food: dust 1, crumbs 4. Edges: cupboard 9, sill 9 (hot).
The rye is on the next shelf: rising, 12 high, eyeing the larder.
you ⠄⠄▄▅⠤⠄▄▅▆▇▇███
rye ⠄⠄▃▄▄▅▅▆▆▇▇███
> listen

The radiator (jar, rack, sill) is hot for 1 turn, then warm for 5.
The dishwasher (drainer, counter) starts in 6 turns: hot for 7, warm for 3.
The cat is asleep in the breadbin, and keeps it hot for 7 turns.
She'll settle in the larder in 9 turns, and stay for 7.
Dawn is in 30 turns.
you ⠄⠄▄▅⠤⠄▄▅▆▇▇███
rye ⠄⠄▃▄▄▅▅▆▆▇▇███
> w

Your peak passes with a sigh. The radiator ticks, cooling.
01:10 on the spice rack, warm: slumping, 9 high.
Food: dust 1, crumbs 4. Edges: cupboard 9, sill 9 (warm).
The rye is on the next shelf: rising, 14 high, eyeing the larder.
you ⠄⠄▄▅⠤⠄▄▅▆▇▇███⠻⠳
rye ⠄⠄▃▄▄▅▅▆▆▇▇█████
> flop onto the window sill

You dribble over the edge, and end up on the windowsill.
"I am not behind. I am developing flavor," says the rye.
01:20 on the windowsill, warm: flat.
Food: dust 1, oats 6, jam 8. Edges: larder 8, drainer 9.
A loose-lidded tin of sugar here would tip onto the drainer.
The rye is on the next shelf: rising, 16 high, eyeing the larder.
you ⠄⠄▄▅⠤⠄▄▅▆▇▇███⠻⠳⠢⠄
rye ⠄⠄▃▄▄▅▅▆▆▇▇███████
> l

01:20 on the windowsill, warm: flat.
Food: dust 1, oats 6, jam 8. Edges: larder 8, drainer 9.
A loose-lidded tin of sugar here would tip onto the drainer.
The rye is on the next shelf: rising, 16 high, eyeing the larder.
you ⠄⠄▄▅⠤⠄▄▅▆▇▇███⠻⠳⠢⠄
rye ⠄⠄▃▄▄▅▅▆▆▇▇███████
> m

     PLACE    WARMTH     FOOD              EDGES
     rack     warm       crumbs            cupboard 9, sill 9
rye  shelf    cool       jam               sill 5, larder 14
     cupboard cool       crumbs oats flour larder 7
you  sill     warm       oats jam          larder 8, drainer 9
     larder   cool       crumbs oats flour breadbin 9, counter 7
     drainer  cool       crumbs jam flour  counter 7, chair 15
     breadbin hot        jam flour         chair 5
     counter  cool       crumbs jam flour  trolley 8
     chair    cool       crumbs jam flour  bowl 8
     trolley  cool       crumbs oats flour bowl 6
The salt on the next shelf would tip onto the counter.
The salt in the cupboard would tip onto the breadbin.
The sugar on the windowsill would tip onto the drainer.
The salt in the larder would tip onto the chair.
The rye means to go: larder, counter, trolley, bowl.
you ⠄⠄▄▅⠤⠄▄▅▆▇▇███⠻⠳⠢⠄
rye ⠄⠄▃▄▄▅▅▆▆▇▇███████
