$ tmp/main --seed 3 --head-start 4

FIRST TO RISE, kitchen 3

Midnight. You are a sourdough starter, and your lid is loose. Across the dark
kitchen stands the mixing bowl, and whoever is first into it by dawn gets
baked. The rye on the next shelf is already out.

You have no legs. EAT to swell, WAIT for your peak, and SPILL over an edge
that's no higher than you are.

You oversleep by 4 turns.
The rye eats the flour.
00:40 in your jar, hot: flat.
Food: dust 1, crumbs 4, oats 6. Edges: rack 5 (hot), shelf 6.
The rye is on the next shelf: rising, 8 high, eyeing the windowsill.
you ⠄⠄⠄⠄⠄⠄⠄⠄⠄⠄
rye ⠄⠄▃▄▄▅▅▆▆▇
> wait 36

The radiator ticks, cooling. A wet slap: the rye lands on the windowsill. The
rye eats dust. The cat gets up. The rye clings on. The radiator has gone cold.
The cat turns round twice and settles on the chair. A wet slap: the rye lands
in the larder. The rye eats the oats. The rye eats the crumbs. The dishwasher
shudders and starts to steam. The rye eats dust. The rye eats dust. The cat
gets up. The rye clings on. The rye clings on. The cat turns round twice and
settles on the trolley. The rye eats dust. The dishwasher drains and stops,
still warm. The rye takes the long flop, and lands on the chair. The rye eats
the oats. The dishwasher has gone cold. A wet slap: the rye lands in the mixing
bowl.
"I would say well played, but I was watching," says the rye.

04:10 The rye spreads itself across the bowl. At dawn it becomes something
dense with caraway, and you become something on a sponge. THE RYE WINS.
Your last chance was at 01:10, and your move was: wait.
REWIND to it, or UNDO, RESTART or QUIT.
To play this kitchen again, use --seed 3 --head-start 4.
you ⠄⠄⠄⠄⠄⠄⠄⠄⠄⠄⠄⠄⠄⠄⠄⠄⠄⠄⠄⠄⠄⠄⠄⠄⠄⠄⠄⠄⠄⠄⠄⠄⠄⠄⠄⠄⠄⠄⠄⠄⠄⠄⠄⠄⠄⠄⠄⠄⠄⠄⠄⠄
rye ⠄⠄▃▄▄▅▅▆▆▇▇███▆▅▅▅▅▅⠤⠄▃▄▄▅▅▆▆▇▇███████████⠖⠄▃▄▄▅▅▆▄▃
> look

The race is over. REWIND, UNDO, RESTART or QUIT.
you ⠄⠄⠄⠄⠄⠄⠄⠄⠄⠄⠄⠄⠄⠄⠄⠄⠄⠄⠄⠄⠄⠄⠄⠄⠄⠄⠄⠄⠄⠄⠄⠄⠄⠄⠄⠄⠄⠄⠄⠄⠄⠄⠄⠄⠄⠄⠄⠄⠄⠄⠄⠄
rye ⠄⠄▃▄▄▅▅▆▆▇▇███▆▅▅▅▅▅⠤⠄▃▄▄▅▅▆▆▇▇███████████⠖⠄▃▄▄▅▅▆▄▃
> rewind

You knock the night back 18 turns, to 01:10.
01:10 in your jar, warm: flat.
Food: dust 1, crumbs 4, oats 6. Edges: rack 5 (warm), shelf 6.
The cat stirs. In 1 turn she'll be up, and prowl for 1.
The rye is on the windowsill: at PEAK, 4 high, eyeing the larder.
you ⠄⠄⠄⠄⠄⠄⠄⠄⠄⠄⠄⠄⠄⠄⠄⠄
rye ⠄⠄▃▄▄▅▅▆▆▇▇███▆▅
> undo

You knock the night back 3 turns, to 00:40.
00:40 in your jar, hot: flat.
Food: dust 1, crumbs 4, oats 6. Edges: rack 5 (hot), shelf 6.
The rye is on the next shelf: rising, 8 high, eyeing the windowsill.
you ⠄⠄⠄⠄⠄⠄⠄⠄⠄⠄
rye ⠄⠄▃▄▄▅▅▆▆▇
> undo

The night has only just begun.
you ⠄⠄⠄⠄⠄⠄⠄⠄⠄⠄
rye ⠄⠄▃▄▄▅▅▆▆▇
