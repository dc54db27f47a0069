$ tmp/main --seed 1

FIRST TO RISE, kitchen 1

Midnight. You are a sourdough starter, and your lid is loose. Across the dark
kitchen stands the mixing bowl, and whoever is first into it by dawn gets
baked. The rye on the next shelf is already out.

You have no legs. EAT to swell, WAIT for your peak, and SPILL over an edge
that's no higher than you are. Try EAT CRUMBS, or HELP.

00:00 in your jar, hot: flat.
Food: dust 1, crumbs 4, oats 6. Edges: rack 5 (hot), shelf 6.
The rye is on the next shelf: flat, eyeing the larder.
you ⠄⠄
rye ⠄⠄
> wait 12

The rye eats the jam. The rye eats the oats. The radiator ticks, cooling. The
rye takes the long flop, and lands in the larder. The cat gets up. The cat
turns round twice and settles in the larder. The rye eats the oats. The
dishwasher shudders and starts to steam. A wet slap: the rye lands in the
breadbin. The radiator has gone cold.
"Hold still. Try to look like hummus," says the rye.
02:00 in your jar, cool: flat.
Food: dust 1, crumbs 4, oats 6. Edges: rack 5, shelf 6.
The rye is in the breadbin: flat, eyeing the mixing bowl.
you ⠄⠄⠄⠄⠄⠄⠄⠄⠄⠄⠄⠄⠄⠄⠄⠄⠄⠄⠄⠄⠄⠄⠄⠄⠄⠄
rye ⠄⠄▃▄▄▅▅▆▆▇▇█████⠖⠄⠄⠄▄▅▅▆⠤⠄
> undo to turn 10

You can undo from 1 to 36 turns.
you ⠄⠄⠄⠄⠄⠄⠄⠄⠄⠄⠄⠄⠄⠄⠄⠄⠄⠄⠄⠄⠄⠄⠄⠄⠄⠄
rye ⠄⠄▃▄▄▅▅▆▆▇▇█████⠖⠄⠄⠄▄▅▅▆⠤⠄
> undo to 10

You can undo from 1 to 36 turns.
you ⠄⠄⠄⠄⠄⠄⠄⠄⠄⠄⠄⠄⠄⠄⠄⠄⠄⠄⠄⠄⠄⠄⠄⠄⠄⠄
rye ⠄⠄▃▄▄▅▅▆▆▇▇█████⠖⠄⠄⠄▄▅▅▆⠤⠄
> undo turn 10

You can undo from 1 to 36 turns.
you ⠄⠄⠄⠄⠄⠄⠄⠄⠄⠄⠄⠄⠄⠄⠄⠄⠄⠄⠄⠄⠄⠄⠄⠄⠄⠄
rye ⠄⠄▃▄▄▅▅▆▆▇▇█████⠖⠄⠄⠄▄▅▅▆⠤⠄
> a turn, undo

You can undo from 1 to 36 turns.
you ⠄⠄⠄⠄⠄⠄⠄⠄⠄⠄⠄⠄⠄⠄⠄⠄⠄⠄⠄⠄⠄⠄⠄⠄⠄⠄
rye ⠄⠄▃▄▄▅▅▆▆▇▇█████⠖⠄⠄⠄▄▅▅▆⠤⠄
> the undo 2

You can undo from 1 to 36 turns.
you ⠄⠄⠄⠄⠄⠄⠄⠄⠄⠄⠄⠄⠄⠄⠄⠄⠄⠄⠄⠄⠄⠄⠄⠄⠄⠄
rye ⠄⠄▃▄▄▅▅▆▆▇▇█████⠖⠄⠄⠄▄▅▅▆⠤⠄
> a turn rewind

That's beyond a starter. Try EAT, WAIT, SPILL, CLING, SMEAR, SNIFF or HELP.
you ⠄⠄⠄⠄⠄⠄⠄⠄⠄⠄⠄⠄⠄⠄⠄⠄⠄⠄⠄⠄⠄⠄⠄⠄⠄⠄
rye ⠄⠄▃▄▄▅▅▆▆▇▇█████⠖⠄⠄⠄▄▅▅▆⠤⠄
> the restart

That's beyond a starter. Try EAT, WAIT, SPILL, CLING, SMEAR, SNIFF or HELP.
you ⠄⠄⠄⠄⠄⠄⠄⠄⠄⠄⠄⠄⠄⠄⠄⠄⠄⠄⠄⠄⠄⠄⠄⠄⠄⠄
rye ⠄⠄▃▄▄▅▅▆▆▇▇█████⠖⠄⠄⠄▄▅▅▆⠤⠄
> Undo 2 turns.

You knock the night back 2 turns, to 01:40.
01:40 in your jar, warm: flat.
Food: dust 1, crumbs 4, oats 6. Edges: rack 5 (warm), shelf 6.
The rye is in the larder: rising, 4 high, eyeing the breadbin.
you ⠄⠄⠄⠄⠄⠄⠄⠄⠄⠄⠄⠄⠄⠄⠄⠄⠄⠄⠄⠄⠄⠄
rye ⠄⠄▃▄▄▅▅▆▆▇▇█████⠖⠄⠄⠄▄▅
> undo 1 turn

You knock the night back 1 turn, to 01:30.
01:30 in your jar, warm: flat.
Food: dust 1, crumbs 4, oats 6. Edges: rack 5 (warm), shelf 6.
The rye is in the larder: flat, eyeing the breadbin.
you ⠄⠄⠄⠄⠄⠄⠄⠄⠄⠄⠄⠄⠄⠄⠄⠄⠄⠄⠄⠄
rye ⠄⠄▃▄▄▅▅▆▆▇▇█████⠖⠄⠄⠄
> rewind!

You knock the night back 4 turns, to 00:50.
00:50 in your jar, hot: flat.
Food: dust 1, crumbs 4, oats 6. Edges: rack 5 (hot), shelf 6.
The cat stirs. In 3 turns she'll be up, and prowl for 1.
The rye is on the next shelf: rising, 10 high, eyeing the larder.
you ⠄⠄⠄⠄⠄⠄⠄⠄⠄⠄⠄⠄
rye ⠄⠄▃▄▄▅▅▆▆▇▇█
> q game

You settle where you are, and form a crust. To play this kitchen again, use
--seed 1.
you ⠄⠄⠄⠄⠄⠄⠄⠄⠄⠄⠄⠄
rye ⠄⠄▃▄▄▅▅▆▆▇▇█
> look
