$ tmp/main --seed 2

FIRST TO RISE, kitchen 2

Midnight. You are a sourdough starter, and your lid is loose. Across the dark
kitchen stands the mixing bowl, and whoever is first into it by dawn gets
baked. The rye on the next shelf is already out.

You have no legs. EAT to swell, WAIT for your peak, and SPILL over an edge
that's no higher than you are. Try EAT CRUMBS, or HELP.

00:00 in your jar, hot: flat.
Food: dust 1, crumbs 4, oats 6. Edges: rack 6 (hot), shelf 6.
The rye is on the next shelf: flat, eyeing the windowsill.
you ⠄⠄
rye ⠄⠄
> wait 36

The rye eats the flour. The rye slips a dab under the lid of the salt tin above
the breadbin. The radiator ticks, cooling. A wet slap: the rye lands on the
windowsill. The rye eats the jam. The dishwasher shudders and starts to steam.
POP! A lid goes on the next shelf, and salt hisses down onto the breadbin. The
radiator has gone cold. The cat gets up. The cat turns round twice and settles
on the counter. A wet slap: the rye lands on the drainer. The rye eats the jam.
A wet slap: the rye lands on the counter. The dishwasher drains and stops,
still warm. The rye eats the flour. The rye takes the long flop, and lands in
the mixing bowl. The dishwasher has gone cold.
"Do keep in touch. From the drain," says the rye.

02:50 The rye spreads itself across the bowl. At dawn it becomes something
dense with caraway, and you become something on a sponge. THE RYE WINS.
Your last chance was at 00:40, and your move was: wait.
REWIND to it, or UNDO, RESTART or QUIT.
To play this kitchen again, use --seed 2.
you ⠄⠄⠄⠄⠄⠄⠄⠄⠄⠄⠄⠄⠄⠄⠄⠄⠄⠄⠄⠄⠄⠄⠄⠄⠄⠄⠄⠄⠄⠄⠄⠄⠄⠄⠄⠄
rye ⠄⠄▃▄▄▅▅▆▆▇▇▇⠢⠄▃▄▅▆▆▇▅▄▅▆▇█▇▅▆▇████▇▄
> eat oats

The race is over. REWIND, UNDO, RESTART or QUIT.
you ⠄⠄⠄⠄⠄⠄⠄⠄⠄⠄⠄⠄⠄⠄⠄⠄⠄⠄⠄⠄⠄⠄⠄⠄⠄⠄⠄⠄⠄⠄⠄⠄⠄⠄⠄⠄
rye ⠄⠄▃▄▄▅▅▆▆▇▇▇⠢⠄▃▄▅▆▆▇▅▄▅▆▇█▇▅▆▇████▇▄
> hint

The race is over. REWIND, UNDO, RESTART or QUIT.
you ⠄⠄⠄⠄⠄⠄⠄⠄⠄⠄⠄⠄⠄⠄⠄⠄⠄⠄⠄⠄⠄⠄⠄⠄⠄⠄⠄⠄⠄⠄⠄⠄⠄⠄⠄⠄
rye ⠄⠄▃▄▄▅▅▆▆▇▇▇⠢⠄▃▄▅▆▆▇▅▄▅▆▇█▇▅▆▇████▇▄
>

The race is over. REWIND, UNDO, RESTART or QUIT.
you ⠄⠄⠄⠄⠄⠄⠄⠄⠄⠄⠄⠄⠄⠄⠄⠄⠄⠄⠄⠄⠄⠄⠄⠄⠄⠄⠄⠄⠄⠄⠄⠄⠄⠄⠄⠄
rye ⠄⠄▃▄▄▅▅▆▆▇▇▇⠢⠄▃▄▅▆▆▇▅▄▅▆▇█▇▅▆▇████▇▄
> rewind

You knock the night back 13 turns, to 00:40.
00:40 in your jar, warm: flat.
Food: dust 1, crumbs 4, oats 6. Edges: rack 6 (warm), shelf 6.
The rye is on the next shelf: rising, 8 high, eyeing the windowsill.
you ⠄⠄⠄⠄⠄⠄⠄⠄⠄⠄
rye ⠄⠄▃▄▄▅▅▆▆▇
> rewind

Nothing is lost yet.
you ⠄⠄⠄⠄⠄⠄⠄⠄⠄⠄
rye ⠄⠄▃▄▄▅▅▆▆▇
> wait 36

A wet slap: the rye lands on the windowsill. The rye eats the jam. The
dishwasher shudders and starts to steam. POP! A lid goes on the next shelf, and
salt hisses down onto the breadbin. The radiator has gone cold. The cat gets
up. The cat turns round twice and settles on the counter. A wet slap: the rye
lands on the drainer. The rye eats the jam. A wet slap: the rye lands on the
counter. The dishwasher drains and stops, still warm. The rye eats the flour.
The rye takes the long flop, and lands in the mixing bowl. The dishwasher has
gone cold.
"I would say well played, but I was watching," says the rye.

02:50 The rye spreads itself across the bowl. At dawn it becomes something
dense with caraway, and you become something on a sponge. THE RYE WINS.
Your last chance was at 00:40, and your move was: wait.
REWIND to it, or UNDO, RESTART or QUIT.
To play this kitchen again, use --seed 2.
you ⠄⠄⠄⠄⠄⠄⠄⠄⠄⠄⠄⠄⠄⠄⠄⠄⠄⠄⠄⠄⠄⠄⠄⠄⠄⠄⠄⠄⠄⠄⠄⠄⠄⠄⠄⠄
rye ⠄⠄▃▄▄▅▅▆▆▇▇▇⠢⠄▃▄▅▆▆▇▅▄▅▆▇█▇▅▆▇████▇▄
> restart

You knock the night back 17 turns, to 00:00.
00:00 in your jar, hot: flat.
Food: dust 1, crumbs 4, oats 6. Edges: rack 6 (hot), shelf 6.
The rye is on the next shelf: flat, eyeing the windowsill.
you ⠄⠄
rye ⠄⠄
> quit

You settle where you are, and form a crust. To play this kitchen again, use
--seed 2.
you ⠄⠄
rye ⠄⠄
> look
