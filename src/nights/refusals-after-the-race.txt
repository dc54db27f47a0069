$ tmp/main --seed 2

FIRST TO RISE, kitchen 2

Midnight. You are a sourdough starter, and your lid is loose. Across the dark
kitchen stands the mixing bowl, and whoever is first into it by dawn gets
baked. The rye on the next shelf is already out.

You have no legs. EAT to swell, WAIT for your peak, and SPILL over an edge
that's no higher than you are. Try EAT CRUMBS, or HELP.

00:00 in your jar, hot: flat.
Food: dust 1, crumbs 4, oats 6. Edges: rack 6 (hot), shelf 6.
The rye is on the next shelf: flat, eyeing the windowsill.
you ⠄⠄
rye ⠄⠄
> wait 36

The rye eats the flour. The rye slips a dab under the lid of the salt tin above
the breadbin. The radiator ticks, cooling. A wet slap: the rye lands on the
windowsill. The rye eats the jam. The dishwasher shudders and starts to steam.
POP! A lid goes on the next shelf, and salt hisses down onto the breadbin. The
radiator has gone cold. The cat gets up. The cat turns round twice and settles
on the counter. A wet slap: the rye lands on the drainer. The rye eats the jam.
A wet slap: the rye lands on the counter. The dishwasher drains and stops,
still warm. The rye eats the flour. The rye takes the long flop, and lands in
the mixing bowl. The dishwasher has gone cold.
"Do keep in touch. From the drain," says the rye.

02:50 The rye spreads itself across the bowl. At dawn it becomes something
dense with caraway, and you become something on a sponge. THE RYE WINS.
Your last chance was at 00:40, and your move was: wait.
REWIND to it, or UNDO, RESTART or QUIT.
To play this kitchen again, use --seed 2.
you ⠄⠄⠄⠄⠄⠄⠄⠄⠄⠄⠄⠄⠄⠄⠄⠄⠄⠄⠄⠄⠄⠄⠄⠄⠄⠄⠄⠄⠄⠄⠄⠄⠄⠄⠄⠄
rye ⠄⠄▃▄▄▅▅▆▆▇▇▇⠢⠄▃▄▅▆▆▇▅▄▅▆▇█▇▅▆▇████▇▄
> to the exit

The race is over. REWIND, UNDO, RESTART or QUIT.
you ⠄⠄⠄⠄⠄⠄⠄⠄⠄⠄⠄⠄⠄⠄⠄⠄⠄⠄⠄⠄⠄⠄⠄⠄⠄⠄⠄⠄⠄⠄⠄⠄⠄⠄⠄⠄
rye ⠄⠄▃▄▄▅▅▆▆▇▇▇⠢⠄▃▄▅▆▆▇▅▄▅▆▇█▇▅▆▇████▇▄
> quit my turn

The race is over. REWIND, UNDO, RESTART or QUIT.
you ⠄⠄⠄⠄⠄⠄⠄⠄⠄⠄⠄⠄⠄⠄⠄⠄⠄⠄⠄⠄⠄⠄⠄⠄⠄⠄⠄⠄⠄⠄⠄⠄⠄⠄⠄⠄
rye ⠄⠄▃▄▄▅▅▆▆▇▇▇⠢⠄▃▄▅▆▆▇▅▄▅▆▇█▇▅▆▇████▇▄
> undo to turn 10

You can undo from 1 to 36 turns.
you ⠄⠄⠄⠄⠄⠄⠄⠄⠄⠄⠄⠄⠄⠄⠄⠄⠄⠄⠄⠄⠄⠄⠄⠄⠄⠄⠄⠄⠄⠄⠄⠄⠄⠄⠄⠄
rye ⠄⠄▃▄▄▅▅▆▆▇▇▇⠢⠄▃▄▅▆▆▇▅▄▅▆▇█▇▅▆▇████▇▄
> a turn, undo

You can undo from 1 to 36 turns.
you ⠄⠄⠄⠄⠄⠄⠄⠄⠄⠄⠄⠄⠄⠄⠄⠄⠄⠄⠄⠄⠄⠄⠄⠄⠄⠄⠄⠄⠄⠄⠄⠄⠄⠄⠄⠄
rye ⠄⠄▃▄▄▅▅▆▆▇▇▇⠢⠄▃▄▅▆▆▇▅▄▅▆▇█▇▅▆▇████▇▄
> a turn rewind

The race is over. REWIND, UNDO, RESTART or QUIT.
you ⠄⠄⠄⠄⠄⠄⠄⠄⠄⠄⠄⠄⠄⠄⠄⠄⠄⠄⠄⠄⠄⠄⠄⠄⠄⠄⠄⠄⠄⠄⠄⠄⠄⠄⠄⠄
rye ⠄⠄▃▄▄▅▅▆▆▇▇▇⠢⠄▃▄▅▆▆▇▅▄▅▆▇█▇▅▆▇████▇▄
> smear the larder

The race is over. REWIND, UNDO, RESTART or QUIT.
you ⠄⠄⠄⠄⠄⠄⠄⠄⠄⠄⠄⠄⠄⠄⠄⠄⠄⠄⠄⠄⠄⠄⠄⠄⠄⠄⠄⠄⠄⠄⠄⠄⠄⠄⠄⠄
rye ⠄⠄▃▄▄▅▅▆▆▇▇▇⠢⠄▃▄▅▆▆▇▅▄▅▆▇█▇▅▆▇████▇▄
> cling 2

The race is over. REWIND, UNDO, RESTART or QUIT.
you ⠄⠄⠄⠄⠄⠄⠄⠄⠄⠄⠄⠄⠄⠄⠄⠄⠄⠄⠄⠄⠄⠄⠄⠄⠄⠄⠄⠄⠄⠄⠄⠄⠄⠄⠄⠄
rye ⠄⠄▃▄▄▅▅▆▆▇▇▇⠢⠄▃▄▅▆▆▇▅▄▅▆▇█▇▅▆▇████▇▄
> wait to 5

The race is over. REWIND, UNDO, RESTART or QUIT.
you ⠄⠄⠄⠄⠄⠄⠄⠄⠄⠄⠄⠄⠄⠄⠄⠄⠄⠄⠄⠄⠄⠄⠄⠄⠄⠄⠄⠄⠄⠄⠄⠄⠄⠄⠄⠄
rye ⠄⠄▃▄▄▅▅▆▆▇▇▇⠢⠄▃▄▅▆▆▇▅▄▅▆▇█▇▅▆▇████▇▄
> undo 2 turns

You knock the night back 2 turns, to 02:30.
02:30 in your jar, cool: flat.
Food: dust 1, crumbs 4, oats 6. Edges: rack 6, shelf 6.
The cat stirs. In 3 turns she'll be up, and prowl for 1.
The rye is on the counter: rising, 13 high, eyeing the mixing bowl.
you ⠄⠄⠄⠄⠄⠄⠄⠄⠄⠄⠄⠄⠄⠄⠄⠄⠄⠄⠄⠄⠄⠄⠄⠄⠄⠄⠄⠄⠄⠄⠄⠄
rye ⠄⠄▃▄▄▅▅▆▆▇▇▇⠢⠄▃▄▅▆▆▇▅▄▅▆▇█▇▅▆▇██
> quit the game

You settle where you are, and form a crust. To play this kitchen again, use
--seed 2.
you ⠄⠄⠄⠄⠄⠄⠄⠄⠄⠄⠄⠄⠄⠄⠄⠄⠄⠄⠄⠄⠄⠄⠄⠄⠄⠄⠄⠄⠄⠄⠄⠄
rye ⠄⠄▃▄▄▅▅▆▆▇▇▇⠢⠄▃▄▅▆▆▇▅▄▅▆▇█▇▅▆▇██
