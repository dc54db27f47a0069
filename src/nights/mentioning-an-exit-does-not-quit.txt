$ tmp/main --seed 1

FIRST TO RISE, kitchen 1

Midnight. You are a sourdough starter, and your lid is loose. Across the dark
kitchen stands the mixing bowl, and whoever is first into it by dawn gets
baked. The rye on the next shelf is already out.

You have no legs. EAT to swell, WAIT for your peak, and SPILL over an edge
that's no higher than you are. Try EAT CRUMBS, or HELP.

00:00 in your jar, hot: flat.
Food: dust 1, crumbs 4, oats 6. Edges: rack 5 (hot), shelf 6.
The rye is on the next shelf: flat, eyeing the larder.
you ⠄⠄
rye ⠄⠄
> eat oats

You fold yourself around the oats. The rye eats the jam.
"They named you a pun, I hear," says the rye.
00:10 in your jar, hot: rising, 4 high, due to peak at 6 in 1 turn.
Food: dust 1, crumbs 4. Edges: rack 5 (hot), shelf 6.
The rye is on the next shelf: rising, 2 high, eyeing the larder.
you ⠄⠄▄▅
rye ⠄⠄▃▄
> to the exit

To leave a place, SPILL. To give up the night, type QUIT by itself.
you ⠄⠄▄▅
rye ⠄⠄▃▄
> quit my turn

To leave a place, SPILL. To give up the night, type QUIT by itself.
you ⠄⠄▄▅
rye ⠄⠄▃▄
> exit over

To leave a place, SPILL. To give up the night, type QUIT by itself.
you ⠄⠄▄▅
rye ⠄⠄▃▄
> quit game turn

To leave a place, SPILL. To give up the night, type QUIT by itself.
you ⠄⠄▄▅
rye ⠄⠄▃▄
> wait

The rye eats the oats.
00:20 in your jar, hot: at PEAK, 6 high.
Food: dust 1, crumbs 4. Edges: rack 5 (hot), shelf 6.
The rye is on the next shelf: rising, 4 high, eyeing the larder.
you ⠄⠄▄▅▅▆
rye ⠄⠄▃▄▄▅
> Exit the game!

You settle where you are, and form a crust. To play this kitchen again, use
--seed 1.
you ⠄⠄▄▅▅▆
rye ⠄⠄▃▄▄▅
> look
