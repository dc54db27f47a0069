$ tmp/main --seed 17 --head-start 4

FIRST TO RISE, kitchen 17

Midnight. You are a sourdough starter, and your lid is loose. Across the dark
kitchen stands the mixing bowl, and whoever is first into it by dawn gets
baked. The rye on the next shelf is already out.

You have no legs. EAT to swell, WAIT for your peak, and SPILL over an edge
that's no higher than you are.

You oversleep by 2 turns. Any longer, and this kitchen couldn't be won.
The rye eats the jam. The rye slips a dab under the lid of the salt tin above
the larder.
"A little something for those who come after," says the rye.
00:20 in your jar, hot: flat.
Food: dust 1, crumbs 4, oats 6. Edges: rack 4 (hot), shelf 6.
The cat stirs. In 3 turns she'll be up, and prowl for 2.
The rye is on the next shelf: rising, 4 high, eyeing the windowsill.
you ⠄⠄⠄⠄⠄⠄
rye ⠄⠄▃▄▄▅
> undo

The night has only just begun.
you ⠄⠄⠄⠄⠄⠄
rye ⠄⠄▃▄▄▅
> wait

You wait. Bubbles tick.
00:30 in your jar, hot: flat.
Food: dust 1, crumbs 4, oats 6. Edges: rack 4 (hot), shelf 6.
The cat stirs. In 2 turns she'll be up, and prowl for 2.
The rye is on the next shelf: at PEAK, 6 high, eyeing the windowsill.
you ⠄⠄⠄⠄⠄⠄⠄⠄
rye ⠄⠄▃▄▄▅▅▆
> hint

The rye can't be beaten from here. REWIND to your last chance.
you ⠄⠄⠄⠄⠄⠄⠄⠄
rye ⠄⠄▃▄▄▅▅▆
> rewind

You knock the night back 1 turn, to 00:20.
00:20 in your jar, hot: flat.
Food: dust 1, crumbs 4, oats 6. Edges: rack 4 (hot), shelf 6.
The cat stirs. In 3 turns she'll be up, and prowl for 2.
The rye is on the next shelf: rising, 4 high, eyeing the windowsill.
you ⠄⠄⠄⠄⠄⠄
rye ⠄⠄▃▄▄▅
> restart

The night has only just begun.
you ⠄⠄⠄⠄⠄⠄
rye ⠄⠄▃▄▄▅
> quit

You settle where you are, and form a crust. To play this kitchen again, use
--seed 17 --head-start 2.
you ⠄⠄⠄⠄⠄⠄
rye ⠄⠄▃▄▄▅
