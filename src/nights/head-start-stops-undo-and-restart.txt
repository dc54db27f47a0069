$ tmp/main --seed 6 --head-start 1

FIRST TO RISE, kitchen 6

Midnight. You are a sourdough starter, and your lid is loose. Across the dark
kitchen stands the mixing bowl, and whoever is first into it by dawn gets
baked. The rye on the next shelf is already out.

You have no legs. EAT to swell, WAIT for your peak, and SPILL over an edge
that's no higher than you are.

You oversleep by 1 turn.
The rye eats the jam.
00:10 in your jar, hot: flat.
Food: dust 1, crumbs 4, oats 6. Edges: rack 6 (hot), shelf 6.
The rye is on the next shelf: rising, 2 high, eyeing the windowsill.
you ⠄⠄⠄⠄
rye ⠄⠄▃▄
> undo

The night has only just begun.
you ⠄⠄⠄⠄
rye ⠄⠄▃▄
> restart

The night has only just begun.
you ⠄⠄⠄⠄
rye ⠄⠄▃▄
> undo 5

The night has only just begun.
you ⠄⠄⠄⠄
rye ⠄⠄▃▄
> rewind

Nothing is lost yet.
you ⠄⠄⠄⠄
rye ⠄⠄▃▄
> eat oats

You fold yourself around the oats.
"Eat up. Pancakes need the calories," says the rye.
00:20 in your jar, hot: rising, 4 high, due to peak at 6 in 1 turn.
Food: dust 1, crumbs 4. Edges: rack 6 (hot), shelf 6.
The rye is on the next shelf: rising, 4 high, eyeing the windowsill.
you ⠄⠄⠄⠄▄▅
rye ⠄⠄▃▄▄▅
> wait

You wait. Bubbles tick.
00:30 in your jar, hot: at PEAK, 6 high.
Food: dust 1, crumbs 4. Edges: rack 6 (hot), shelf 6.
The rye is on the next shelf: rising, 6 high, eyeing the windowsill.
you ⠄⠄⠄⠄▄▅▅▆
rye ⠄⠄▃▄▄▅▅▆
> undo 36

You knock the night back 2 turns, to 00:10.
00:10 in your jar, hot: flat.
Food: dust 1, crumbs 4, oats 6. Edges: rack 6 (hot), shelf 6.
The rye is on the next shelf: rising, 2 high, eyeing the windowsill.
you ⠄⠄⠄⠄
rye ⠄⠄▃▄
> undo

The night has only just begun.
you ⠄⠄⠄⠄
rye ⠄⠄▃▄
