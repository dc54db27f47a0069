$ tmp/main --seed 1

FIRST TO RISE, kitchen 1

Midnight. You are a sourdough starter, and your lid is loose. Across the dark
kitchen stands the mixing bowl, and whoever is first into it by dawn gets
baked. The rye on the next shelf is already out.

You have no legs. EAT to swell, WAIT for your peak, and SPILL over an edge
that's no higher than you are. Try EAT CRUMBS, or HELP.

00:00 in your jar, hot: flat.
Food: dust 1, crumbs 4, oats 6. Edges: rack 5 (hot), shelf 6.
The rye is on the next shelf: flat, eyeing the larder.
you ⠄⠄
rye ⠄⠄
> cling 2

That's one turn at a time, and only where you are. Type CLING by itself.
you ⠄⠄
rye ⠄⠄
> eat oats

You fold yourself around the oats. The rye eats the jam.
"They named you a pun, I hear," says the rye.
00:10 in your jar, hot: rising, 4 high, due to peak at 6 in 1 turn.
Food: dust 1, crumbs 4. Edges: rack 5 (hot), shelf 6.
The rye is on the next shelf: rising, 2 high, eyeing the larder.
you ⠄⠄▄▅
rye ⠄⠄▃▄
> wait

The rye eats the oats.
00:20 in your jar, hot: at PEAK, 6 high.
Food: dust 1, crumbs 4. Edges: rack 5 (hot), shelf 6.
The rye is on the next shelf: rising, 4 high, eyeing the larder.
you ⠄⠄▄▅▅▆
rye ⠄⠄▃▄▄▅
> cling 2

That's one turn at a time, and only where you are. Type CLING by itself.
you ⠄⠄▄▅▅▆
rye ⠄⠄▃▄▄▅
> hold tight

That's one turn at a time, and only where you are. Type CLING by itself.
you ⠄⠄▄▅▅▆
rye ⠄⠄▃▄▄▅
> cling to the rack

That's one turn at a time, and only where you are. Type CLING by itself.
you ⠄⠄▄▅▅▆
rye ⠄⠄▃▄▄▅
> cling to the edge of my jar

You cling to the edge, quivering.
00:30 in your jar, hot: at PEAK, 6 high.
Food: dust 1, crumbs 4. Edges: rack 5 (hot), shelf 6.
The rye is on the next shelf: rising, 6 high, eyeing the larder.
you ⠄⠄▄▅▅▆▆▆
rye ⠄⠄▃▄▄▅▅▆
> hold on

You cling to the edge, quivering.
00:40 in your jar, hot: at PEAK, 6 high.
Food: dust 1, crumbs 4. Edges: rack 5 (hot), shelf 6.
The rye is on the next shelf: rising, 8 high, eyeing the larder.
you ⠄⠄▄▅▅▆▆▆▆▆
rye ⠄⠄▃▄▄▅▅▆▆▇
> cling here

Your grip is spent, until you land somewhere new.
you ⠄⠄▄▅▅▆▆▆▆▆
rye ⠄⠄▃▄▄▅▅▆▆▇
> undo

You knock the night back 1 turn, to 00:30.
00:30 in your jar, hot: at PEAK, 6 high.
Food: dust 1, crumbs 4. Edges: rack 5 (hot), shelf 6.
The rye is on the next shelf: rising, 6 high, eyeing the larder.
you ⠄⠄▄▅▅▆▆▆
rye ⠄⠄▃▄▄▅▅▆
