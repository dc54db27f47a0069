$ tmp/main --seed 1 --head-start 3

FIRST TO RISE, kitchen 1

Midnight. You are a sourdough starter, and your lid is loose. Across the dark
kitchen stands the mixing bowl, and whoever is first into it by dawn gets
baked. The rye on the next shelf is already out.

You have no legs. EAT to swell, WAIT for your peak, and SPILL over an edge
that's no higher than you are.

You oversleep by 3 turns.
The rye eats the jam. The rye eats the oats.
00:30 in your jar, hot: flat.
Food: dust 1, crumbs 4, oats 6. Edges: rack 5 (hot), shelf 6.
The rye is on the next shelf: rising, 6 high, eyeing the larder.
you ⠄⠄⠄⠄⠄⠄⠄⠄
rye ⠄⠄▃▄▄▅▅▆
> help

These take a turn, for you, the rye and every dab:
  eat FOOD     Each unit becomes height: 2 a turn if cool, 3 warm, 4 hot.
  wait [N]     Keep rising, or slump by 2. With N, it stops at your peak.
  spill PLACE  Once you've stopped rising, and are as high as the edge.
               At your PEAK you keep any spare height. Later, you lose it.
  cling        Hold your peak while the cat prowls. Twice in each place.
  smear        While rising, give 2 food to a dab. In 3 to 6 turns it peaks,
               and pops any tin there. Salt flattens whoever it hits, and
               slows that place to 1 a turn. Sugar speeds it up by 2.
These are free:
  sniff [dab, PLACE, rye or me]   How near it is to its peak.
  listen       Where the warmth is going.
  map          Every edge, snack and tin ahead, and the rye's route.
  undo [N]     Take back your last line that spent time, or N turns.
  restart      Take back every turn that you've played.
  rewind       Go back to your last chance of beating the rye.
  look, hint, help, quit
The strokes show the night so far: fat is rising, and dry is slumped.
you ⠄⠄⠄⠄⠄⠄⠄⠄
rye ⠄⠄▃▄▄▅▅▆
> eat oats

You fold yourself around the oats.
"They named you a pun, I hear," says the rye.
00:40 in your jar, hot: rising, 4 high, due to peak at 6 in 1 turn.
Food: dust 1, crumbs 4. Edges: rack 5 (hot), shelf 6.
The rye is on the next shelf: rising, 8 high, eyeing the larder.
you ⠄⠄⠄⠄⠄⠄⠄⠄▄▅
rye ⠄⠄▃▄▄▅▅▆▆▇
> the restart

That's beyond a starter. Try EAT, WAIT, SPILL, CLING, SMEAR, SNIFF or HELP.
you ⠄⠄⠄⠄⠄⠄⠄⠄▄▅
rye ⠄⠄▃▄▄▅▅▆▆▇
> restart

You knock the night back 1 turn, to 00:30.
00:30 in your jar, hot: flat.
Food: dust 1, crumbs 4, oats 6. Edges: rack 5 (hot), shelf 6.
The rye is on the next shelf: rising, 6 high, eyeing the larder.
you ⠄⠄⠄⠄⠄⠄⠄⠄
rye ⠄⠄▃▄▄▅▅▆
