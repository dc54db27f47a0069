$ tmp/main --seed 1

FIRST TO RISE, kitchen 1

Midnight. You are a sourdough starter, and your lid is loose. Across the dark
kitchen stands the mixing bowl, and whoever is first into it by dawn gets
baked. The rye on the next shelf is already out.

You have no legs. EAT to swell, WAIT for your peak, and SPILL over an edge
that's no higher than you are. Try EAT CRUMBS, or HELP.

00:00 in your jar, hot: flat.
Food: dust 1, crumbs 4, oats 6. Edges: rack 5 (hot), shelf 6.
The rye is on the next shelf: flat, eyeing the larder.
you ⠄⠄
rye ⠄⠄
> listen

The radiator (jar, rack, sill) is hot for 7 turns, then warm for 5.
The dishwasher (drainer, counter) starts in 11 turns: hot for 4, warm for 4.
The cat is asleep in the breadbin, and keeps it hot for 8 turns.
She'll settle in the larder in 9 turns, and stay for 9.
Dawn is in 36 turns.
you ⠄⠄
rye ⠄⠄
> wait 7

The rye eats the jam. The rye eats the oats. The radiator ticks, cooling.
01:10 in your jar, warm: flat.
Food: dust 1, crumbs 4, oats 6. Edges: rack 5 (warm), shelf 6.
The cat stirs. In 1 turn she'll be up, and prowl for 1.
The rye is on the next shelf: at PEAK, 14 high, eyeing the larder.
you ⠄⠄⠄⠄⠄⠄⠄⠄⠄⠄⠄⠄⠄⠄⠄⠄
rye ⠄⠄▃▄▄▅▅▆▆▇▇█████
> listen

The radiator (jar, rack, sill) is warm for 5 turns.
The dishwasher (drainer, counter) starts in 4 turns: hot for 4, warm for 4.
The cat is asleep in the breadbin, and keeps it hot for 1 turn.
She'll settle in the larder in 2 turns, and stay for 9.
Dawn is in 29 turns.
you ⠄⠄⠄⠄⠄⠄⠄⠄⠄⠄⠄⠄⠄⠄⠄⠄
rye ⠄⠄▃▄▄▅▅▆▆▇▇█████
> wait

The rye takes the long flop, and lands in the larder. The cat gets up.
"Hold still. Try to look like hummus," says the rye.
01:20 in your jar, warm: flat.
Food: dust 1, crumbs 4, oats 6. Edges: rack 5 (warm), shelf 6.
The cat is prowling for 1 turn: no eating or spilling.
The rye is in the larder: flat, eyeing the breadbin.
you ⠄⠄⠄⠄⠄⠄⠄⠄⠄⠄⠄⠄⠄⠄⠄⠄⠄⠄
rye ⠄⠄▃▄▄▅▅▆▆▇▇█████⠖⠄
> eat oats

Not while the cat is up. She licks anything that moves. WAIT.
you ⠄⠄⠄⠄⠄⠄⠄⠄⠄⠄⠄⠄⠄⠄⠄⠄⠄⠄
rye ⠄⠄▃▄▄▅▅▆▆▇▇█████⠖⠄
> listen

The radiator (jar, rack, sill) is warm for 4 turns.
The dishwasher (drainer, counter) starts in 3 turns: hot for 4, warm for 4.
The cat is prowling.
She'll settle in the larder in 1 turn, and stay for 9.
Dawn is in 28 turns.
you ⠄⠄⠄⠄⠄⠄⠄⠄⠄⠄⠄⠄⠄⠄⠄⠄⠄⠄
rye ⠄⠄▃▄▄▅▅▆▆▇▇█████⠖⠄
> wait 4

The cat turns round twice and settles in the larder. The rye eats the oats. The
dishwasher shudders and starts to steam. A wet slap: the rye lands in the
breadbin. The radiator has gone cold.
"I was sour before you were flour," says the rye.
02:00 in your jar, cool: flat.
Food: dust 1, crumbs 4, oats 6. Edges: rack 5, shelf 6.
The rye is in the breadbin: flat, eyeing the mixing bowl.
you ⠄⠄⠄⠄⠄⠄⠄⠄⠄⠄⠄⠄⠄⠄⠄⠄⠄⠄⠄⠄⠄⠄⠄⠄⠄⠄
rye ⠄⠄▃▄▄▅▅▆▆▇▇█████⠖⠄⠄⠄▄▅▅▆⠤⠄
> listen

The radiator (jar, rack, sill) is done for the night.
The dishwasher (drainer, counter) is hot for 3 turns, then warm for 4.
The cat is asleep in the larder, and keeps it hot for 6 turns.
She'll settle on the chair in 8 turns, and stay for 5.
Dawn is in 24 turns.
you ⠄⠄⠄⠄⠄⠄⠄⠄⠄⠄⠄⠄⠄⠄⠄⠄⠄⠄⠄⠄⠄⠄⠄⠄⠄⠄
rye ⠄⠄▃▄▄▅▅▆▆▇▇█████⠖⠄⠄⠄▄▅▅▆⠤⠄
> wait 4

The rye eats the flour. The rye eats the crumbs. The dishwasher drains and
stops, still warm.
02:40 in your jar, cool: flat.
Food: dust 1, crumbs 4, oats 6. Edges: rack 5, shelf 6.
The cat stirs. In 2 turns she'll be up, and prowl for 2.
The rye is in the breadbin: rising, 8 high, eyeing the mixing bowl.
you ⠄⠄⠄⠄⠄⠄⠄⠄⠄⠄⠄⠄⠄⠄⠄⠄⠄⠄⠄⠄⠄⠄⠄⠄⠄⠄⠄⠄⠄⠄⠄⠄⠄⠄
rye ⠄⠄▃▄▄▅▅▆▆▇▇█████⠖⠄⠄⠄▄▅▅▆⠤⠄▃▄▄▅▅▆▆▇
> listen

The radiator (jar, rack, sill) is done for the night.
The dishwasher (drainer, counter) is warm for 3 turns.
The cat is asleep in the larder, and keeps it hot for 2 turns.
She'll settle on the chair in 4 turns, and stay for 5.
Dawn is in 20 turns.
you ⠄⠄⠄⠄⠄⠄⠄⠄⠄⠄⠄⠄⠄⠄⠄⠄⠄⠄⠄⠄⠄⠄⠄⠄⠄⠄⠄⠄⠄⠄⠄⠄⠄⠄
rye ⠄⠄▃▄▄▅▅▆▆▇▇█████⠖⠄⠄⠄▄▅▅▆⠤⠄▃▄▄▅▅▆▆▇
