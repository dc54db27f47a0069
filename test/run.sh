#!/bin/sh
# The built program starts, plays a turn, and gives the same night for the same seed.
set -e

printf 'eat crumbs\nmap\nwait 36\nwait 36\n' > moves
"$PROGRAM" --seed 1 < moves > first
"$PROGRAM" --seed 1 < moves > second
cmp first second
grep -q 'THE RYE WINS' first
