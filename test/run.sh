#!/bin/sh
# The built program starts, plays a turn, and gives the same night for the same seed.
set -e

printf 'eat crumbs\nmap\nwait 36\nwait 36\n' > moves
"$PROGRAM" --seed 1 < moves > first
"$PROGRAM" --seed 1 < moves > second
cmp first second
grep -q 'THE RYE WINS' first

# A kitchen that's picked for you allows the whole head start, though one seed in three doesn't.
for _ in $(seq 25); do
  "$PROGRAM" --head-start 4 < /dev/null > opening
  grep -qxF 'You oversleep by 4 turns.' opening
done

# A huge line and one that isn't UTF-8 are just nonsense, and the game goes on.
{ head -c 10000000 /dev/zero | tr '\0' 'x'; printf '\n\377\376\neat crumbs\n'; } > noise
"$PROGRAM" --seed 1 < noise > answers
test "$(grep -c "beyond a starter" answers)" = 2
grep -q '^00:10 in your jar' answers

# Lines of two million words are still read to their ends, and none of them takes a turn.
long_line() { printf '%s ' "$1"; yes "$2" | head -n 2000000 | tr '\n' ' '; echo "$3"; }
{
  long_line quit the game
  long_line undo turn 1
  long_line wait for 'turn 5'
  long_line smear jar larder
  long_line cling j ar
} > rambling
"$PROGRAM" --seed 1 < rambling > answers
test "$(grep -c -e 'by itself\.$' -e 'from 1 to 36 turns\.$' answers)" = 5
test "$(tail -n 1 answers)" = 'rye ⠄⠄'

# Input that can't be read, such as a folder, gives a message and exit code 2.
status=0
"$PROGRAM" --seed 1 < . > /dev/null 2> complaint || status=$?
test "$status" = 2
grep -q '^first-to-rise: ' complaint

# A reader that goes away ends it quietly, with 141.
yes help | head -n 5000 > pleas
{ "$PROGRAM" --seed 1 < pleas 2> complaint || echo $? > code; } | head -n 1 > /dev/null
test "$(cat code)" = 141
test ! -s complaint

# Output that's lost to a full disk gives 101.
if [ -c /dev/full ]; then
  status=0
  "$PROGRAM" --seed 1 < moves > /dev/full 2> complaint || status=$?
  test "$status" = 101
fi
