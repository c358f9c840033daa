#!/bin/sh
set -e
# Plays whole races through the built program, $PROGRAM.

# Three well-timed leaves beat the rival.
printf '%s\n' 'toss 1' '' 'go 28' 'toss 5' 'go 13' 'toss 5' 'go 99' | "$PROGRAM" --race 27 > won
tail -n 2 won | head -n 1 | grep -qF 'You win by 10 turns!'
[ "$(tail -n 1 won)" = 'Your move: undo, back or quit.' ]

# A courier who never moves loses, however long the wait that's asked for.
yes 'wait 9223372036854775807' | head -n 9 | "$PROGRAM" --race -9223372036854775808 > idle
grep -vxF -e 'The race is over.' -e 'Your move: undo, back or quit.' idle | tail -n 1 | grep -qF 'The rival wins by'

# A hint comes within five seconds. This was the slowest of 2,800 positions that were timed.
printf '%s\n' 'go 6' 'go 1' 'go 3' 'hint' | timeout 5 "$PROGRAM" --race 27 > hinted
grep -q '^Advice: ' hinted

# A lost race can be taken back to its start, and then won just as it was above.
{
  yes 'wait 999' | head -n 9
  yes 'undo' | head -n 9
  printf '%s\n' 'toss 1' '' 'go 28' 'toss 5' 'go 13' 'toss 5' 'go 99'
} | "$PROGRAM" --race 27 > retried
grep -qF 'The rival wins by' retried
sed -n '/^Turn 1: You tossed/,$p' won > first
sed -n '/^Turn 1: You tossed/,$p' retried > second
[ -s first ]
cmp first second

# Four lines with commas tell the same news as those seven, and four undos take them back.
printf '%s\n' 'toss 1, go' '' 'go 28, toss 5' 'go 13, toss 5, go 99.' undo undo undo undo | "$PROGRAM" --race 27 > listed
grep -e '^Turn [0-9]*: ' -e '^You win' won > first
grep -e '^Turn [0-9]*: ' -e '^You win' listed > second
cmp first second
[ "$(grep '^Back to turn' listed | tr -dc '0-9.')" = 32.3.2.1. ]

# A line of a million parts is read whole, so a mistake at its end means that none is played.
parts() { yes 'wait 9223372036854775807,' | head -n 1000000 | tr -d '\n'; }
{ parts; echo hint; echo undo; parts; echo go.; echo undo; } | "$PROGRAM" --race 27 > long
[ "$(grep -cxF -e 'Only moves and tosses can share a line.' -e "There's nothing to undo." -e 'Back to turn 1.' long)" = 3 ]

# A refused toss costs nothing, though most of a race comes before it and a million parts after.
{ printf 'go 70, toss A1,'; parts; echo go.; echo undo; } | "$PROGRAM" --race 5 > refused
sed '1,/^Your move/d' refused | grep -v '^Your move' > first
printf '%s\n' 'The toss on turn 71 would be refused, so nothing is played.' \
  'A leaf has to land on the grass or on a gate.' "There's nothing to undo." > second
cmp first second

# Bytes that aren't text, and a line of 10 MB, are only mistakes.
{ printf '\377\033[2J\n'; head -c 10000000 /dev/zero | tr '\0' x; printf '\r\nquit\r\n'; } | "$PROGRAM" > junk
[ "$(grep -c "I don't know that command" junk)" = 2 ]
tail -n 1 junk | grep -qF 'You leave the island'

# Input that can't be read ends the game with 2.
status=0
"$PROGRAM" < . > unread 2> complaint || status=$?
[ "$status" = 2 ]
grep -q '^tortoises: ' complaint

# The first board is printed before any input comes.
mkfifo keys
"$PROGRAM" < keys | {
  exec 3> keys
  while read -r line; do
    case $line in 'Your move'*) echo quit >&3 ;; esac
    echo "$line"
  done > talk
}
tail -n 1 talk | grep -qF 'You leave the island'
