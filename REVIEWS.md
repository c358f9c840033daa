# Reviews

## 2027-01-09, of 54bed7d

### Bugs
None found.

### What I tried
- **A second implementation**, with tortoises that decide turn by turn and a search of every move, played 422 random races against the built program. Its 9,266 lines had comma lists, tosses beside busy tortoises, barred ways, `try`, `undo`, `back` and 627 hints, and reached wins, losses and dead heats. The two agreed on all the news, refusals, sequels, hints, closures, tortoises' plans and results, and on the pieces on the map. Each board's directions were legal, and part of a fastest route. It borrowed the game's choice among equally fast routes, and didn't check the timetable's "due" rows or the table of plain `try`.
- **Slow hints.** I searched 33,000 positions for those with the most tosses to weigh, and timed the likeliest. The slowest took about 1.5 of the 5 seconds allowed: `--race 54431`, Enter five times, then `hint`.
- **Odd input:** empty parts, stray full stops, `go 1,000`, zero and huge counts, squares far off the map, NUL and non-ASCII text, CRLF, no last newline, bad options, commands after the finish, and the game piped into itself. A line of two million parts took under a second.

### For the owner to decide
These are all as the tickets, README.md or NOTES.md describe, but each can cost a player something.

1. **A plain `go` in a list also ends at the rival's delivery.** In `--race 5`, `go, toss 1` spends the leaf on turn 15, after the rival's delivery, though yours isn't due until turn 17. A player who means "drive to my village, then toss" has to give a count or `undo`. The ticket says only "ends at its delivery", and this is what `go` does alone.
2. **The advice can leave you worse off**, since it looks only one turn ahead. In `--race 61`, press Enter twice and `hint` advises `toss K5`, "and you're level". Make that toss and follow the route, and you lose by 7. Ignore it and you lose by 5. That's rare: in races 1 to 100, always taking the advice did better than never tossing in 94 and worse in 2, and it won 37.

## 2027-01-09, a second review, of 1da09ba

### Bugs
None found.

### What I tried
I looked where the review above didn't.

- **The timetable's "due" rows, `route`, and the route that's drawn on the map.** A checker that reads only the screen played 600 races, with random tosses, wandering and long waits on gates. On each of 38,841 boards it drove both couriers' directions through the "Shut" rows. They were legal, reached each stop on the printed turn, and passed each gate just when it said "due". They got home as early as its own search did. The doubled road was exactly your next leg, and each gate that no courier covered was drawn shut just when it was.
- **Plain `try`.** Its 23,403 rows agreed with `try 1` to `try 9` on the tortoise and the closures, and with that search on both couriers' delays. It left out only gates with a leaf or a tortoise on them, and was refused only with no leaves or on a shut gate.
- **Pasting every leg's directions** to the finish of races 1 to 1,000. None was refused or barred. Following the route never won, as README.md says, though 31 were dead heats.
- **Setting up.** I went through every way of placing three burrows, and at least 39 squares are always left for the fourth, so no race number can run out of room. A random race replays the same from its printed number, and twenty runs of one game printed the same bytes.
- **A ceiling on the hint's time.** `try` on all 168 squares does about the most work that a hint could. In 400 random games, with long waits and tosses, that never took more than 1.2 seconds.
- **A real terminal:** backspace, tabs, arrow keys, typing ahead of a hint, Ctrl-D on an empty and a half-typed line, Ctrl-C, and being stopped and resumed. Also a full disk for the output, which is reported, and 20,000 commands of playing and going back, over which memory stayed at 14 MB.

### For the owner to decide
NOTES.md describes all three, and the coaching ticket settled the rules behind them. These are the cases where they cost a player something.

1. **`go` can leave the directions that were just printed, with no word of it.** In `--race 2`, after `go` twice, the directions start `north 3, west 2, north 4`, through gate 3. `go 10` turns back after three squares, and waits at gate 8 instead. Both ways are equally fast, but the rival answers them differently, so driving on with `go` loses by 12, and pasting those directions loses by 15. The margin differed in 7 of races 1 to 1,000. This matters more now that lines have several parts, since there's no board between `go 10` and a toss that was planned from the map.
2. **A closure can be short in coming.** In `--race 18`, with `go 99` three times, the rival's toss on turn 65 shuts gate 8 from turn 68, and costs you 8 turns. SPEC.md calls closures "long in coming".
3. **The rival can put off a win to widen it.** In `--race 70`, with `go 99` four times, it could get home on turn 62 and win by 13. It tosses instead, and "wins by 20", by a closure that starts after the race is over.
