# Reviews

## 2027-01-09, of 54bed7d

### Bugs
None found.

### What I tried
- **A second implementation**, with tortoises that decide turn by turn and a search of every move, played 422 random races against the built program. Its 9,266 lines had comma lists, tosses beside busy tortoises, barred ways, `try`, `undo`, `back` and 627 hints, and reached wins, losses and dead heats. The two agreed on all the news, refusals, sequels, hints, closures, tortoises' plans and results, and on the pieces on the map. Each board's directions were legal, and part of a fastest route. It borrowed the game's choice among equally fast routes, and didn't check the timetable's "due" rows or the table of plain `try`.
- **Slow hints.** I searched 33,000 positions for those with the most tosses to weigh, and timed the likeliest. The slowest took about 1.5 of the 5 seconds allowed: `--race 54431`, Enter five times, then `hint`.
- **Odd input:** empty parts, stray full stops, `go 1,000`, zero and huge counts, squares far off the map, NUL and non-ASCII text, CRLF, no last newline, bad options, commands after the finish, and the game piped into itself. A line of two million parts took under a second.

### For the owner to decide
These are all as the tickets, README.md or NOTES.md describe, but each can cost a player something.

1. **A plain `go` in a list also ends at the rival's delivery.** In `--race 5`, `go, toss 1` spends the leaf on turn 15, after the rival's delivery, though yours isn't due until turn 17. A player who means "drive to my village, then toss" has to give a count or `undo`. The ticket says only "ends at its delivery", and this is what `go` does alone.
2. **The advice can leave you worse off**, since it looks only one turn ahead. In `--race 61`, press Enter twice and `hint` advises `toss K5`, "and you're level". Make that toss and follow the route, and you lose by 7. Ignore it and you lose by 5. That's rare: in races 1 to 100, always taking the advice did better than never tossing in 94 and worse in 2, and it won 37.
