# Notes

## Rules that must always hold
1. No courier enters a crossing while a tortoise is on it, and no tortoise ever has to stop for a courier.
2. Tortoises choose lettuce by one public rule, whoever threw it.
3. Gates shut just when the forecast says. Only a new leaf changes the forecast, and never for the turn in hand.
4. The suggested route can be driven, and nothing arrives earlier under the tortoises' current plans, even by waiting. Until someone tosses or you steer off it, `go` drives exactly the route that you were shown.
5. The rival plays by your rules: one action a turn, the same few leaves, and a course just as long.
6. When the rival tosses a leaf, no other square would have put it further ahead of you.
7. A sequel is exactly what happens if you make that toss. No allowed toss has a better one than the hint's first, and if it lists none, none betters your standing.
8. Asking, mistyping or being refused changes neither the race nor what `undo` takes back. That includes a line that's refused for a toss anywhere in it.
9. A line that's played to its end leaves the race just as its parts would, typed one at a time. However a line ends, one `undo` takes back all that it played.
10. Going back restores the race exactly as it was on that turn, with its leaves, its tortoises and your route, and the same moves then get the same answers.

## Other rules that a player would notice

### Tortoises and gates
- A tortoise eats only its own leaves, and may not get to the last of them before the race ends. It walks through other tortoises, and of two on one square, the map shows the later in the alphabet.
- A tortoise that's on its way home has no leaf to hold it, so any new leaf of its own turns it round. Whenever one turns to a new leaf, it starts its step again.
- A closure has no least notice. A tortoise that's already beside a gate can shut it 3 turns after a toss.
- A gate is announced once for each unbroken closure, however many tortoises cause it, and not after the finish.
- Burrows are at least 3 steps from any gate and 8 from each other.

### Routes, the rival and hints
- Your route is kept whether you make its next move by Enter, by `go` or by typing that direction or `wait`. The directions, `route`, the map and the "You due" row all show that one route. When it's chosen afresh, the old one counts for nothing, and a toss has it chosen afresh even when it said to wait.
- The rival's route is chosen afresh on every turn. So the gates that it's due at can change as it drives, though the turn of each stop doesn't.
- The rival judges a lure by its net lead: the turns that you lose, less those that it loses, including the one spent on the toss. So its toss may only clear its own way, or even get you home sooner, and it may toss when it's one square from home. Of equal leaves it takes the first in reading order.
- In a hint, the best toss is the one with the best standing, then your earliest turn home, then the top row, then the leftmost column.

### Lines
- A line is read whole before any of it is played, and its first bad part gives the message, even after the finish. A mistyped part gets its usual one. An empty part, or any command but `go`, a direction, `wait` or `toss`, gets "Only moves and tosses can share a line."
- Only a line of moves and tosses may end with a full stop. It takes just one, and may have only one part. So `hint.` and a lone `.` are mistyped lines.
- What a refused action prints depends on where it comes. On a line's very first turn, it prints only the reason. A later drive or wait prints the news, "You stop after 4 turns." with the reason, and the board, and that count is of the whole line's turns. A later toss prints only "The toss on turn 6 would be refused, so nothing is played." and the reason, even if that's a shut gate underfoot. A toss that's dropped because the line stopped early isn't judged.

### Going back and finishing
- `undo` and `back` print the board with no news. `back` can't go to the turn in hand, which hasn't been played.
- After `back` to the middle of a command, `undo` returns to where that command began. After `back` to a command's first turn, nothing is left of it, so `undo` takes back the one before.
- After the result, `undo`, `back`, `quit`, `help` and `rules` work. Other commands, even `map` and `route`, get "The race is over.", and mistyped lines get their usual message.
- Quitting, or the end of input, ends the game with exit code 0 and saves nothing. A bad option or unreadable input exits with 2.
