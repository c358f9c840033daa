# Notes

## Open questions
None.

## Rules that must always hold
1. No courier enters a crossing while a tortoise is on it, and no tortoise ever has to stop for a courier.
2. Tortoises choose lettuce by one public rule, whoever threw it.
3. The suggested route can be driven, and nothing arrives earlier under the tortoises' current plans, even by waiting.
4. Gates shut just when the forecast says. Only a new leaf changes the forecast, and never for the turn in hand.
5. The rival plays by my rules: one action a turn, the same few leaves, and a course just as long.
6. When the rival tosses a leaf, no other square would have put it further ahead of me.
7. Asking, mistyping or being refused changes neither the race nor what `undo` takes back. That includes a line that's refused for a toss anywhere in it.
8. A sequel is exactly what happens if I make that toss. No allowed toss has a better one than the hint's first, and if it lists none, none betters my standing.
9. Going back restores the race exactly as it was on that turn, with its leaves, tortoises and my route, and the same moves then get the same answers.
10. A line that's played to its end leaves the race just as its parts would, typed one at a time.
11. One `undo` takes back all that a line played.
12. Until someone tosses or I steer off it, `go` drives exactly the route that I was shown.

## Other rules that a player would notice
The game's own `rules` command gives the pace of a tortoise and how it picks its way.

- Stops count only in order, so driving through a later village delivers nothing.
- A leaf can be tossed any distance, but not to a square that has a tortoise or a leaf on it.
- A busy tortoise keeps a leaf that it's nearest to, and eats it after the others, which can be after the race has ended. It's diverted only by a leaf that's less than half as far as the one it's walking to.
- A tortoise eats only its own leaves, and walks through other tortoises. Of two on one square, the map shows the later in the alphabet.
- A tortoise that's on its way home has no leaf to hold it, so any new leaf of its own turns it round.
- A tortoise that turns to a new leaf starts its step again.
- A gate shuts one turn before a tortoise steps on, and nobody may enter or stay at a shut gate, so a tortoise never finds a courier there.
- A closure has no least notice. A tortoise that's already beside a gate can shut it 3 turns after a toss.
- A gate is announced once for each unbroken closure, however many tortoises cause it, and not after the finish.
- Burrows are at least 3 steps from any gate and 8 from each other.
- While you make your route's next move and nobody tosses, the suggestion is exactly the rest of it, all the way home, in the directions, `route`, the map and the "You due" row. It makes no difference whether you move by Enter, by `go` or by typing that direction or `wait`.
- Your route is chosen afresh on turn 1, after a toss by either side, and after any other move of yours, with no regard to the one that you had. A toss counts even when the route said to wait.
- The rival's route is chosen afresh on every turn. So it can change to an equally fast one as the rival drives, and the gates that it's due at change with it. The turn of each stop doesn't.
- What a lure costs you is the rival's net lead: the turns that you lose, less those that it loses, including the one spent on the toss. So a toss may only clear its own way, or even get you home sooner. Of equal leaves it takes the first in reading order.
- The rival tosses when that gains it 5 turns or more. If it isn't ahead, and you're due home at most 20 turns after this one, any gain will do. It plays for the margin, so it may toss when it's one square from home.
- A line can list parts with commas between them. Each is a `go`, a direction, a `wait` or a `toss`. They're played in order as one command, for `undo` and `back` too, with all the news and then one board, or the result.
- A line stops early if the rival tosses a leaf, the race ends, or a drive or wait is barred. The turns already played stand, the rest is dropped, and "You stop after 4 turns." counts the whole line's. If its very first turn is refused, only the reason is printed.
- A line that reaches a toss that isn't allowed on its own turn is refused whole, whatever the reason, even a shut gate underfoot. It prints no news and no board, only "The toss on turn 6 would be refused, so nothing is played." and the usual reason. On the line's very first turn, it prints just the reason. A toss that's dropped because the line stopped early isn't judged.
- `go` with no count ends when either courier delivers, but not when a gate is announced. The next part then follows.
- A line is read whole before any of it is played, so one bad part means that nothing is, and the first bad part gives the message. An empty part, or any other command, gets "Only moves and tosses can share a line.", even after the finish. A mistyped part gets its usual message.
- One full stop may end a line of moves and tosses, even with only one part. No other command takes one, so `hint.` and a lone `.` are mistyped lines.
- Your standing is the rival's turn home less yours. A toss's sequel is what the rival would really do on that turn, and your standing afterwards. `try` with an allowed target ends with it, and plain `try` gives none.
- `hint` answers within five seconds. For each tortoise it lists the best allowed toss that it would take, if the sequel betters your present standing, and the lines come best first. Best means the best standing, then your earliest turn home, then the top row, then the leftmost column.
- `hint` advises its first toss if that gains you 5 turns or more. If you aren't ahead, and the rival is due home at most 20 turns after this one, any gain will do. Otherwise it advises following the route.
- `undo` takes back all of the last command that played any turns. `back 12` needs a turn that has been played in the race as it now stands, so not the turn in hand. Both print the board with no news, and what they take back can't be redone.
- After `back` to the middle of a command, `undo` returns to where that command began. After `back` to a command's first turn, nothing is left of it, so `undo` takes back the one before.
- The result doesn't end the program. After it, `undo`, `back`, `quit`, `help` and `rules` work, and going back reopens the race. Other commands, even `map` and `route`, get "The race is over.", and mistyped lines get their usual message.
- Quitting, or the end of input, ends the game with exit code 0 and saves nothing. A bad option or unreadable input exits with 2.
