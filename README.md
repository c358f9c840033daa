# Tortoises Have Right of Way

A delivery race for the terminal, where you lure slow tortoises onto crossings to close the road just as your rival arrives.

You take parcels to three villages and return to the Harbour, while the computer goes round the other way. On each turn you drive a square, wait, or toss one of your three lettuce leaves. The nearest tortoise plods to the leaf, and any gate on its way shuts while it's there, for you as well as your rival.

## Playing

    stet build
    tmp/main              # a random race
    tmp/main --race 27    # the same start every time

It reads and prints whole lines, and needs a terminal that shows UTF-8.

| Type | To |
|-|-|
| Enter, `go 5`, `go` | follow the suggested route for one turn, for five, or until someone delivers. The rival's toss or the finish stops it sooner |
| `n`, `e 4`, `s`, `w`, `wait 3` | steer for yourself |
| `toss 3`, `toss F7` | toss a leaf to gate 3, or to the grass at F7 |
| `go 12, toss 5, go` | play several of those in order, as one command |
| `try 3`, `try F7` | see what that toss would do, and how the rival would answer |
| `try` | compare a toss to each gate, before any answer |
| `hint` | see how you stand, each tortoise's best toss if it gains, and some advice |
| `undo`, `back 12` | take back the last command that played any turns, or return to the start of turn 12 |
| `route`, `map`, `rules`, `help`, `quit` | get directions, the map's key, the full rules or the commands, or leave |

Under the map is a timetable of when each of you is due at each gate. Look for a gate that you'll be through before the rival needs it. Following the route alone won't win, but this does:

    printf '%s\n' 'toss 1' '' 'go 28' 'toss 5' 'go 13' 'toss 5' 'go 99' | tmp/main --race 27

A line can list moves and tosses with commas between them, and may end with a full stop, so you can paste directions such as `west 2, north 9, west 6.` You see all the news, and then one board. A plain `go` ends at a delivery, and the next part follows. The rest of the line is dropped if the rival tosses, the race ends, the way is barred or a toss is refused. If any part is mistyped, none is played. One `undo` takes back the whole line.

## Learning to beat the rival

Your *standing* compares your turn home with the rival's, as in `level` or `7 turns behind`. A toss's *sequel* is what the rival would really do on that turn, and your standing afterwards. `try 3` ends with one, and `hint` ranks tosses by them:

    You're 10 turns behind.
    toss P3 (Basil): the rival doesn't toss, and you're level.
    toss 2 (Agatha): the rival tosses to R1, and you're 9 turns behind.
    Advice: toss P3.

**A sequel looks no further than that turn.** The rival may still spoil your lure on a later one, or toss when you follow the route, so the advice is no promise of a win.

Asking is free. `undo` can be repeated as far as turn 1, but what's taken back can't be redone. The program stays open after the result, so you can go back and try again, or `quit`.

## What's proved

These hold for every call that returns. They're about the state of the race, and stop short of the text that's typed and printed.

- **Crossings.** No courier drives onto a tortoise or ever shares a square with one, and driving or waiting never changes a tortoise's plans.
- **Lettuce.** A leaf goes to the tortoise with the shortest walk to it over grass and gates, or the first of them in a tie, and no other changes its plans. That tortoise puts the leaf first if it's less than half as far as its current one, and otherwise last. It never jumps a square, and stays on each leaf for the seven turns of its meal.
- **Tossing.** A toss is accepted exactly when the race is on, the thrower has a leaf and isn't on a shut gate, and the square is grass or a gate with no tortoise or leaf on it. It costs one leaf and a turn standing still.
- **The forecast.** A gate's list of closures has every turn to come on which it's shut, and no other, provided that no burrow is on the gate. A gate counts as newly shut just when it was open on the turn before. No toss changes which gates are shut on that turn, or where a tortoise is on that turn or the next.
- **Routes.** The suggested route is legal under the tortoises' current plans, and no mix of driving and waiting finishes sooner. The race allows exactly the moves that the route is judged by, and a stop counts only when it's next on that courier's own list. The turn that a courier is due home, and the turn and square of each move on the way, are that route's. Taking its next move changes neither side's turn home.
- **Equal terms.** The two sides act in turn. They start together with three leaves each, and have the same villages in opposite orders.
- **The rival.** When it tosses, no other square that it may toss to would leave it further ahead, with both sides then taking their fastest routes. It tosses exactly when the rule in NOTES.md says, and otherwise makes the next move of its fastest route. The game plays what it chose.
- **Sequels.** There's a sequel just when the toss is allowed. The rival's action in it, and your standing, are those that the game gives if you make that toss.
- **Hints.** Each toss on the list is allowed, and its sequel betters your standing. A tortoise has one there just when some toss that it would take does so, and it's the best of them. They come best first, and no allowed toss beats the first. A toss counts as worth advising exactly when the rule in NOTES.md says.
- **Going back.** The game keeps the race as it stood at the start of every turn that's been played, and one turn's play leads from each to the next. `back` accepts just those turns, and `undo` goes to where the last command that played any began, if there is one. Both restore the whole race, and forget only what came after. So a command followed by `undo` leaves no trace, however many parts it had.
- **Typed lines.** A line that isn't understood, is refused or only asks a question leaves the race, and what can be taken back, as they were. After the finish, only going back changes them. An allowed move or toss is played, for no more turns than were asked for, and only a toss costs you a leaf. A command for one turn plays the very move or toss that it names, and Enter plays the route's next move.
- **Lines of several turns.** The parts are played in order, and each turn plays the move or toss that its part names. A part ends at its count, or a plain `go` at either courier's next stop. The line stops sooner just when the rival tosses, the race ends or the next action isn't allowed, and then nothing more is played. A line that's played to its end leaves the race just as its parts would, typed one at a time.

## What's only tested

- When a tortoise sets off, reaches each leaf and gets home, that it keeps to the grass and gates, and which of equally short ways it takes. These are compared with a turn-by-turn model on the real island.
- All that's printed. In random races that are under way, the closures in the timetable, in the news of a toss and in the gates' announcements are compared with the turns on which each gate refuses a courier, and the directions are typed and pasted back in. What a line of several parts prints, with its count of turns, is compared with a model that types one turn at a time. A printed sequel is compared with what the toss then prints, and the hint's lines and advice with a model that really makes every toss. The rest of the map and the news has only examples.
- That the same moves print the same answers after going back, and which questions are answered after the finish.
- That a hint comes within five seconds. The slowest of 2,800 positions took about one, and a script times that one.
- Which command or parts a line is read as, and so which lines count as mistyped.
- Reading the island's chart, and deciding when the race is over and who has won. The proofs take those as given.
- That both courses are equally long, which is tried for every order of the villages, and that burrows keep their distance from the gates and each other.
- That every search and every race ends.

## What's checked as it runs

The program stops if the route search is asked to wait on one shut gate for another, if the finish can't be reached, or if a tortoise has no way to a leaf. Tests show that the island has no such gates, that its roads join all its places, and that its grass is all joined up.
