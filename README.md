# Tortoises Have Right of Way

A delivery race for the terminal, where you lure slow tortoises onto crossings to close the road just as your rival arrives.

You take parcels to three villages and return to the Harbour, while the computer goes round the other way. On each turn you drive a square, wait, or toss one of your three lettuce leaves. The nearest tortoise plods to the leaf, and any gate on its way shuts while it's there, for you as well as your rival.

## Playing

    stet build
    tmp/main              # a random race
    tmp/main --race 27    # the same start every time

It reads and prints whole lines, and needs a terminal that shows UTF-8.

| Type | To |
|-|-|
| Enter, `go 5`, `go` | follow the suggested route for one turn, for five, or until someone delivers. The rival's toss or the finish stops it sooner |
| `n`, `e 4`, `s`, `w`, `wait 3` | steer for yourself |
| `toss 3`, `toss F7` | toss a leaf to gate 3, or to the grass at F7 |
| `go 12, toss 5, go` | play several of those in order, as one command |
| `try 3`, `try F7` | see what that toss would do, and how the rival would answer |
| `try` | compare a toss to each gate, before any answer |
| `hint` | see how you stand, each tortoise's best toss if it gains, and some advice |
| `undo`, `back 12` | take back the last command that played any turns, or return to the start of turn 12 |
| `route`, `map`, `rules`, `help`, `quit` | get directions, the map's key, the full rules or the commands, or leave |

Under the map is a timetable of when each of you is due at each gate. Look for a gate that you'll be through before the rival needs it. Following the route alone won't win, but this does:

    printf '%s\n' 'toss 1' '' 'go 28' 'toss 5' 'go 13' 'toss 5' 'go 99' | tmp/main --race 27

Your suggested route stays the same until someone tosses or you steer off it, so you can plan a line from the map. The rival's can change to another that's just as fast.

A line can list moves and tosses with commas between them, and may end with a full stop, so you can paste directions such as `west 2, north 9, west 6.` You see all the news, and then one board. A plain `go` ends at a delivery, and the next part follows. The rest of the line is dropped if the rival tosses, the race ends or the way is barred. If any part is mistyped, or the line reaches a toss that isn't allowed on its turn, none is played. One `undo` takes back the whole line.

## Learning to beat the rival

Your *standing* compares your turn home with the rival's, as in `level` or `7 turns behind`. A toss's *sequel* is what the rival would really do on that turn, and your standing afterwards. `try 3` ends with one, and `hint` ranks tosses by them:

    You're 10 turns behind.
    toss P3 (Basil): the rival doesn't toss, and you're level.
    toss 2 (Agatha): the rival tosses to R1, and you're 9 turns behind.
    Advice: toss P3.

**A sequel looks no further than that turn.** The rival may still spoil your lure on a later one, or toss when you follow the route, so the advice is no promise of a win.

Asking is free. `undo` can be repeated as far as turn 1, but what's taken back can't be redone. The program stays open after the result, so you can go back and try again, or `quit`.

## What's proved

The proofs are about what happens in the race once a command has been read. **Reading what you type, and all that's printed, are only tested.** So is the fact that the game always answers: the proofs say that an answer is right when it comes.

- **Crossings.** No courier ever shares a square with a tortoise. Driving or waiting never changes a tortoise's plans.
- **Lettuce.** A leaf goes to the tortoise with the shortest walk to it, or the first of them in a tie. No other tortoise changes its plans. The new leaf is eaten first if it's less than half as far as the one that the tortoise is heading for, and otherwise last. A tortoise never jumps a square, and stays on each leaf for the seven turns of its meal.
- **Tossing.** You can toss exactly when the race is on, you have a leaf, you aren't on a shut gate, and the square is grass or a gate with no tortoise or leaf on it. It costs one leaf and a turn standing still. The same goes for the rival.
- **The forecast.** Until another leaf is tossed, a gate is shut on the turns that are forecast, and on no others. This assumes that no burrow is on a gate, which is tested. A gate is picked for announcing only on the first turn of each closure. A toss never changes which gates are shut on that turn, or where a tortoise is on that turn or the next.
- **Routes.** The suggested route can be driven under the tortoises' current plans, and no mix of driving and waiting gets home sooner. Stops count only in order. The turns on which a courier is due home, and at each square on the way, come from that route. Taking its next move changes neither side's turn home.
- **Keeping to your route.** While you make its next move and nobody tosses, your suggested route is exactly the rest of the one before. So `go` drives the route that was suggested when it began, for however many turns it plays. At the start, after any toss and after any other move of yours, the route comes from a fresh search.
- **Equal terms.** The two sides act in turn. They start together with three leaves each, and have the same villages in opposite orders.
- **The rival.** It tosses exactly when a leaf would gain it 5 turns or more. If it isn't ahead, and you're due home within 20 turns, any gain will do. No other square would leave it further ahead, if both sides then took their fastest routes. When it doesn't toss, it follows its fastest route.
- **Sequels.** Every allowed toss has a sequel. If you make that toss, the rival does what the sequel says, and your standing is as it says.
- **Hints.** The list has each tortoise's best allowed toss, if its sequel betters your standing, and nothing else. The best comes first, and no allowed toss beats it. A toss is judged worth a leaf by the rival's rule above, with the sides swapped. That the advice then names the first toss is only tested.
- **Going back.** `back` goes to the start of any turn that's been played and not taken back, and refuses any other. `undo` takes back the last command that played any turns, all of it, however many parts it had. Both restore the whole race as it was, and forget only what came after.
- **What a command costs.** A question, a mistyped line, or a refused line changes neither the race nor what `undo` takes back. While the race is on, a line of moves and tosses is refused exactly when its first action isn't allowed, or it reaches a toss that isn't allowed on its own turn. Otherwise it's played, for no more turns than you asked for, and only a toss costs you a leaf. After the finish, only going back changes the race.
- **Lines of several turns.** The parts are played in order, and each turn plays the move or toss that its part names. For `go`, that's the route's next move. A part ends at its count, and a plain `go` ends at either courier's next stop. The rest of the line is dropped exactly when the rival tosses, the race ends or your next drive or wait is barred. A line that's played to its end leaves the race just as its parts would, typed one at a time.

## What's only tested

- When a tortoise sets off, reaches each leaf and gets home, that it keeps to the grass and gates, and which of equally short ways it takes. These are compared with a turn-by-turn model on the real island.
- All that's printed. In random races that are under way, the closures in the timetable, in the news of a toss and in the gates' announcements are compared with the turns on which each gate refuses a courier, and the directions are typed and pasted back in, and compared from one command to the next. What a line of several parts prints, with its count of turns or the turn of a refused toss, is compared with a model that types one turn at a time. A printed sequel is compared with what the toss then prints, and the hint's lines and advice with a model that really makes every toss. The rest of the map and the news has only examples.
- Which of equally fast routes a fresh search picks. That has only examples.
- That the same moves print the same answers after going back, and which questions are answered after the finish.
- That a hint comes within five seconds. The slowest that's been found takes about one and a half, and a script times another slow one.
- Which command or parts a line is read as. That includes which lines count as mistyped, and that Enter means `go 1`.
- Reading the island's chart, and deciding when the race is over and who has won. The proofs take those as given.
- That both courses are equally long, which is tried for every order of the villages, and that burrows keep their distance from the gates and each other.
- That every search and every race ends.

## What's checked as it runs

The program stops if the route search is asked to wait on one shut gate for another, if the finish can't be reached, or if a tortoise has no way to a leaf. Tests show that the island has no such gates, that its roads join all its places, and that its grass is all joined up.
