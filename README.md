# Tortoises Have Right of Way

This is a delivery race for the terminal, in which you lure slow tortoises onto crossings to close the road just as your rival arrives.

You take parcels to three villages in order and return to the Harbour, while the computer goes round the other way. On each turn you drive one square, wait, or toss one of your three lettuce leaves, as far as you like. The nearest tortoise plods to the leaf, and crosses the roads at their gates. A gate is shut while a tortoise is on it and on the turn before, and neither of you may enter it or stay on it then.

## Playing a race

You need the Stet toolchain, and a terminal that shows UTF-8. Build the game and start a race:

    stet build
    tmp/main --race 27

A race with a number always starts the same way. Leave out `--race` for a random one. After a welcome, race 27 shows this:

    YOU RIV  couriers (Y+R together)    [M]  a stop        ═══  your suggested route
    (A)      a tortoise                  *   a leaf         a   its way to a leaf
    ─3─      an open gate               #3#  a shut gate    .   grass

    Turn 1
        A  B  C  D  E  F  G  H  I  J  K  L  M  N  O  P  Q  R  S  T  U
     1 ~~~~~~~~~ .  .  .  .  .  .  . ~~~~~~~~~ .  .  .  .  .  . ~~~~~~
     2 ~~~ .  . [L]═══════1════════╗  . ~~~ .  .  ┌───────[M](C) . ~~~
     3 ~~~ .  .  │  .  .  .  .  .  ║  .  .  .  .  │  .  .  │  .  . ~~~
     4  .  . (D) │  .  .  .  .  .  ╠────────2─────┤  .  .  │  .  .  .
     5  .  ┌─────┘  .  .  .  .  .  ║  .  .  .  .  │  .  .  3  .  .  .
     6  .  │  .  .  .  .  .  .  .  4  .  .  .  .  │  .  .  └─────┐  .
     7  .  5  .  .  .  .  ┌────────╣  . ~~~~~~ .  6  .  .  .  .  │  .
     8  .  │  .  .  .  .  │  .  .  ║  . ~~~~~~ .  │  .  .  .  .  │  .
     9  . [O]────┬──7─────┘  .  .  ║  .  .  .  .  ├─────8───────[F] .
    10  .  .  .  │  .  .  .  .  .  ║  .  .  .  .  │  .  .  . (A) .  .
    11 ~~~ .  .  │  .  .  .  . (B) ╠════Y+R────9──┘  .  .  .  . ~~~~~~
    12 ~~~ .  .  └─────────────────┘  .  .  .  .  .  .  . ~~~~~~~~~~~~
    13 ~~~~~~ .  .  .  .  .  .  .  .  . ~~~~~~~~~~~~~~~~~~~~~~~~~~~~~~

    You    Lighthouse > Orchard > Mill > Harbour  3 leaves  home on turn 64
    Rival  Mill > Orchard > Lighthouse > Harbour  3 leaves  home on turn 64

    Gate       1   2   3  4      5   6   7   8  9
    You due    14  42  -  7,37   24  57  29  -  62
    Rival due  50  22  -  27,57  40  7   35  -  2

    To the Lighthouse by turn 17: west 2, north 9, west 6.

You both start at the Harbour, and the doubled road is the suggested route to your next stop. The timetable says on which turns each of you is due at each gate. Following the route alone won't win, so look for a gate that you'll be through before the rival needs it. You pass gate 1 on turn 14, and the rival isn't due there until turn 50, so type `toss 1`:

    Turn 1: You tossed a leaf to gate 1.
      Basil sets off for it, and reaches it on turn 47.
      Gate 1 is shut on turns 46-56.
      Gate 7 is shut on turns 19-22 and 80-83.
      You get home: 1 turn later. The rival: 6 turns later.
    Turn 1: The rival tossed a leaf to E8.
      Basil turns aside for it, and reaches it on turn 23.

The rival has spoiled that lure, but you have two leaves left. This command plays the whole race:

    printf '%s\n' 'toss 1' '' 'go 28' 'toss 5' 'go 13' 'toss 5' 'go 99' | tmp/main --race 27

It ends like this:

    Turn 79: You got home to the Harbour.

    You win by 10 turns! The tortoises are unimpressed.
    Your move: undo, back or quit.

## Commands

| Type | To |
|-|-|
| Enter, `go 5`, `go` | follow the suggested route for one turn, for five, or until either of you delivers |
| `n`, `e 4`, `s`, `w`, `wait 3` | steer for yourself |
| `toss 3`, `toss F7` | toss a leaf to gate 3, or to the grass at F7 |
| `go 12, toss 5, go` | play several of those in order, as one command |
| `try 3`, `try F7` | see what that toss would do, and how the rival would answer |
| `try` | compare a toss to each gate, without the rival's answer |
| `hint` | see how you stand, each tortoise's best toss if it gains, and some advice |
| `undo`, `back 12` | take back the last command that played any turns, or return to the start of turn 12 |
| `route`, `map`, `rules`, `help`, `quit` | get directions, the map's key, the full rules or the commands, or leave |

**Playing several turns.** Your suggested route stays the same until someone tosses or you steer off it, so you can plan a whole line from the map, or paste directions such as `west 2, north 9, west 6.` You see all the news, and then one board or the result. A line stops early if the rival tosses, the race ends or the way is barred, but not when a gate is announced, and the turns that it has played stand. If any part is mistyped, or the line reaches a toss that isn't allowed on its turn, none of it is played.

**Getting advice.** Asking is free. Your *standing* is how many turns before or after the rival you're due home. A toss's *sequel* is what the rival would really do on that turn, and your standing afterwards. `try 3` ends with a sequel, and `hint` ranks tosses by theirs:

    printf '%s\n' 'go 9' 'go 8' 'hint' | tmp/main --race 10

The hint there is:

    You're 10 turns behind.
    toss P3 (Basil): the rival doesn't toss, and you're level.
    toss 2 (Agatha): the rival tosses to R1, and you're 9 turns behind.
    Advice: toss P3.

It advises its first toss if that's worth a leaf, and otherwise following the route. A toss is *worth a leaf* to either side if it gains 5 turns or more. If that side isn't ahead, and the other is due home at most 20 turns after this one, any gain will do. A sequel looks no further than its own turn, so the rival may still spoil your lure later, and the advice is no promise of a win.

**Going back.** You can repeat `undo` as far as turn 1, but you can't redo what you took back. The program stays open after the result, so you can go back and try again.

## What's proved, and what's only tested

The proofs are about what happens in the race once a command has been read. **Reading what you type, and all that's printed, are only tested.** So is the fact that every search and every race ends: the proofs say that an answer is right when it comes.

### Tortoises and gates
It's proved that:
- No courier ever shares a square with a tortoise, and driving or waiting never changes a tortoise's plans.
- A leaf goes to the tortoise with the shortest walk to it, or the first of them in a tie, and no other changes its plans. That one eats it first if it's less than half as far as the leaf that it's heading for, and otherwise last.
- A tortoise never jumps a square, and stays on each leaf for the seven turns of its meal.
- Until another leaf is tossed, a gate is shut on just the turns that are forecast, provided that no burrow is on it. It's picked for announcing only on a closure's first turn.
- A toss never changes which gates are shut on that turn, or where a tortoise is on that turn or the next.

When a tortoise sets off and arrives, and which way it takes over the grass and gates, are only tested, against a model that decides turn by turn. Where the burrows are dug is only tested too.

### Routes
It's proved that:
- The suggested route can be driven under the tortoises' current plans, and no mix of driving and waiting gets home sooner. Stops count only in order.
- The turns on which a courier is due home, and at each square on the way, come from its route. Making that route's next move changes neither side's turn home.
- While you make those moves and nobody tosses, your route is exactly the rest of the one before, so `go` drives the route that it began with. Otherwise it comes from a fresh search.

Which of equally fast routes a search picks is only tested, by examples.

### Tosses, the rival and hints
It's proved that:
- The two sides act in turn. They start together with three leaves each, and have the same villages in opposite orders.
- A side can toss exactly when the race is on, it has a leaf, it isn't on a shut gate, and the square is grass or a gate with no tortoise or leaf on it. That costs one leaf and a turn standing still.
- The rival tosses exactly when some toss is worth a leaf, and otherwise follows its fastest route. No other square would leave it further ahead, if both sides then took their fastest routes.
- Every allowed toss has a sequel, which comes true if you make that toss.
- A hint lists each tortoise's best allowed toss, if its sequel betters your standing, and nothing else. The best comes first, and whether it's worth a leaf is judged by the rule above.

That the advice then names that toss is only tested, against a model that really makes every toss. So are the facts that both courses are equally long, and that a hint comes within five seconds.

### Lines and going back
It's proved that:
- A line's parts are played in order, each to its count, and a plain `go` to either courier's next stop. The rest is dropped exactly when the rival tosses, the race ends or your next drive or wait is barred. Only a toss costs you a leaf.
- A line that's played to its end leaves the race just as its parts would, typed one at a time.
- While the race is on, a line is refused exactly when its first action isn't allowed, or it reaches a toss that isn't allowed on its own turn.
- A question, a mistyped line or a refused line changes neither the race nor what `undo` takes back. After the finish, only going back changes the race.
- `undo` takes back all of the last command that played any turns. `back` goes to any turn that has been played and not taken back, and refuses any other. Both restore the whole race as it was, and forget only what came after.

It's only tested that the same moves print the same answers after going back, and which questions are answered after the finish.

### Reading and printing
All of this is only tested. In random races, the printed closures, timetable, directions and sequels are compared with what then happens, and a line's news is compared with typing one turn at a time. The rest of the map and the news has only examples, and so does reading a command. The proofs also take the island's chart as given, along with when a race is over and who has won.

Three things are checked as the program runs. It stops if a search has to wait on one shut gate for another, if the finish can't be reached, or if a tortoise has no way to a leaf. Tests show that none of those can happen on this island.

## Changing the game

Run `stet prove --thorough` and `stet test --thorough --scripts` to check all of the above. NOTES.md has the rules that must always hold, and the finer rules of play.

| Modules in src/ | Their job |
|-|-|
| island, trails, tortoises, setup | describe the ground, move the tortoises and set up a race |
| driving, routes, race | give the rules of the road, find routes and play one action |
| rival, coach, thrift | choose tosses, and judge what's worth a leaf |
| turns, lines, history | play a turn or a line, and take it back |
| main, commands, session | read each command and obey it |
| news, board, map, texts | put it all into words and pictures |

The terms that a public function's claims use are defined in the modules themselves. The files in src/proofs/ have only lemmas, and terms that no caller needs. Helpers that tests share are in src/helpers.tests.
