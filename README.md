# Tortoises Have Right of Way

A delivery race for the terminal, where you lure slow tortoises onto crossings to close the road just as your rival arrives.

You take parcels to three villages and return to the Harbour, while the computer goes round the other way. On each turn you drive a square, wait, or toss one of your three lettuce leaves. The nearest tortoise plods to the leaf, and any gate on its way shuts while it's there, for you as well as your rival.

## Playing

    stet build
    tmp/main              # a random race
    tmp/main --race 27    # the same start every time

It reads and prints whole lines, and needs a terminal that shows UTF-8.

| Type | To |
|-|-|
| Enter, `go 5`, `go` | follow the suggested route for one turn, for five, or until there's news |
| `n`, `e 4`, `s`, `w`, `wait 3` | steer for yourself |
| `toss 3`, `toss F7` | toss a leaf to gate 3, or to the grass at F7 |
| `try 3`, `try F7`, `try` | see what that toss, or a toss to each gate, would do |
| `route`, `map`, `rules`, `help`, `quit` | get directions, the map's key, the full rules or the commands, or leave |

Under the map is a timetable of when each of you is due at each gate. Look for a gate that you'll be through before the rival needs it. Following the route alone won't win, but this does:

    printf '%s\n' 'toss 1' '' 'go 28' 'toss 5' 'go 13' 'toss 5' 'go 99' | tmp/main --race 27

## What's proved

These hold for every call that returns.

- No courier drives onto a tortoise or ever shares a square with one, and driving or waiting never changes a tortoise's plans.
- A leaf goes to the nearest tortoise, or the first of them in a tie, and no other changes its plans. That tortoise puts the leaf first if it's less than half as far as its current one, and otherwise last. No toss changes where a tortoise is on that turn or the next.
- The suggested route is legal under the tortoises' current plans, and no mix of driving and waiting finishes sooner. The race allows exactly the moves that the route is judged by.
- The two sides act in turn, a toss costs one leaf and a turn standing still, and a refused action changes nothing.
- When the rival tosses, no other square that it appraises would give it a greater lead.

## What's only tested

- Walking distances, and that tortoises really walk to their leaves, eat and go home at the stated pace. These are compared with a turn-by-turn model.
- That the rival appraises every square, and that its appraisals are right. They're compared with races that are driven out. When it spends a leaf is a rule of thumb.
- Where the roads lead, and that a stop counts when it's reached in order. The race and the route's proof share that code.
- That both courses are equally long, and that every search and every race ends.
- Reading commands, that a mistyped one costs nothing, and all that's printed: the map, the timetable, the directions and the news.

The search checks as it runs that it's never asked to wait on one shut gate for another, and that the finish can be reached. Tests show that the island has no such gates, and routes between its places.
