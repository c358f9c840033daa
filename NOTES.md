# Notes

## Open questions
SPEC.md is a short brief, so these were decided here. The owner may want them otherwise.

- **What is "the lure that costs you most"?** A lure can catch its own author, so cost is counted in the race: the turns that you lose, less the turns that the rival loses, including the one spent on the toss. So about 1 toss in 20 isn't the one that would delay you most, and some only clear the rival's own way, which can even get you home sooner. Of equal leaves it takes the first in reading order, and not the one that delays you more. The alternative is to count your delay alone, or to break ties by it.
- **Should a route stay the same until the next toss?** Of equally fast routes, the one suggested can change as a courier drives, and the gates that it's due at change with it. The turn of each stop doesn't. In race 328, pressing Enter drives north on turn 13 and straight back south on turn 14. The alternative is to keep the route until someone tosses or strays from it.
- **How long in coming is a closure?** Only burrows keep their distance from the gates. A tortoise that's already beside one can shut it 3 turns after a toss, as in README.md's race. The alternative is a least notice for every closure.
- **What if the nearest tortoise is busy?** The leaf is still its own, and it eats it after the others. That can be after the race has ended. It's diverted only by a leaf that's less than half as far as the one it's walking to.
- **What if a tortoise reaches a crossing that a courier is on?** It can't happen. A gate shuts one turn before the tortoise steps on, and nobody may enter or stay at a shut gate.

## Rules that must always hold
1. No courier enters a crossing while a tortoise is on it, and no tortoise ever has to stop for a courier.
2. Tortoises choose lettuce by one public rule, whoever threw it.
3. The suggested route can be driven, and nothing arrives earlier under the tortoises' current plans, even by waiting.
4. Gates shut just when the forecast says. Only a new leaf changes the forecast, and never for the turn in hand.
5. The rival plays by my rules: one action a turn, the same few leaves, and a course just as long.
6. When the rival tosses a leaf, no other square would have put it further ahead of me.
7. A mistyped or refused command costs me neither a turn nor a leaf.

## Other rules that a player would notice
The game's own `rules` command gives the pace of a tortoise and how it picks its way.

- Stops count only in order, so driving through a later village delivers nothing.
- A leaf can be tossed any distance, but not to a square that has a tortoise or a leaf on it.
- A tortoise eats only its own leaves, and walks through other tortoises. Of two on one square, the map shows the later in the alphabet.
- A tortoise that's on its way home has no leaf to hold it, so any new leaf of its own turns it round.
- A tortoise that turns to a new leaf starts its step again.
- A gate is announced once for each unbroken closure, however many tortoises cause it, and not after the finish.
- Burrows are at least 3 steps from any gate and 8 from each other.
- The rival tosses when that gains it 5 turns or more. If it isn't ahead, and you're due home at most 20 turns after this one, any gain will do. It plays for the margin, so it may toss when it's one square from home.
- A command for several turns stops early if the rival tosses a leaf or the way is barred. The turns already played stand. `go` with no count also stops when either courier delivers, but not when a gate is announced.
- Quitting, or the end of input, ends the game with exit code 0 and saves nothing. A bad option or unreadable input exits with 2.
