// Finds the earliest arrival through the changing gates.
import ./driving { Course, Move, Position }
import ./island { Direction }

// The positions that still have an exit to try, each with moves that end there on the latest turn.
type Frontier = Map<Position, List<Move>>

// Takes the search one turn on. Reaching a position sooner is never worse, because a courier can
// wait there. So each is entered once, and is waited on only while a shut gate hides something new.
fn spread(course: Course, frontier: Frontier, turn: Size, edit seen: Set<Position>) -> Frontier {
  var next = Frontier()
  for from, moves in frontier {
    for direction in Direction.all {
      to = course.exit(from, direction) else continue
      if seen.has(to) { continue }
      if course.herd.shuts(to.square, turn) {
        if course.herd.shuts(from.square, turn) { panic("no two gates are side by side") }
        next[from] = moves + [:wait]
      } else {
        seen.add(to)
        next[to] = moves + [:drive(direction)]
      }
    }
  }

  next
}

// Returns one move for each turn from `turn` to the finish.
pub fn fastest(course: Course, start: Position, turn: Size) -> List<Move> {
  var seen = Set.of([start]), frontier = Frontier(), elapsed: Size = 0
  frontier[start] = []
  loop {
    for position, moves in frontier {
      if course.is_finished(position) { return moves }
    }

    if frontier.is_empty() { panic("every stop is on the roads") }
    frontier = spread(course, frontier, turn + elapsed, edit seen)
    elapsed += 1
  }
}
