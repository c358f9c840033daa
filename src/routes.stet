// Finds the earliest arrival through the changing gates.
import ./driving { Course, Move, Position }
import ./island { Direction }

part proofs/routes

pub data Departure { position: Position, turn: Size }

// Returns where these moves end, one on each turn, or none if any of them isn't allowed.
pub spec fn end_of(course: Course, start: Departure, moves: [Move]) -> Position? {
  claim if result is not none and moves.first() is some(first) {
    course.after_move(start.position, start.turn, first) is not none
  }

  last = moves.last() else return start.position
  before = try end_of(course, start, moves[..moves.size - 1])
  course.after_move(before, start.turn + moves.size - 1, last)
}

pub spec fn finishes(course: Course, start: Departure, moves: [Move]) -> Bool {
  end_of(course, start, moves) is some(end) and end.stops_made >= course.stops.size
}

// The route can be driven, and no mix of driving and waiting finishes sooner.
pub spec fn is_fastest(course: Course, start: Departure, route: [Move]) -> Bool {
  finishes(course, start, route) and every other: List<Move> {
    if finishes(course, start, other) { route.size <= other.size }
  }
}

// The positions that may have an exit left to try, each with the moves that end there.
type Frontier = Map<Position, List<Move>>

// Reaching a position sooner is never worse, because a courier can wait there. So each is entered
// once, and is waited on only while a shut gate hides something new.
fn try_exits(
  course: Course,
  start: Departure,
  from: Position,
  moves: List<Move>,
  edit seen: Set<Position>,
  edit next: Frontier,
) {
  spec now = start.turn + moves.size
  proved require end_of(course, start, moves) == from
  proved require is_drivable(course, start, next, now + 1)
  claim is_drivable(course, start, next, now + 1)
  claim every position in old seen { seen.has(position) }
  claim every position, _ in old next { next.has(position) }
  claim every position in seen { (old seen).has(position) or next.has(position) }
  claim has_every_move(course, from, now, seen)
  claim next.has(from) or has_no_new_exit(course, from, seen)

  turn = start.turn + moves.size
  for index, direction in Direction.all {
    // Each exit that has been tried is seen, or else it's shut and the courier waits for it.
    invariant every tried in Direction.all[..index] {
      if course.exit(from, tried) is some(to) {
        seen.has(to) or (course.herd.is_shut(to.square, now) and next.has(from))
      }
    }

    to = course.exit(from, direction) else continue
    if seen.has(to) { continue }
    if course.herd.shuts(to.square, turn) {
      if course.herd.shuts(from.square, turn) { panic("no two gates are side by side") }

      // This square is open, so the moves can still be driven with a wait at their end.
      proof one_more_move(course, start, moves, :wait, from)
      next[from] = moves + [:wait]
    } else {
      // The exit is open, so one more move ends there.
      proof one_more_move(course, start, moves, :drive(direction), from)
      seen.add(to)
      next[to] = moves + [:drive(direction)]
    }
  }
}

// Takes the search one turn on.
fn spread(
  course: Course,
  start: Departure,
  frontier: Frontier,
  turn: ProofOnly<Int>,
  edit seen: Set<Position>,
) -> Frontier {
  proved require is_drivable(course, start, frontier, turn)
  proved require every from in seen { frontier.has(from) or has_no_new_exit(course, from, seen) }
  claim is_drivable(course, start, result, turn + 1)
  claim every from in seen { result.has(from) or has_no_new_exit(course, from, seen) }
  claim every from in old seen { seen.has(from) and has_every_move(course, from, turn, seen) }
  claim every position in seen { (old seen).has(position) or result.has(position) }

  var next = Frontier()
  for from, moves in frontier {
    invariant is_drivable(course, start, next, turn + 1)
    invariant every position in old seen { seen.has(position) }
    invariant every position in seen { (old seen).has(position) or next.has(position) }
    invariant every done, _ in frontier {
      _rest.has(done)
        or (has_every_move(course, done, turn, seen)
          and (next.has(done) or has_no_new_exit(course, done, seen)))
    }

    try_exits(course, start, from, moves, edit seen, edit next)
  }

  next
}

// Returns one move for each turn from the start to the finish.
pub fn fastest(course: Course, start: Departure) -> List<Move> {
  claim is_fastest(course, start, result)

  var seen = Set.of([start.position]), frontier = Frontier()
  frontier[start.position] = []
  spec var turn: Int = start.turn
  loop {
    // Each position on the frontier has moves that really get there on this turn.
    invariant start.turn <= turn and is_drivable(course, start, frontier, turn)

    // Nothing that can be reached by now has been missed.
    invariant covers(course, start, turn, seen)

    // A position leaves the frontier only when it has nothing more to offer.
    invariant every from in seen { frontier.has(from) or has_no_new_exit(course, from, seen) }
    invariant every from in seen { frontier.has(from) or not course.is_finished(from) }
    invariant every other: List<Move> {
      if finishes(course, start, other) { turn <= start.turn + other.size }
    }

    for position, moves in frontier {
      if course.is_finished(position) { return moves }
    }

    if frontier.is_empty() { panic("every stop is on the roads") }
    spec before = seen
    frontier = spread(course, start, frontier, proof_only(turn), edit seen)
    proof covers_next_turn(course, start, turn, before, seen)
    spec turn += 1
  }
}

// Brings a route up to date with a move that led from `start` to `next`. If that was the route's
// own move, the rest of it is kept, since a new search might pick another that's just as fast.
pub fn update(
  course: Course,
  start: Departure,
  move: Move,
  next: Departure,
  edit route: List<Move>,
) {
  proved require is_fastest(course, start, route)
  proved require course.after_move(start.position, start.turn, move) == next.position
  proved require next.turn == start.turn + 1
  claim is_fastest(course, next, route)
  claim route == if (old route).first() == move { (old route)[1..] } else { fastest(course, next) }

  if route.first() == move {
    proof the_rest_is_fastest(course, start, route, next)
    _ = route.remove(0)
  } else {
    route = fastest(course, next)
  }
}
