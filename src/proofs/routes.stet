// The terms and lemmas that show that the search misses nothing, and that a route stays fastest.
part of routes

// Each position comes with moves that really are there on this turn.
spec fn is_drivable(course: Course, start: Departure, frontier: Frontier, turn: Int) -> Bool {
  every position, moves in frontier {
    start.turn + moves.size == turn and end_of(course, start, moves) == position
  }
}

spec fn has_no_new_exit(course: Course, from: Position, seen: Set<Position>) -> Bool {
  every direction: Direction {
    if course.exit(from, direction) is some(to) { seen.has(to) }
  }
}

// Each exit has been seen, unless its gate is shut on this turn.
spec fn has_every_move(course: Course, from: Position, turn: Int, seen: Set<Position>) -> Bool {
  every direction: Direction {
    if course.exit(from, direction) is some(to) {
      seen.has(to) or course.herd.is_shut(to.square, turn)
    }
  }
}

proof fn one_more_move(
  course: Course,
  start: Departure,
  moves: [Move],
  move: Move,
  from: Position,
) {
  require end_of(course, start, moves) == from
  claim end_of(course, start, moves + [move])
    == course.after_move(from, start.turn + moves.size, move)
}

// Whatever can be reached by this turn has been seen.
spec fn covers(course: Course, start: Departure, turn: Int, seen: Set<Position>) -> Bool {
  every moves: List<Move> {
    if start.turn + moves.size <= turn and end_of(course, start, moves) is some(end) {
      seen.has(end)
    }
  }
}

proof fn covers_next_turn(
  course: Course,
  start: Departure,
  turn: Int,
  before: Set<Position>,
  after: Set<Position>,
) {
  require covers(course, start, turn, before), start.turn <= turn
  require every from in before {
    after.has(from) and has_every_move(course, from, turn, after)
  }

  claim covers(course, start, turn + 1, after)
}

// To make a move and then go on from where it ends is to make all of those moves from the start.
pub proof fn first_move(
  course: Course,
  start: Departure,
  move: Move,
  next: Departure,
  rest: [Move],
) {
  require course.after_move(start.position, start.turn, move) == next.position
  require next.turn == start.turn + 1
  claim end_of(course, start, [move] + rest) == end_of(course, next, rest)

  if rest.size > 0 { first_move(course, start, move, next, rest[..rest.size - 1]) }
}

// After its first move, the rest of a fastest route is still a fastest route.
proof fn the_rest_is_fastest(course: Course, start: Departure, route: [Move], next: Departure) {
  require is_fastest(course, start, route), route.size > 0
  require course.after_move(start.position, start.turn, route[0]) == next.position
  require next.turn == start.turn + 1
  claim is_fastest(course, next, route[1..])

  // The rest still finishes.
  first_move(course, start, route[0], next, route[1..])

  // Anything faster from here would have been faster from the start, after the same first move.
  prove every other: List<Move> {
    end_of(course, next, other) == end_of(course, start, [route[0]] + other)
  } by {
    first_move(course, start, route[0], next, other)
  }
}
