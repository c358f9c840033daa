// The terms and the lemma that show that the steps in the table are the fewest possible.
part of trails

// Each square but the goal has a neighbour that's a step nearer.
spec fn counts_down_to(steps: Map<Square, Size>, goal: Square) -> Bool {
  steps.get(goal) == 0 and every square, count in steps {
    square == goal or any next, less in steps { are_neighbours(square, next) and less + 1 == count }
  }
}

// Each neighbour that can be walked on has been reached, in at most one more step.
spec fn is_explored(island: Island, steps: Map<Square, Size>, square: Square, count: Int) -> Bool {
  every next: Square {
    if are_neighbours(square, next) and is_open_ground(island, next) {
      steps.get(next) is some(more) and more <= count + 1
    }
  }
}

spec fn are_distances(island: Island, steps: Map<Square, Size>, goal: Square) -> Bool {
  counts_down_to(steps, goal) and every square, count in steps {
    is_open_ground(island, square) and is_explored(island, steps, square, count)
  }
}

// This says that every square is explored, in terms of the table alone.
spec fn has_no_short_cut(
  steps_to: Map<Square, Map<Square, Size>>,
  steps: Map<Square, Size>,
) -> Bool {
  every square, count in steps {
    steps_to.has(square) and every next, _ in steps_to {
      if are_neighbours(square, next) { steps.get(next) is some(more) and more <= count + 1 }
    }
  }
}

proof fn no_walk_is_shorter(trails: Trails, from: Square, walk: [Square], to: Square) {
  require trails.is_walk(from, walk, to)
  claim trails.steps_to.get(to) is some(steps)
    and steps.get(from) is some(count)
    and count <= walk.size

  if walk.size > 0 { no_walk_is_shorter(trails, walk[0], walk[1..], to) }
}
