// How far a tortoise has to walk, and which way it goes.
import ./island { Direction, Island, Square }

part proofs/trails

pub spec fn is_open_ground(island: Island, square: Square) -> Bool {
  island.tile(square) is :grass | :gate(_)
}

pub spec fn are_neighbours(a: Square, b: Square) -> Bool {
  (a.column == b.column and (a.row == b.row + 1 or b.row == a.row + 1))
    or (a.row == b.row and (a.column == b.column + 1 or b.column == a.column + 1))
}

// Holds the steps between every two squares that a tortoise can walk between.
pub type Trails { steps_to: Map<Square, Map<Square, Size>> }
  claim every goal, steps in @steps_to {
    counts_down_to(steps, goal) and has_no_short_cut(@steps_to, steps)
  }

// A walk goes a square at a time, and only where a tortoise can stand. It leaves out `from`.
pub spec fn Trails.is_walk(self, from: Square, walk: [Square], to: Square) -> Bool {
  @steps_to.has(from) and (walk.last() else from) == to and every index, square in walk {
    @steps_to.has(square)
      and are_neighbours(if index == 0 { from } else { walk[index - 1] }, square)
  }
}

// Queues each neighbour that's new, as one step further than this square.
fn explore(
  island: Island,
  square: Square,
  edit steps: Map<Square, Size>,
  edit queue: Deque<Square>,
) {
  proved require steps.has(square)
  spec further = (old steps)[square] + 1
  claim every reached, count in old steps { steps.get(reached) == count }
  claim every reached, count in steps {
    (old steps).has(reached)
      or (count == further
        and are_neighbours(square, reached)
        and is_open_ground(island, reached)
        and queue.items().has(reached))
  }

  claim (old queue).items().is_prefix_of(queue.items())
  claim every index in (old queue).size..queue.size { steps.get(queue.items()[index]) == further }
  claim every next: Square {
    if are_neighbours(square, next) and is_open_ground(island, next) { steps.has(next) }
  }

  for direction in Direction.all {
    next = square.beside(direction) else continue
    if island.tile(next).is_walkable() and not steps.has(next) {
      steps[next] = steps[square] + 1
      queue.push_back(next)
    }
  }
}

fn steps_from_everywhere(island: Island, goal: Square) -> Map<Square, Size> {
  proved require is_open_ground(island, goal)
  claim are_distances(island, result, goal)

  var steps = Map<Square, Size>(), queue = Deque<Square>()
  steps[goal] = 0
  queue.push_back(goal)
  while queue.pop_front() is some(square) {
    invariant counts_down_to(steps, goal)
    invariant every reached, _ in steps { is_open_ground(island, reached) }
    invariant every reached, count in steps {
      queue.items().has(reached) or is_explored(island, steps, reached, count)
    }

    // The queue is in order of distance, and nothing is more than a step beyond its front.
    invariant every waiting in queue.items() { steps.has(waiting) }
    invariant every i in 0..queue.size {
      every j in i..queue.size { steps[queue.items()[i]] <= steps[queue.items()[j]] }
    }

    invariant every waiting in queue.items() {
      every _, count in steps { count <= steps[waiting] + 1 }
    }

    explore(island, square, edit steps, edit queue)
  }

  steps
}

pub fn Trails.new(island: Island) -> Trails {
  claim every square: Square { result.has(square) == is_open_ground(island, square) }

  goals = island.squares().filter(square => island.tile(square).is_walkable())
  var steps_to = Map<Square, Map<Square, Size>>()
  for index, goal in goals {
    invariant every square: Square { steps_to.has(square) == goals[..index].has(square) }
    invariant every done, steps in steps_to { are_distances(island, steps, done) }

    steps_to[goal] = steps_from_everywhere(island, goal)
  }

  prove every square: Square { steps_to.has(square) == is_open_ground(island, square) }
  Trails { steps_to }
}

// The squares that a tortoise can stand on, in reading order.
pub fn Trails.squares(self) -> List<Square> { @steps_to.keys() }
pub fn Trails.has(self, square: Square) -> Bool { @steps_to.has(square) }

// The island's grass has to be all joined up by gates.
pub fn Trails.steps(self, from: Square, to: Square) -> Size {
  // No walk is shorter, and there's always a step to take that leaves one fewer.
  claim every walk: List<Square> {
    if @is_walk(from, walk, to) { result <= walk.size }
  } by {
    no_walk_is_shorter(self, from, walk, to)
  }

  claim if from == to {
    result == 0
  } else {
    any next, count in @steps_to[to] {
      @has(next) and are_neighbours(from, next) and count + 1 == result
    }
  }

  @steps_to[to][from]
}

// Returns the squares of a shortest walk, without `from`. Where there's a choice, a tortoise
// prefers north, then east, south and west.
pub fn Trails.walk(self, from: Square, to: Square) -> List<Square> {
  claim @is_walk(from, result, to) and result.size == @steps(from, to)

  steps = @steps_to[to]
  var walk = List<Square>(), square = from
  while square != to {
    invariant @is_walk(from, walk, square) or not steps.has(from)
    invariant steps.has(from) or square == from
    invariant if steps.has(from) { steps.get(square) == steps[from] - walk.size }

    neighbours = Direction.all.filter_map(direction => square.beside(direction))
    square = neighbours.first_where(next => steps.get(next) == steps[square] - 1)
      else panic("some neighbour is a step nearer")
    walk.push(square)
  }

  walk
}
