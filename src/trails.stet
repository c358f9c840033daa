// How far a tortoise has to walk, and which way it goes.
import ./island { Direction, Island, Square }

// Holds the steps between every two squares that a tortoise can walk between.
pub type Trails { steps_to: Map<Square, Map<Square, Size>> }

fn steps_from_everywhere(island: Island, goal: Square) -> Map<Square, Size> {
  var steps = Map<Square, Size>(), queue = Deque<Square>()
  steps[goal] = 0
  queue.push_back(goal)
  while queue.pop_front() is some(square) {
    for direction in Direction.all {
      next = square.beside(direction) else continue
      if island.tile(next).is_walkable() and not steps.has(next) {
        steps[next] = steps[square] + 1
        queue.push_back(next)
      }
    }
  }

  steps
}

pub fn Trails.new(island: Island) -> Trails {
  goals = island.squares().filter(square => island.tile(square).is_walkable())
  Trails { steps_to: Map.of(goals, goal => (goal, steps_from_everywhere(island, goal))) }
}

// The squares that a tortoise can stand on, in reading order.
pub fn Trails.squares(self) -> List<Square> { @steps_to.keys() }
pub fn Trails.has(self, square: Square) -> Bool { @steps_to.has(square) }

// The island's grass has to be all joined up by gates.
pub fn Trails.steps(self, from: Square, to: Square) -> Size { @steps_to[to][from] }

// Returns the squares of a shortest walk, without `from`. Where there's a choice, a tortoise
// prefers north, then east, south and west.
pub fn Trails.walk(self, from: Square, to: Square) -> List<Square> {
  steps = @steps_to[to]
  var walk = List<Square>(), square = from
  while square != to {
    neighbours = Direction.all.filter_map(direction => square.beside(direction))
    square = neighbours.first_where(next => steps.get(next) == steps[square] - 1)
      else panic("some neighbour is a step nearer")
    walk.push(square)
  }

  walk
}
