// The rules of the road, which the race and the route finder both go by.
import ./island { Direction, Island, Place, Square }
import ./tortoises { Herd }

pub type Move = drive(Direction) | wait
pub data Position { square: Square, stops_made: Size }
pub type Obstacle = no_road | shut_gate(Square)

// All that decides where one courier can go. The stops have to be made in order.
pub data Course { island: read Island, herd: read Herd, stops: [Place] }

pub fn Course.is_finished(self, position: Position) -> Bool { position.stops_made >= @stops.size }

// Returns where the road leads, whatever the gates are doing.
pub fn Course.exit(self, from: Position, direction: Direction) -> Position? {
  // A courier drives one square, and can use every road and nothing else.
  claim (result is not none)
    == (from.square.beside(direction) is some(next)
      and @island.tile(next) is :road | :gate(_) | :place(_))
  claim if result is some(to) {
    to.square.column == from.square.column + direction.across
      and to.square.row == from.square.row + direction.down
  }

  // A stop counts just when it's the next one.
  claim if result is some(to) {
    is_delivery = @island.tile(to.square) is :place(place) and @stops.get(from.stops_made) == place
    to.stops_made == from.stops_made + if is_delivery { 1 } else { 0 }
  }

  square = try from.square.beside(direction)
  tile = @island.tile(square)
  if not tile.is_drivable() { return none }
  is_next_stop = from.stops_made < @stops.size and tile == :place(@stops[from.stops_made])
  Position { square, stops_made: if is_next_stop { from.stops_made + 1 } else { from.stops_made } }
}

// Returns where a move on this turn ends, or none if it isn't allowed.
pub spec fn Course.after_move(self, from: Position, turn: Int, move: Move) -> Position? {
  to = if move is :drive(direction) { try @exit(from, direction) } else { from }
  if @herd.is_shut(to.square, turn) { none } else { to }
}

pub fn Course.move(self, from: Position, turn: Size, move: Move) -> Position {
  claim succeeds == (@after_move(from, turn, move) is not none)
  claim if succeeds { @after_move(from, turn, move) == result }

  // Nobody drives onto a tortoise, or stays where one is about to step.
  claim if succeeds {
    every tortoise in @herd.tortoises {
      tortoise.square_on(turn) != result.square and tortoise.square_on(turn + 1) != result.square
    }
  }

  to = match move {
    :drive(direction) => @exit(from, direction) else fail Obstacle.no_road
    :wait => from
  }

  if @herd.shuts(to.square, turn) { fail Obstacle.shut_gate(to.square) }
  to
}
