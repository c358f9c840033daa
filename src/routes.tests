import ./helpers { at, herd_at }
import ./island { Island, Place }
import ./setup
import ./tortoises { Herd }
import ./trails { Trails }

// Spells the route from A1 to the Mill, with a letter for each direction and a dot for a wait.
fn route_to_mill(island: Island, herd: Herd, turn: Size) -> Text {
  stops: List<Place> = [:mill]
  start = Departure { position: Position { square: at("A1"), stops_made: 0 }, turn }
  moves = fastest(Course { island, herd, stops }, start)
  moves.map(move => if move is :drive(direction) { direction.name[..1] } else { "." }).join("")
}

test "a route beats the gate, goes round it or waits for it, whichever is soonest" {
  island = Island("H+1+M\n+...+\n+++++")
  var herd = herd_at(["C2"])
  herd.lure(Trails(island), at("C1"), 1)  // The gate is shut on turns 4 to 14.
  expect route_to_mill(island, herd, 2) == "eeee"
  expect route_to_mill(island, herd, 3) == "sseeeenn"
  expect route_to_mill(island, herd, 9) == "sseeeenn"
  expect route_to_mill(island, herd, 11) == "e...eee"
  expect route_to_mill(island, herd, 14) == "eeee"
}

test "a courier who has finished has no moves to make" {
  island = Island("H.")
  herd = herd_at(["B1"])
  stops: List<Place> = [:harbour]
  course = Course { island, herd, stops }
  position = Position { square: at("A1"), stops_made: 1 }
  expect fastest(course, Departure { position, turn: 1 }) == []
}

// The model tries every move from every position on every turn.
fn fewest_turns(course: Course, start: Position, first_turn: Size) -> Int {
  moves: List<Move> = [:wait, :drive(:north), :drive(:east), :drive(:south), :drive(:west)]
  var positions = Set.of([start]), turn = first_turn
  while not positions.any(position => course.is_finished(position)) {
    var next = Set<Position>()
    for position in positions {
      for move in moves {
        next.add(course.move(position, turn, move) catch _ { continue })
      }
    }

    positions = next
    turn += 1
  }

  turn - first_turn
}

type Gate = Int where 1 <= it <= 9
type Stops = List<Place> where it.size <= 4
type Turn = Int where 1 <= it <= 40

test "on the real island, the route can be driven and matches a search of every move" (
  gates: [Gate; 6],
  stops: Stops,
  origin: Place,
  turn: Turn,
) {
  island = setup.home_island()
  trails = Trails(island)
  var herd = herd_at(["F4", "L6", "Q7", "G11"])
  for gate in gates {
    herd.lure(trails, island.find(:gate(gate)) else panic("no gate"), 1)
  }

  course = Course { island, herd, stops }
  start = Position { square: island.find(:place(origin)) else panic("no place"), stops_made: 0 }
  route = fastest(course, Departure { position: start, turn })
  expect route.size == fewest_turns(course, start, turn)

  var position = start
  for index, move in route { position = course.move(position, turn + index, move) }
  expect course.is_finished(position)
}
