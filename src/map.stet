// Draws the island, three characters to a square.
import ./island { Direction, Island, Square }
import ./race { Race }

pub const legend = """
  YOU RIV  couriers (Y+R together)    [M]  a stop        ═══  your suggested route
  (A)      a tortoise                  *   a leaf         a   its way to a leaf
  ─3─      an open gate               #3#  a shut gate    .   grass
  """

table road_piece(north: Bool, east: Bool, south: Bool, west: Bool) -> Str {
  true  | true  | true  | true  => "─┼─"
  true  | true  | true  | false => " ├─"
  true  | false | true  | true  => "─┤ "
  false | true  | true  | true  => "─┬─"
  true  | true  | false | true  => "─┴─"
  true  | true  | false | false => " └─"
  true  | false | false | true  => "─┘ "
  false | true  | true  | false => " ┌─"
  false | false | true  | true  => "─┐ "
  _     | false | _     | false => " │ "
  _     | _     | _     | _     => "───"
}

fn has_road(island: Island, square: Square, direction: Direction) -> Bool {
  square.beside(direction) is some(next) and island.tile(next).is_drivable()
}

fn ground(island: Island, square: Square) -> Text {
  match island.tile(square) {
    :sea => "~~~"
    :grass => " . "
    :gate(number) => if has_road(island, square, :east) { "─{number}─" } else { " {number} " }
    :place(place) => "[{Char(place.letter)}]"
    :road => road_piece(
      has_road(island, square, :north),
      has_road(island, square, :east),
      has_road(island, square, :south),
      has_road(island, square, :west),
    )
  }
}

table doubled(line: Char) -> Char {
  '─'  => '═'
  '│'  => '║'
  '┌'  => '╔'
  '┐'  => '╗'
  '└'  => '╚'
  '┘'  => '╝'
  '├'  => '╠'
  '┤'  => '╣'
  '┬'  => '╦'
  '┴'  => '╩'
  '┼'  => '╬'
  else => line
}

// At a junction, a side road that the route doesn't take stays single.
fn route_piece(island: Island, square: Square, route: [Square]) -> Text {
  var lines = ground(island, square).char_list()
  lines[1] = doubled(lines[1])
  if square.beside(:west) is some(west) and route.has(west) { lines[0] = doubled(lines[0]) }
  if square.beside(:east) is some(east) and route.has(east) { lines[2] = doubled(lines[2]) }
  lines.map(line => "{line}").join("")
}

// Returns what's drawn over the ground. Whatever is put in later covers what was there.
fn pieces(race: Race) -> Map<Square, Text> {
  var pieces = Map<Square, Text>()
  now = race.turn()
  you = race.you.position.square
  route = race.next_leg(:you).map(waypoint => waypoint.position.square) + [you]
  for square in route { pieces[square] = route_piece(race.island, square, route) }

  for tortoise in race.herd.tortoises {
    last_meal = tortoise.menu(now).last() else continue
    for turn in now..last_meal.starts {
      square = tortoise.square_on(turn)
      if race.island.tile(square) is :grass {
        pieces[square] = " {tortoise.name[..1].lower_ascii()} "
      }
    }
  }

  for tortoise in race.herd.tortoises {
    for meal in tortoise.menu(now) {
      pieces[meal.leaf] = if race.island.tile(meal.leaf) is :gate(number) {
        "*{number}*"
      } else {
        " * "
      }
    }
  }

  for gate in race.island.gates() {
    if race.herd.shuts(gate.square, now) { pieces[gate.square] = "#{gate.number}#" }
  }

  for tortoise in race.herd.tortoises { pieces[tortoise.square_on(now)] = "({tortoise.name[..1]})" }

  pieces[race.rival.position.square] = "RIV"
  pieces[you] = if you == race.rival.position.square { "Y+R" } else { "YOU" }
  pieces
}

pub fn draw(race: Race) -> List<Text> {
  rows = race.island.rows
  covered = pieces(race)
  letters = List.filled_by(rows[0].size, column => "{Char(u8('A' + column))}")
  var lines: List<Text> = ["    " + letters.join("  ")]
  for row, tiles in rows {
    var line = "{row + 1}".pad_start(2) + " "
    for column in 0..tiles.size {
      square = Square { column, row }
      line.add(covered.get(square) else ground(race.island, square))
    }

    lines.push(line.trim_end())
  }

  lines
}
