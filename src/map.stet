// Draws the island, three characters to a square.
import ./island { Direction, Island, Square }

table road_piece(north: Bool, east: Bool, south: Bool, west: Bool) -> Str {
  true  | true  | true  | true  => "─┼─"
  true  | true  | true  | false => " ├─"
  true  | false | true  | true  => "─┤ "
  false | true  | true  | true  => "─┬─"
  true  | true  | false | true  => "─┴─"
  true  | true  | false | false => " └─"
  true  | false | false | true  => "─┘ "
  false | true  | true  | false => " ┌─"
  false | false | true  | true  => "─┐ "
  _     | false | _     | false => " │ "
  _     | _     | _     | _     => "───"
}

fn has_road(island: Island, square: Square, direction: Direction) -> Bool {
  square.beside(direction) is some(next) and island.tile(next).is_drivable()
}

fn ground(island: Island, square: Square) -> Text {
  match island.tile(square) {
    :sea => "~~~"
    :grass => " . "
    :gate(number) => if has_road(island, square, :east) { "─{number}─" } else { " {number} " }
    :place(place) => "[{Char(place.letter)}]"
    :road => road_piece(
      has_road(island, square, :north),
      has_road(island, square, :east),
      has_road(island, square, :south),
      has_road(island, square, :west),
    )
  }
}

pub fn draw(island: Island) -> List<Text> {
  letters = List.filled_by(island.rows[0].size, column => "{Char(u8('A' + column))}")
  var lines: List<Text> = ["    " + letters.join("  ")]
  for row, tiles in island.rows {
    cells = List.filled_by(tiles.size, column => ground(island, Square { column, row }))
    lines.push("{row + 1}".pad_start(2) + " " + cells.join("").trim_end())
  }

  lines
}
