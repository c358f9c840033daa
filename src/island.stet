// The ground that the race is run on. Couriers keep to the roads, tortoises keep to the grass, and
// they meet only at the gates.

type Column = Int where 0 <= it < 26  // Each column is named by a letter.
type Row = Size

pub table Direction | across: Int | down: Int {
  north             | 0           | -1
  east              | 1           | 0
  south             | 0           | 1
  west              | -1          | 0
}

pub data Square { column: Column, row: Row }

// A square is named as in a spreadsheet, so the top left one is A1.
Square is Shown {
  fn text(self) -> Text { "{Char(u8('A' + @column))}{@row + 1}" }
}

pub fn Square.from_name(name: Str) -> Square? {
  letter = try name.lower_ascii().bytes.first()
  column = try Column.of(Int(letter) - 'a')
  number = try name.bytes[1..].parse_digits(10)
  Square { column, row: try Row.of(i128(number) - 1) }
}

pub fn Square.beside(self, direction: Direction) -> Square? {
  column = try Column.of(@column + direction.across)
  Square { column, row: try Row.of(@row + direction.down) }
}

pub table Place | letter: u8 | title: Str {
  harbour       | 'H'        | "Harbour"
  fort          | 'F'        | "Fort"
  lighthouse    | 'L'        | "Lighthouse"
  mill          | 'M'        | "Mill"
  orchard       | 'O'        | "Orchard"
}

pub type Tile = sea | grass | road | gate(Int) | place(Place)

pub fn Tile.is_drivable(self) -> Bool { self is :road | :gate(_) | :place(_) }
pub fn Tile.is_walkable(self) -> Bool { self is :grass | :gate(_) }

fn read_tile(symbol: u8) -> Tile {
  match symbol {
    '~' => :sea
    '.' => :grass
    '+' => :road
    '1'..='9' => :gate(symbol - '0')
    else => :place(Place.all.first_where(place => place.letter == symbol) else panic("bad chart"))
  }
}

pub type Island { pub readonly rows: List<List<Tile>> }

// Reads a chart that's part of the program. It has ~ for sea, . for grass, + for road, a digit for
// each gate and a letter for each place.
pub fn Island.new(chart: Str) -> Island {
  Island { rows: chart.lines().map(line => line.bytes.map(read_tile)) }
}

// All that's off the chart is sea.
pub fn Island.tile(self, square: Square) -> Tile {
  row = @rows.get(square.row) else return :sea
  row.get(square.column) else :sea
}

// Lists the squares in reading order.
pub fn Island.squares(self) -> List<Square> {
  claim every square: Square { result.has(square) or @tile(square) == :sea }

  var squares = List<Square>()
  for row, tiles in @rows {
    for column in 0..tiles.size {
      invariant every square: Square {
        squares.has(square)
          or square.row > row
          or (square.row == row and square.column >= column)
          or @tile(square) == :sea
      }

      squares.push(Square { column, row })
    }
  }

  squares
}

pub fn Island.find(self, tile: Tile) -> Square? {
  @squares().first_where(square => @tile(square) == tile)
}

pub data Gate { number: Int, square: Square }

pub fn Island.gates(self) -> List<Gate> {
  gates = @squares().filter_map(square => {
    if @tile(square) is :gate(number) { Gate { number, square } } else { none }
  })

  gates.sorted_by(gate => gate.number)
}
