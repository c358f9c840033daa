test "a square's name reads back, in either case" (square: Square) {
  expect Square.from_name("{square}") == square
  expect Square.from_name("{square}".lower_ascii()) == square
}

expect Square.from_name("c12") == Square { column: 2, row: 11 }

test "a word that isn't a letter and a row names no square" {
  name = each("", "a", "7", "a0", "a-1", "aa1", "é1", "a99999999999999999999")
  expect Square.from_name(name) is none
}

test "a chart is read, with sea all round it" {
  island = Island("~.\n4H")
  expect island.squares().map(square => island.tile(square))
    == [:sea, :grass, :gate(4), :place(:harbour)]
  expect island.tile(Square { column: 2, row: 1 }) == :sea
  expect island.tile(Square { column: 0, row: 2 }) == :sea
  expect island.find(:gate(4)) == Square.from_name("A2")
  expect island.find(:gate(5)) is none
}
