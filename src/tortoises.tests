import ./helpers { at, herd_at }
import ./island { Island }

// One row of grass from A1 to M1, with a gate at E1.
fn strip() -> Trails { Trails(Island("....1........")) }

fn menu_of(herd: Herd, index: Size, turn: Size) -> List<Square> {
  herd.tortoises[index].menu(turn).map(meal => meal.leaf)
}

test "a tortoise plods to its leaf, eats it and goes home" {
  var herd = herd_at(["C1"])
  herd.lure(strip(), at("E1"), 1)
  track = List.filled_by(23, turn => "{herd.tortoises[0].square_on(turn)}").join("")
  expect track.replace("1", "") == "CCCCCDDDEEEEEEEEEEDDDCC"
  expect herd.tortoises[0].menu(1) == [Meal { leaf: at("E1"), starts: 8, ends: 15 }]
  expect herd.has_leaf_on(at("E1"), 14) and not herd.has_leaf_on(at("E1"), 15)
  expect herd.closures(at("E1"), 1) == [Closure { first: 7, last: 17 }]
  expect herd.closures(at("E1"), 17) == [Closure { first: 17, last: 17 }]
  expect herd.closures(at("E1"), 18) == []
}

test "a tortoise that only passes a gate shuts it on the way out and on the way home" {
  var herd = herd_at(["C1"])
  herd.lure(strip(), at("G1"), 1)
  expect herd.closures(at("E1"), 1)
    == [Closure { first: 7, last: 10 }, Closure { first: 26, last: 29 }]
}

test "the nearest tortoise gets the leaf, and the first wins a tie" {
  herd = herd_at(["I1", "A1"])
  expect ["D1", "E1", "F1"].map(leaf => herd.nearest(strip(), at(leaf), 1)) == [1, 0, 0]
}

test "nearest means by walking, and from where it is now" {
  expect herd_at(["A3", "D1"]).nearest(Trails(Island("....\n+++1\n....")), at("A1"), 1) == 1

  var herd = herd_at(["A1", "M1"])
  herd.lure(strip(), at("F1"), 1)
  expect herd.nearest(strip(), at("H1"), 1) == 1
  expect herd.nearest(strip(), at("H1"), 17) == 0
}

test "only a leaf that's less than half as far diverts a tortoise" {
  var herd = herd_at(["G1"])
  herd.lure(strip(), at("A1"), 1)
  herd.lure(strip(), at("J1"), 1)
  expect menu_of(herd, 0, 1) == [at("A1"), at("J1")]
  herd.lure(strip(), at("I1"), 1)
  expect menu_of(herd, 0, 1) == [at("I1"), at("A1"), at("J1")]
}

test "a tortoise finishes its meal, but turns back at once on its way home" {
  var herd = herd_at(["A1"])
  herd.lure(strip(), at("E1"), 1)
  herd.lure(strip(), at("F1"), 15)
  expect herd.tortoises[0].menu(15).map(meal => meal.starts) == [14, 24]

  expect herd.tortoises[0].square_on(37) == at("D1")
  herd.lure(strip(), at("G1"), 37)
  expect herd.tortoises[0].menu(37).map(meal => meal.starts) == [47]
}

type Gap = Int where 0 <= it <= 12
type StripColumn = Int where 0 <= it <= 12

// The model is a tortoise that knows only its square and its list of leaves, and decides turn by
// turn, as the rules tell it.
data Plodder { burrow: Int, column: Int, leaves: List<Int>, effort: Int = 0 }

fn Plodder.tick(edit self) {
  goal = @leaves.first() else @burrow
  if @column == goal and @leaves.is_empty() { return }
  @effort += 1
  if @effort < (if @column == goal { 7 } else { 3 }) { return }
  @effort = 0
  if @column == goal { _ = @leaves.remove(0) } else { @column += (goal - @column).sign() }
}

test "planned tracks match tortoises that decide turn by turn" (tosses: List<(Gap, StripColumn)>) {
  trails = strip()
  var herd = herd_at(["A1", "K1"]), turn: Size = 1
  var model: List<Plodder> = [0, 10].map(column => Plodder { burrow: column, column, leaves: [] })
  for (gap, column) in tosses + List.filled(8, (12, 0)) {
    leaf = Square { column, row: 0 }
    is_free = not herd.is_on(leaf, turn) and not herd.has_leaf_on(leaf, turn)
    distances = model.map(plodder => (plodder.column - column).abs())
    chosen = if distances[0] <= distances[1] { 0 } else { 1 }
    goal = model[chosen].leaves.first()
    goes_first = goal is none
      or (goal is some(first) and 2 * distances[chosen] < (first - model[chosen].column).abs())
    if is_free { herd.lure(trails, leaf, turn) }

    for tick in 0..=gap {
      if tick == 0 and is_free and not goes_first { model[chosen].leaves.push(column) }
      for edit plodder in model { plodder.tick() }
      if tick == 0 and is_free and goes_first {
        model[chosen].leaves.insert(0, column)
        model[chosen].effort = 0
      }

      turn += 1
      for index, plodder in model {
        expect herd.tortoises[index].square_on(turn).column == plodder.column
        expect menu_of(herd, index, turn).map(square => Int(square.column)) == plodder.leaves
      }
    }
  }
}
