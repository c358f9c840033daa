import random
import ./helpers { at, herd_at }
import ./island { Island }
import ./setup

// One row of grass from A1 to M1, with a gate at E1.
fn strip() -> Trails { Trails(Island("....1........")) }

fn menu_of(herd: Herd, index: Size, turn: Size) -> List<Square> {
  herd.tortoises[index].menu(turn).map(meal => meal.leaf)
}

test "a tortoise plods to its leaf, eats it and goes home" {
  var herd = herd_at(["C1"])
  herd.lure(strip(), at("E1"), 1)
  track = List.filled_by(23, turn => "{herd.tortoises[0].square_on(turn)}").join("")
  expect track.replace("1", "") == "CCCCCDDDEEEEEEEEEEDDDCC"
  expect herd.tortoises[0].menu(1) == [Meal { leaf: at("E1"), starts: 8, ends: 15 }]
  expect herd.has_leaf_on(at("E1"), 14) and not herd.has_leaf_on(at("E1"), 15)
  expect herd.closures(at("E1"), 1) == [Closure { first: 7, last: 17 }]
  expect herd.closures(at("E1"), 17) == [Closure { first: 17, last: 17 }]
  expect herd.closures(at("E1"), 18) == []
}

test "a tortoise that only passes a gate shuts it on the way out and on the way home" {
  var herd = herd_at(["C1"])
  herd.lure(strip(), at("G1"), 1)
  expect herd.closures(at("E1"), 1)
    == [Closure { first: 7, last: 10 }, Closure { first: 26, last: 29 }]
}

test "the nearest tortoise gets the leaf, and the first wins a tie" {
  herd = herd_at(["I1", "A1"])
  expect ["D1", "E1", "F1"].map(leaf => herd.nearest(strip(), at(leaf), 1)) == [1, 0, 0]
}

test "nearest means by walking, and from where it is now" {
  expect herd_at(["A3", "D1"]).nearest(Trails(Island("....\n+++1\n....")), at("A1"), 1) == 1

  var herd = herd_at(["A1", "M1"])
  herd.lure(strip(), at("F1"), 1)
  expect herd.nearest(strip(), at("H1"), 1) == 1
  expect herd.nearest(strip(), at("H1"), 17) == 0
}

test "only a leaf that's less than half as far diverts a tortoise" {
  var herd = herd_at(["G1"])
  herd.lure(strip(), at("A1"), 1)
  herd.lure(strip(), at("J1"), 1)
  expect menu_of(herd, 0, 1) == [at("A1"), at("J1")]
  herd.lure(strip(), at("I1"), 1)
  expect menu_of(herd, 0, 1) == [at("I1"), at("A1"), at("J1")]
}

test "a tortoise finishes its meal, but turns back at once on its way home" {
  var herd = herd_at(["A1"])
  herd.lure(strip(), at("E1"), 1)
  herd.lure(strip(), at("F1"), 15)
  expect herd.tortoises[0].menu(15).map(meal => meal.starts) == [14, 24]

  expect herd.tortoises[0].square_on(37) == at("D1")
  herd.lure(strip(), at("G1"), 37)
  expect herd.tortoises[0].menu(37).map(meal => meal.starts) == [47]
}

// Measures walks by flooding the island from the goal, and shares nothing with Trails.
fn flood(island: Island, goal: Square) -> Map<Square, Int> {
  var steps = Map<Square, Int>(), edge: List<Square> = [goal], distance = 0
  while not edge.is_empty() {
    for square in edge { steps[square] = distance }
    edge = Set.of(edge.flat_map(around)).keys().filter(square => {
      island.tile(square) is :grass | :gate(_) and not steps.has(square)
    })

    distance += 1
  }

  steps
}

// North, east, south and west, in that order.
fn around(square: Square) -> List<Square> {
  ways: List<(Int, Int)> = [(0, -1), (1, 0), (0, 1), (-1, 0)]
  ways.filter_map(((across, down)) => {
    column = square.column + across
    row = square.row + down
    if 0 <= column < 26 and row >= 0 { Square { column, row } } else { none }
  })
}

// The model is a tortoise that knows only its square and its list of leaves, and decides turn by
// turn, as the rules tell it.
data Plodder { burrow: Square, square: Square, leaves: List<Square> = [], effort: Int = 0 }

data Model { plodders: List<Plodder>, steps_to: Map<Square, Map<Square, Int>> }

fn Plodder.tick(edit self, steps_to: Map<Square, Map<Square, Int>>) {
  goal = @leaves.first() else @burrow
  if @square == goal and @leaves.is_empty() { return }
  @effort += 1
  if @effort < (if @square == goal { 7 } else { 3 }) { return }
  @effort = 0
  if @square == goal {
    _ = @leaves.remove(0)
  } else {
    @square = around(@square).min_by(next => steps_to[goal].get(next) else 999) else panic("no way")
  }
}

fn Model.tick(edit self) {
  for edit plodder in @plodders { plodder.tick(@steps_to) }
}

// Plays a turn on which a leaf is tossed. A tortoise turns toward it only after that turn.
fn Model.toss_and_tick(edit self, island: Island, leaf: Square) {
  @steps_to[leaf] = flood(island, leaf)
  chosen = @plodders.find_min_by(plodder => @steps_to[leaf][plodder.square]) else panic("no herd")
  square = @plodders[chosen].square
  if @plodders[chosen].leaves.first() is some(goal)
      and 2 * @steps_to[leaf][square] >= @steps_to[goal][square] {
    @plodders[chosen].leaves.push(leaf)
    @tick()
  } else {
    @tick()
    @plodders[chosen].leaves.insert(0, leaf)
    @plodders[chosen].effort = 0
  }
}

// Tosses each leaf if its square is free, and waits so many turns. Then it watches them all go
// home.
fn expect_as_modelled(island: Island, burrows: [Str], tosses: [(Gap, Square)]) {
  trails = Trails(island)
  var herd = herd_at(burrows), turn: Size = 1
  var model = Model {
    plodders: burrows.map(name => Plodder { burrow: at(name), square: at(name) }),
    steps_to: Map.of(burrows, name => (at(name), flood(island, at(name)))),
  }

  turns: List<Square?> = tosses.flat_map(((gap, leaf)) => [some(leaf)] + List.filled(gap, none))
  while turn <= turns.size
      or model.plodders.any(
        plodder => plodder.square != plodder.burrow or plodder.leaves.size > 0
      ) {
    if turn <= turns.size
        and turns[turn - 1] is some(leaf)
        and model.plodders.all(plodder => plodder.square != leaf and not plodder.leaves.has(leaf)) {
      herd.lure(trails, leaf, turn)
      model.toss_and_tick(island, leaf)
    } else {
      model.tick()
    }

    turn += 1
    for index, plodder in model.plodders {
      expect herd.tortoises[index].square_on(turn) == plodder.square
      expect menu_of(herd, index, turn) == plodder.leaves
    }
  }
}

type Gap = Int where 0 <= it <= 12
type StripColumn = Int where 0 <= it <= 12

test "planned tracks match tortoises that decide turn by turn" (tosses: List<(Gap, StripColumn)>) {
  expect_as_modelled(
    Island("....1........"),
    ["A1", "K1"],
    (tosses + List.filled(8, (12, 0))).map(((gap, column)) => (gap, Square { column, row: 0 })),
  )
}

test "planned tracks match tortoises that decide turn by turn, on the real island" (
  seed: Int,
  gaps: [Gap; 12],
) {
  island = setup.home_island()
  ground = island.squares().filter(square => island.tile(square) is :grass | :gate(_))
  var rng = random.new(seed)
  tosses = gaps.map(gap => (gap, ground[rng.below(ground.size)]))
  expect_as_modelled(island, ["F4", "L6", "Q7", "G11"], tosses)
}
