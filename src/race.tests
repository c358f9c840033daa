import random
import ./helpers { any_action, at, follow_route, short_race, square_race }

const east: Action = :move(:drive(:east))
const west: Action = :move(:drive(:west))
const wait: Action = :move(:wait)

fn play(edit race: Race, turns: [(Action, Action)]) {
  for (yours, rivals) in turns {
    race.act(yours)
    race.act(rivals)
  }
}

test "couriers who finish on the same turn tie" {
  var race = short_race()
  expect race.arrival(:you) == 8 and race.arrival(:rival) == 8
  play(edit race, List.filled(4, (east, east)) + List.filled(3, (west, west)))
  race.act(west)
  expect race.outcome() is none and race.arrival(:you) == 8

  var slower = copy race
  slower.act(wait)
  expect slower.outcome() == :won(:you)

  race.act(west)
  expect race.outcome() == :dead_heat
  expect race.act(wait) fails Refusal.race_is_over
}

test "the rival wins by finishing first" {
  var race = short_race()
  play(edit race, List.filled(4, (wait, east)) + List.filled(4, (wait, west)))
  expect race.outcome() == :won(:rival)
  expect race.lead(:rival) == 8 and race.lead(:you) == -8
}

test "a toss takes a turn and a leaf, and can catch its own author" {
  var race = short_race()
  race.act(:toss(at("C1")))
  expect race.you.leaves == 2 and race.rival.leaves == 3 and race.to_act() == :rival
  expect race.you.position.square == at("A1")
  expect race.arrival(:you) == 17 and race.arrival(:rival) == 17
}

test "a leaf needs a free square that a tortoise can reach, and there are only three" {
  var race = short_race()
  expect race.act(:toss(at("B1"))) fails Refusal.out_of_reach
  expect race.act(:toss(at("Z9"))) fails Refusal.out_of_reach
  expect race.act(:toss(at("C2"))) fails Refusal.tortoise_there
  race.act(:toss(at("A2")))
  expect race.act(:toss(at("A2"))) fails Refusal.leaf_there
  race.act(wait)
  play(edit race, [(:toss(at("B2")), wait), (:toss(at("D2")), wait)])
  expect race.act(:toss(at("E2"))) fails Refusal.no_leaves
}

test "a square is taken only while a tortoise or a leaf is on it" {
  var race = short_race()
  play(edit race, [(:toss(at("A2")), wait)])  // It's on B2 on turn 5, and eats on turns 8 to 15.
  turn = each(2, 4, 5, 7, 8, 14, 15, 17, 18, 20, 21)
  while race.turn() < turn { play(edit race, [(wait, wait)]) }
  if each(Side.all) is :rival { race.act(wait) }

  name = each("A2", "B2", "C2")
  tortoise = match turn {
    8..=17 => "A2"
    5..=7 | 18..=20 => "B2"
    else => "C2"
  }

  if name == tortoise {
    expect race.act(:toss(at(name))) fails Refusal.tortoise_there
  } else if name == "A2" and turn < 8 {
    expect race.act(:toss(at(name))) fails Refusal.leaf_there
  } else {
    expect race.act(:toss(at(name))) succeeds
  }
}

test "a courier can't stop to toss on a gate that has shut" {
  var race = short_race()
  play(edit race, [(wait, :toss(at("C1"))), (east, wait), (east, wait)])
  expect race.act(:toss(at("A2"))) fails Refusal.barred(:shut_gate(_))
  race.act(east)
}

type Step = act(Move) | toss(Column, Bool)
type Column = Int where 0 <= it <= 4

test "whatever both sides do, no courier meets a tortoise" (steps: List<Step>) {
  var race = short_race()
  for step in steps {
    action: Action = match step {
      :act(move) => :move(move)
      :toss(column, on_road) => :toss(Square { column, row: if on_road { 0 } else { 1 } })
    }

    before = race
    race.act(action) catch _ { expect race == before }
    tortoise = race.herd.tortoises[0].square_on(race.turn())
    expect tortoise != race.you.position.square and tortoise != race.rival.position.square
  }
}

fn searched_route(race: Race, side: Side) -> List<Move> {
  courier = race.courier(side)
  routes.fastest(race.course(side), Departure { position: courier.position, turn: courier.turn })
}

test "your route is chosen afresh just when someone tosses or you steer off it" (seed: Int) {
  var race = square_race(), rng = random.new(seed)
  expect race.route(:you) == searched_route(race, :you)
  while race.outcome() is none {
    side = race.to_act()
    shown = race.route(:you)
    planned = follow_route(race, side)
    action = any_action(race, [:toss, :toss, :stray, :wait], odds: 12, edit rng)
    race.act(action) catch _ { continue }
    if action is :move(_) and side is :rival {
      expect race.route(:you) == shown
    } else if action == planned {
      expect race.route(:you) == shown[1..]
    } else {
      expect race.route(:you) == searched_route(race, :you)
    }

    expect race.route(:you).size == searched_route(race, :you).size
    expect race.route(:rival) == searched_route(race, :rival)
  }
}
