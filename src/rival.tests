import ./helpers { at, follow_route, herd_at }
import ./island { Island }
import ./setup

// Measures the rival's lead by driving the race out, and not by asking for a forecast.
fn lead_when_driven(take race: Race) -> Int {
  while race.outcome() is none { race.act(follow_route(race, race.to_act())) }
  race.route(:you).size - race.route(:rival).size
}

test "it shuts a gate that you need after it has gone through itself" {
  // You go to the Mill first, and the rival to the Fort, which is behind the gate.
  var race = Race(Island("F1H++++M\n........"), herd_at(["D2"]), [:mill, :fort])
  race.act(:move(:drive(:east)))
  expect choose(race) == :toss(at("B1"))
}

test "it keeps its leaves when a lure would catch it too" {
  var race = Race(Island("H+++++1+M\n........."), herd_at(["G2"]), [:mill])
  race.act(:move(:drive(:east)))
  expect choose(race) == :move(:drive(:east))
}

test "it saves a leaf for a large gain, unless it isn't winning near the end" {
  expect is_worth_a_leaf(0, 5, 60) and not is_worth_a_leaf(0, 4, 60)
  expect is_worth_a_leaf(0, 1, 20) and not is_worth_a_leaf(0, 1, 21)
  expect not is_worth_a_leaf(1, 2, 20) and not is_worth_a_leaf(-3, -3, 20)
}

test "no other square would have cost you more, when the race is driven out" {
  var race = setup.numbered_race(each(2, 11))
  race.act(follow_route(race, :you))
  :toss(chosen) = choose(race) else panic("these races open with a toss")
  var best = copy race
  best.act(:toss(chosen))
  cost = lead_when_driven(best)
  expect cost >= lead_when_driven(race) + 5

  for leaf in race.island.squares() {
    var other = copy race
    other.act(:toss(leaf)) catch _ { continue }
    expect lead_when_driven(other) <= cost
  }
}

test "it plays only legal actions, and beats a courier who never tosses" {
  var race = setup.numbered_race(each(1, 2, 3, 4))
  while race.outcome() is none {
    race.act(follow_route(race, :you))
    race.act(choose(race))
  }

  expect race.outcome() == :won(:rival)
}
