import ./helpers { at, follow_route, herd_at, race_under_way }
import ./island { Island }
import ./setup

// Measures the rival's lead by driving the race out, and not by asking for a forecast.
fn lead_when_driven(take race: Race) -> Int {
  while race.outcome() is none { race.act(follow_route(race, race.to_act())) }
  race.route(:you).size - race.route(:rival).size
}

test "the rival shuts a gate that you need after it has gone through itself" {
  // You go to the Mill first, and the rival to the Fort, which is behind the gate.
  var race = Race(Island("F1H++++M\n........"), herd_at(["D2"]), [:mill, :fort])
  race.act(:move(:drive(:east)))
  expect choose(race) == :toss(at("B1"))
}

test "the rival keeps its leaves when a lure would catch it too" {
  var race = Race(Island("H+++++1+M\n........."), herd_at(["G2"]), [:mill])
  race.act(:move(:drive(:east)))
  expect choose(race) == :move(:drive(:east))
}

test "the rival's last 20 turns are counted from now, however late the race is" {
  // Shutting the gate gains only 3 turns, since there's a short way round it.
  var race = Race(Island("........\nF1H++++M\n+++~~~~~"), herd_at(["D1"]), [:mill, :fort])
  first_turn = each(1, 40)
  while race.turn() < first_turn { race.act(:move(:wait)) }
  race.act(follow_route(race, :you))
  :toss(leaf) = choose(race) else panic("any gain will do")
  race.act(:toss(leaf))
  expect lead_when_driven(race) == 3
}

// Returns the square that the rival chose.
fn expect_best_toss(race: Race) -> Square {
  :toss(chosen) = choose(race) else panic("the rival tosses here")
  var best = copy race
  best.act(:toss(chosen))
  cost = lead_when_driven(best)
  expect cost >= lead_when_driven(race) + 5

  for leaf in race.island.squares() {
    var other = copy race
    other.act(:toss(leaf)) catch _ { continue }
    expect lead_when_driven(other) <= cost
  }

  chosen
}

test "no other square would cost you more than the rival's, when the race is driven out" {
  set_time_limit(120s)
  var race = setup.numbered_race(each(2, 11))
  race.act(follow_route(race, :you))
  _ = expect_best_toss(race)
}

test "the rival finds the best toss in mid-race, when it's on the grass and tortoises are busy" {
  set_time_limit(120s)
  var race = race_under_way(each(76, 102))
  race.act(follow_route(race, :you))
  expect race.herd.tortoises.count(tortoise => not tortoise.menu(race.turn()).is_empty()) >= 2
  expect race.island.tile(expect_best_toss(race)) == :grass
}

test "the rival plays only legal actions, and beats a courier who never tosses" {
  var race = setup.numbered_race(each(1, 2, 3, 4))
  while race.outcome() is none {
    race.act(follow_route(race, :you))
    race.act(choose(race))
  }

  expect race.outcome() == :won(:rival)
}
