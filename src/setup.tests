import ./helpers { herd_at }
import ./island { Direction, Tile }

test "each of the nine gates is on a straight road, with grass on both sides" {
  island = home_island()
  expect island.gates().map(gate => gate.number) == [1, 2, 3, 4, 5, 6, 7, 8, 9]
  for gate in island.gates() {
    around = Direction.all.filter_map(way => gate.square.beside(way)).map(next => island.tile(next))
    across: List<Tile> = [:grass, :road, :grass, :road]
    expect around == across or around == across.reversed()
  }
}

test "every race starts level, and the same number gives the same race" (number: Int) {
  race = numbered_race(number)
  expect race.arrival(:you) == race.arrival(:rival)
  expect Set.of(race.you.stops).size == 4 and Set.of(race.you.stops) == Set.of(race.rival.stops)
  expect race.you.leaves == 3 and race.rival.leaves == 3
  expect race == numbered_race(number)
}

test "both courses are equally long, for every order of the villages" {
  villages = [each(Place.all), each(Place.all), each(Place.all)]
  if villages.has(:harbour) or Set.of(villages).size < villages_per_race { return }
  race = Race(home_island(), herd_at(["F4"]), villages)
  expect race.route(:you).size == race.route(:rival).size
  expect race.route(:you).size >= 54  // race_under_way relies on this.
}

test "burrows are far from gates and each other, and a tie goes by the alphabet" (number: Int) {
  race = numbered_race(number)
  tortoises = race.herd.tortoises
  expect tortoises.size == 4 and tortoises.map(tortoise => tortoise.name).is_sorted()
  for index, tortoise in tortoises {
    for gate in race.island.gates() { expect race.trails.steps(tortoise.burrow, gate.square) >= 3 }
    for other in tortoises[..index] { expect race.trails.steps(tortoise.burrow, other.burrow) >= 8 }
  }
}

test "three burrows can't crowd out the fourth" {
  island = home_island()
  trails = Trails(island)
  gates = island.gates()
  sites = trails.squares().filter(site => {
    gates.all(gate => trails.steps(site, gate.square) >= least_steps_to_a_gate)
  })

  for site in sites {
    crowded = sites.count(other => trails.steps(site, other) < least_steps_between_burrows)
    expect crowded * (names.size - 1) < sites.size
  }
}
