import ./helpers { at }
import ./setup

test "a tortoise crosses a road only at a gate" {
  trails = Trails(Island("...\n++1\n..."))
  expect "{trails.walk(at("A1"), at("A3"))}" == "[B1, C1, C2, C3, B3, A3]"
  expect trails.steps(at("A1"), at("A3")) == 6
  expect not trails.has(at("A2"))
}

test "of equally short walks, a tortoise prefers north, east, south and then west" {
  trails = Trails(Island("..\n.."))
  expect trails.walk(at("A2"), at("B1")) == [at("A1"), at("B1")]
  expect trails.walk(at("A1"), at("B2")) == [at("B1"), at("B2")]
  expect trails.walk(at("B1"), at("A2")) == [at("B2"), at("A2")]
  expect trails.walk(at("A1"), at("A1")) == []
}

// Only the true distances satisfy these equations.
test "on the real island, every distance is one more than the nearest neighbour's" {
  trails = Trails(setup.home_island())
  squares = trails.squares()
  for from in squares {
    neighbours = Direction.all.filter_map(way => from.beside(way)).filter(next => trails.has(next))
    for to in squares {
      least = neighbours.map(next => trails.steps(next, to) + 1).min()
      expect trails.steps(from, to) == if from == to { 0 } else { least }
      expect trails.steps(from, to) < 60  // barred_turns relies on this.
    }
  }
}
