import random
import ./island { Direction, Square }
import ./race { Action, Race, Side }
import ./setup
import ./tortoises { Herd, Tortoise }

pub fn at(name: Str) -> Square { Square.from_name(name) else panic("not a square") }

// Each tortoise is named after its burrow.
pub fn herd_at(burrows: [Str]) -> Herd { Herd(burrows.map(name => Tortoise(name, at(name)))) }

pub fn follow_route(race: Race, side: Side) -> Action { :move(race.route(side).first() else :wait) }

// Half of these land on gates, so that roads are often shut.
pub fn any_leaf(race: Race, edit rng: random.Rng) -> Square {
  gates = race.island.gates().map(gate => gate.square)
  squares = if rng.chance(0.5) { gates } else { race.trails.squares() }
  rng.choice(squares) else panic("the island has gates")
}

// Returns a numbered race after up to 35 turns in which both sides toss and stray at random. It's
// your turn, and no course is short enough to have been finished.
pub fn race_under_way(number: Int) -> Race {
  var race = setup.numbered_race(number), rng = random.new(number)
  for _ in 0..2 * rng.between(0, 35) {
    planned = follow_route(race, race.to_act())
    action: Action = match rng.below(8) {
      0 => :toss(any_leaf(race, edit rng))
      1 => :move(:drive(Direction.all[rng.below(4)]))
      else => planned
    }

    race.act(action) catch _ { race.act(planned) }
  }

  race
}
