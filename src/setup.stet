// The island that the game is played on, and the start that each race number gives.
import random
import ./island { Island, Place, Square }
import ./race { Race }
import ./tortoises { Herd, Tortoise }
import ./trails { Trails }

const villages_per_race = 3
const names: List<Text> = ["Agatha", "Basil", "Clover", "Darwin"]

// These keep closures long in coming, and spread the tortoises over the island.
const least_steps_to_a_gate = 3
const least_steps_between_burrows = 8

const chart = """
  ~~~.......~~~......~~
  ~..L++1+++.~..+++M..~
  ~..+.....+....+..+..~
  ...+.....+++2++..+...
  .+++.....+....+..3...
  .+.......4....+..+++.
  .5....++++.~~.6....+.
  .+....+..+.~~.+....+.
  .O++7++..+....++8++F.
  ...+.....+....+......
  ~..+.....++H+9+....~~
  ~..+++++++.......~~~~
  ~~.........~~~~~~~~~~
  """

pub fn home_island() -> Island { Island(chart) }

fn dig_burrows(island: Island, edit rng: random.Rng) -> List<Square> {
  trails = Trails(island)
  gates = island.gates().map(gate => gate.square)
  var sites = trails.squares().filter(site => {
    gates.all(gate => trails.steps(site, gate) >= least_steps_to_a_gate)
  })

  var burrows = List<Square>()
  for _ in names {
    burrow = rng.choice(sites) else panic("the island has room for every burrow")
    sites.retain(site => trails.steps(site, burrow) >= least_steps_between_burrows)
    burrows.push(burrow)
  }

  burrows
}

pub fn numbered_race(number: Int) -> Race {
  island = home_island()
  var rng = random.new(number)
  villages = rng.sample(Place.all.filter(place => place != :harbour), villages_per_race)
  burrows = dig_burrows(island, edit rng)
  herd = Herd(List.filled_by(names.size, index => Tortoise(names[index], burrows[index])))
  Race(island, herd, villages)
}
