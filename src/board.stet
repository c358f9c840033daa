// Puts the state of a race into words: the couriers' progress, the forecast and your route.
import unicode
import ./driving { Move }
import ./island { Gate, Island, Square }
import ./map
import ./race { Race, Side, Waypoint }
import ./tortoises { Closure, Tortoise }

pub table title(side: Side) -> Str {
  :you   => "You"
  :rival => "Rival"
}

pub fn lined_up(rows: [List<Text>]) -> List<Text> {
  unicode.format_table(rows, []).lines().map(line => Text(line.trim_end()))
}

pub fn square_name(island: Island, square: Square) -> Text {
  match island.tile(square) {
    :gate(number) => "gate {number}"
    :place(place) => "the {place.title}"
    :sea | :grass | :road => "{square}"
  }
}

pub fn turns(closure: Closure) -> Text {
  if closure.first == closure.last { "{closure.first}" } else { "{closure.first}-{closure.last}" }
}

// One row of the table under the map.
fn courier_row(race: Race, side: Side) -> List<Text> {
  courier = race.courier(side)
  stops_left = courier.stops[courier.position.stops_made..]
  [
    title(side),
    stops_left.map(stop => stop.title).join(" > "),
    courier.leaves.with_noun("leaf", "leaves"),
    "home on turn {race.arrival(side)}",
  ]
}

// Returns none for a tortoise that's resting at its burrow.
fn tortoise_plan(race: Race, tortoise: Tortoise) -> Text? {
  now = race.turn()
  var errands: List<Text> = tortoise.menu(now).map(meal => {
    spot = square_name(race.island, meal.leaf)
    if meal.starts <= now {
      "is eating at {spot} until turn {meal.ends}"
    } else {
      "reaches {spot} on turn {meal.starts}"
    }
  })

  if errands.is_empty() {
    if tortoise.square_on(now) == tortoise.burrow { return none }
    errands.push("is plodding home to {tortoise.burrow}")
  }

  "{tortoise.name} {errands.join(", then ")}."
}

fn passes(itinerary: [Waypoint], gate: Gate) -> Text {
  visits = itinerary.filter(waypoint => waypoint.position.square == gate.square)
  if visits.is_empty() { "-" } else { visits.map(visit => "{visit.turn}").join(",") }
}

// One column for each gate, so that a closure can be read against who is due there.
fn timetable(race: Race) -> List<Text> {
  gates = race.island.gates()
  var rows: List<List<Text>> = [["Gate"] + gates.map(gate => "{gate.number}")]
  for side in Side.all {
    itinerary = race.itinerary(side)
    rows.push(["{title(side)} due"] + gates.map(gate => passes(itinerary, gate)))
  }

  closures = gates.map(gate => race.herd.closures(gate.square, race.turn()))
  var index = 0
  while closures.any(spells => index < spells.size) {
    cells: List<Text> = closures.map(spells => spells.get(index).map(turns) else "-")
    rows.push(["Shut"] + cells)
    index += 1
  }

  lined_up(rows)
}

fn move_name(move: Move) -> Str {
  match move {
    :drive(direction) => direction.name
    :wait => "wait"
  }
}

// The leg has to end at a stop.
fn directions(island: Island, leg: [Waypoint]) -> Text {
  runs = leg.chunks_by(waypoint => waypoint.move).map(run => "{move_name(run[0].move)} {run.size}")
  end = leg[leg.size - 1]
  "To {square_name(island, end.position.square)} by turn {end.turn}: {runs.join(", ")}."
}

// Gives a line of directions for each stop that's left.
fn full_route(race: Race, side: Side) -> List<Text> {
  itinerary = race.itinerary(side)
  var lines = List<Text>(), from = 0
  for index, waypoint in itinerary {
    if waypoint.is_stop {
      lines.push(directions(race.island, itinerary[from..index + 1]))
      from = index + 1
    }
  }

  lines
}

pub fn both_routes(race: Race) -> List<Text> {
  ["You:"] + full_route(race, :you) + ["The rival:"] + full_route(race, :rival)
}

// All that the player sees before choosing an action.
pub fn show(race: Race) -> List<Text> {
  var lines = map.draw(race)
  lines.push("")
  lines.append(lined_up(Side.all.map(side => courier_row(race, side))))
  lines.push("")
  lines.append(timetable(race))
  lines.push("")
  lines.append(race.herd.tortoises.filter_map(tortoise => tortoise_plan(race, tortoise)))
  lines.extend(full_route(race, :you).first_items(1))
  lines
}
