import random
import ./driving { Obstacle, Position }
import ./island { Direction, Gate, Island, Square }
import ./race { Action, Race, Side }
import ./setup
import ./tortoises { Herd, Tortoise }

pub fn at(name: Str) -> Square { Square.from_name(name) else panic("not a square") }

// Each tortoise is named after its burrow.
pub fn herd_at(burrows: [Str]) -> Herd { Herd(burrows.map(name => Tortoise(name, at(name)))) }

// A small race in which lures still matter. It takes at least 18 turns.
pub fn ring_race() -> Race {
  chart = """
    .........
    .M+1+2+F.
    .+.....+.
    .3.....4.
    .++5H+++.
    """
  Race(Island(chart), herd_at(["E1", "C3", "G4"]), [:mill, :fort])
}

// Each side of the square has a gate with a tortoise near it, so two routes are often equally fast.
pub fn square_race() -> Race {
  chart = """
    F+1+M
    +...+
    2...3
    +...+
    H+4+O
    """
  Race(Island(chart), herd_at(["C2", "B3", "D3", "C4"]), [:mill, :fort, :orchard])
}

pub fn follow_route(race: Race, side: Side) -> Action { :move(race.route(side).first() else :wait) }

// Half of these land on gates, so that roads are often shut.
pub fn any_leaf(race: Race, edit rng: random.Rng) -> Square {
  gates = race.island.gates().map(gate => gate.square)
  squares = if rng.chance(0.5) { gates } else { race.trails.squares() }
  rng.choice(squares) else panic("the island has gates")
}

// Returns a numbered race after up to 35 turns. It's your turn, and no course is short enough to
// have been finished.
pub fn race_under_way(number: Int) -> Race {
  played_at_random(setup.numbered_race(number), 35, number)
}

// Both sides toss and stray at random.
pub fn played_at_random(take race: Race, most_turns: Int, seed: Int) -> Race {
  var rng = random.new(seed)
  for _ in 0..2 * rng.between(0, most_turns) {
    planned = follow_route(race, race.to_act())
    action: Action = match rng.below(8) {
      0 => :toss(any_leaf(race, edit rng))
      1 => :move(:drive(Direction.all[rng.below(4)]))
      else => planned
    }

    race.act(action) catch _ { race.act(planned) }
  }

  race
}

// Tries to drive onto the gate from the road beside it.
fn is_barred(race: Race, gate: Gate, turn: Size) -> Bool {
  (out, back) = if race.island.tile(Square { ..gate.square, row: gate.square.row - 1 }) is :road {
    (Direction.north, Direction.south)
  } else {
    (Direction.west, Direction.east)
  }

  square = gate.square.beside(out) else panic("a gate has a road on each side")
  _ = race.course(:you)
      .move(Position { square, stops_made: 0 }, turn, :drive(back)) catch Obstacle(:shut_gate(_)) {
    return true
  }

  false
}

// No walk is 60 steps long, so six leaves are eaten and every tortoise is home before this stops.
pub fn barred_turns(race: Race, gate: Gate) -> List<Int> {
  var turns = List<Int>()
  for turn in race.turn()..race.turn() + 7 * (60 * 3 + 7) {
    if is_barred(race, gate, turn) { turns.push(turn) }
  }

  turns
}

// Reads printed turns, such as "4-7 and 17", as 4, 5, 6, 7 and 17.
pub fn read_turns(text: Str, separator: Str) -> List<Int> {
  var turns = List<Int>()
  for spell in text.split_text(separator) {
    ends = spell.split('-').map(end => end.to_int() else panic("not a turn"))
    for turn in ends[0]..=ends[ends.size - 1] { turns.push(turn) }
  }

  turns
}

pub fn printed_arrival(screen: [Text], title: Str) -> Int {
  line = screen.first_where(line => line.starts_with(title) and line.contains("home on turn"))
  line?.words().last()?.to_int() else panic("each courier's turn home is printed")
}

pub fn printed_standing(screen: [Text]) -> Int {
  printed_arrival(screen, "Rival") - printed_arrival(screen, "You")
}

pub fn in_words(standing: Int) -> Text {
  match standing {
    0 => "level"
    1 => "1 turn ahead"
    -1 => "1 turn behind"
    else => if standing > 0 { "{standing} turns ahead" } else { "{-standing} turns behind" }
  }
}

// Words the sequel of a toss from what the game printed when it was really made.
pub fn printed_sequel(screen: [Text]) -> Text {
  tosses = screen.filter_map(line => line.cut_text(": The rival tossed a leaf to ").1)
  deed: Text = if tosses is [target] {
    "tosses to {target.trim_suffix(".")}"
  } else {
    "doesn't toss"
  }

  "the rival {deed}, and you're {in_words(printed_standing(screen))}."
}
