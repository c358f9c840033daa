// What the tests share: races to play, ways to play them, and readers of what the game prints.
import random
import ./board
import ./driving { Obstacle, Position }
import ./island { Direction, Gate, Island, Square }
import ./news
import ./race { Action, Race, Side }
import ./session { Session }
import ./setup
import ./tortoises { Herd, Tortoise }

pub fn at(name: Str) -> Square { Square.from_name(name) else panic("not a square") }

// Each tortoise is named after its burrow.
pub fn herd_at(burrows: [Str]) -> Herd { Herd(burrows.map(name => Tortoise(name, at(name)))) }

// Both couriers go from the Harbour at A1, through the gate at C1, to the Mill at E1, and back.
pub fn short_race() -> Race { Race(Island("H+1+M\n....."), herd_at(["C2"]), [:mill]) }

// One straight lane, with the gate at F1 and the Mill at H1.
pub fn lane_race(tortoise: Tortoise) -> Race {
  Race(Island("H++++1+M\n........"), Herd([tortoise]), [:mill])
}

// A small race in which lures still matter. It takes at least 18 turns.
pub fn ring_race() -> Race {
  chart = """
    .........
    .M+1+2+F.
    .+.....+.
    .3.....4.
    .++5H+++.
    """
  Race(Island(chart), herd_at(["E1", "C3", "G4"]), [:mill, :fort])
}

// Each side of the square has a gate with a tortoise near it, so two routes are often equally fast.
pub fn square_race() -> Race {
  chart = """
    F+1+M
    +...+
    2...3
    +...+
    H+4+O
    """
  Race(Island(chart), herd_at(["C2", "B3", "D3", "C4"]), [:mill, :fort, :orchard])
}

// The rival can gain nothing here by a toss, as long as both couriers keep together.
pub fn lane_game() -> Session { Session(lane_race(Tortoise("F2", at("F2")))) }

pub fn ring_game() -> Session { Session(ring_race()) }

// The game after each of these lines has been typed.
pub fn typed_in(take game: Session, lines: [Str]) -> Session {
  for line in lines { _ = game.reply(line) }
  game
}

pub fn is_over(game: Session) -> Bool { game.has_quit or game.history.race.outcome() is not none }

// A numbered race, once each of these lines has been typed.
pub fn numbered_game(number: Int, lines: [Str] = []) -> Session {
  typed_in(Session(setup.numbered_race(number)), lines)
}

// What's printed after the news, once each of these lines has been typed in a numbered race.
pub fn view_after(number: Int, lines: [Str]) -> List<Text> {
  news.view(numbered_game(number, lines).history.race)
}

// What's printed on going back to the turn that this game is at.
pub fn back_to(game: Session) -> List<Text> {
  ["Back to turn {game.history.race.turn()}.", "", "Turn {game.history.race.turn()}"]
    + board.show(game.history.race)
}

pub fn follow_route(race: Race, side: Side) -> Action { :move(race.route(side).first() else :wait) }

// Half of these land on gates, so that roads are often shut.
pub fn any_leaf(race: Race, edit rng: random.Rng) -> Square {
  gates = race.island.gates().map(gate => gate.square)
  squares = if rng.chance(0.5) { gates } else { race.trails.squares() }
  rng.choice(squares) else panic("the island has gates")
}

// Returns a numbered race after up to 35 turns. It's your turn, and no course is short enough to
// have been finished.
pub fn race_under_way(number: Int) -> Race {
  played_at_random(setup.numbered_race(number), 35, number)
}

// What a side may do in place of following its route.
pub type Whim = toss | stray | wait

// An action for the side that's to act, which may be refused. Each whim that's listed has one
// chance in `odds`.
pub fn any_action(race: Race, whims: [Whim], odds: Int, edit rng: random.Rng) -> Action {
  match whims.get(rng.below(odds)) {
    some(:toss) => :toss(any_leaf(race, edit rng))
    some(:stray) => :move(:drive(Direction.all[rng.below(4)]))
    some(:wait) => :move(:wait)
    none => follow_route(race, race.to_act())
  }
}

// Both sides toss and stray at random. Some tests name a seed for the race that it gives, so a
// change to these draws would change what they test.
pub fn played_at_random(take race: Race, most_turns: Int, seed: Int) -> Race {
  var rng = random.new(seed)
  for _ in 0..2 * rng.between(0, most_turns) {
    action = any_action(race, [:toss, :stray], odds: 8, edit rng)
    race.act(action) catch _ { race.act(follow_route(race, race.to_act())) }
  }

  race
}

// The rival has spent its leaves, so the tortoises' plans will hold for the rest of the game.
pub fn settled_game(number: Int) -> Session {
  var race = race_under_way(number), rng = random.new(number)
  while race.rival.leaves > 0 {
    race.act(follow_route(race, :you))
    race.act(:toss(any_leaf(race, edit rng))) catch _ { race.act(follow_route(race, :rival)) }
  }

  Session(race)
}

// One part of a line: its text, a line that plays just one turn of it, and its count, if it has
// one.
pub data Piece { text: Text, one_turn: Text, turns: Int? }

// Most steering is soon barred, so it's the rarest.
pub fn any_piece(race: Race, most_turns: Int, edit rng: random.Rng) -> Piece {
  turns = rng.between(1, most_turns)
  way = ["n", "e", "s", "w"][rng.below(4)]
  toss = "toss {any_leaf(race, edit rng)}"
  match rng.below(8) {
    0 => Piece { text: "{way} {turns}", one_turn: way, turns }
    1 => Piece { text: "wait {turns}", one_turn: "wait", turns }
    2 | 3 => Piece { text: toss, one_turn: toss, turns: 1 }
    4 | 5 => Piece { text: "go {turns}", one_turn: "", turns }
    else => Piece { text: "go", one_turn: "", turns: none }
  }
}

// A piece, or else a question, the junk, or a toss at a gate or a square that may not be there.
pub fn any_line(race: Race, junk: Str, edit rng: random.Rng) -> Text {
  match rng.below(8) {
    0 => "try"
    1 => junk
    2 => "toss {rng.between(1, 9)}"
    3 => "toss {Square { column: rng.below(21), row: rng.below(13) }}"
    else => any_piece(race, most_turns: 9, edit rng).text
  }
}

// Tries to drive onto the gate from the road beside it.
fn is_barred(race: Race, gate: Gate, turn: Size) -> Bool {
  (out, back) = if race.island.tile(Square { ..gate.square, row: gate.square.row - 1 }) is :road {
    (Direction.north, Direction.south)
  } else {
    (Direction.west, Direction.east)
  }

  square = gate.square.beside(out) else panic("a gate has a road on each side")
  _ = race.course(:you)
      .move(Position { square, stops_made: 0 }, turn, :drive(back)) catch Obstacle(:shut_gate(_)) {
    return true
  }

  false
}

// No walk is 60 steps long, so six leaves are eaten and every tortoise is home before this stops.
pub fn barred_turns(race: Race, gate: Gate) -> List<Int> {
  var turns = List<Int>()
  for turn in race.turn()..race.turn() + 7 * (60 * 3 + 7) {
    if is_barred(race, gate, turn) { turns.push(turn) }
  }

  turns
}

// Reads printed turns, such as "4-7 and 17", as 4, 5, 6, 7 and 17.
pub fn read_turns(text: Str, separator: Str) -> List<Int> {
  var turns = List<Int>()
  for spell in text.split_text(separator) {
    ends = spell.split('-').map(end => end.to_int() else panic("not a turn"))
    for turn in ends[0]..=ends[ends.size - 1] { turns.push(turn) }
  }

  turns
}

pub fn printed_arrival(screen: [Text], title: Str) -> Int {
  line = screen.first_where(line => line.starts_with(title) and line.contains("home on turn"))
  line?.words().last()?.to_int() else panic("each courier's turn home is printed")
}

pub fn printed_standing(screen: [Text]) -> Int {
  printed_arrival(screen, "Rival") - printed_arrival(screen, "You")
}

pub fn in_words(standing: Int) -> Text {
  match standing {
    0 => "level"
    1 => "1 turn ahead"
    -1 => "1 turn behind"
    else => if standing > 0 { "{standing} turns ahead" } else { "{-standing} turns behind" }
  }
}

// Words the sequel of a toss from what the game printed when it was really made.
pub fn printed_sequel(screen: [Text]) -> Text {
  tosses = screen.filter_map(line => line.cut_text(": The rival tossed a leaf to ").1)
  deed: Text = if tosses is [target] {
    "tosses to {target.trim_suffix(".")}"
  } else {
    "doesn't toss"
  }

  "the rival {deed}, and you're {in_words(printed_standing(screen))}."
}

pub data Leg { line: Text, stop: Text, turn: Int, directions: Text, commands: List<Text> }

// Reads a line such as "To the Mill by turn 17: east 2, wait 11, east 3."
fn read_leg(line: Str) -> Leg? {
  (stop, rest) = (try line.strip_prefix("To ")).cut_text(" by turn ")
  (turn, runs) = (try rest).cut_text(": ")
  commands = (try (try runs).strip_suffix(".")).split_text(", ").map(run => Text(run))
  Leg { line, stop, turn: try turn.to_int(), directions: try runs, commands }
}

// Reads one side's directions from what `route` prints.
pub fn printed_legs(take game: Session, side: Side) -> List<Leg> {
  lines = game.reply("route")
  divider = lines.find("The rival:") else panic("both routes are given")
  directions = if side is :you { lines[1..divider] } else { lines[divider + 1..] }
  directions.map(line => read_leg(line) else panic("not a line of directions"))
}
