// The route that's printed can be driven as it's given, and is kept from turn to turn.
import random
import ./helpers {
  at, back_to, is_over, lane_game, numbered_game, played_at_random, printed_arrival, printed_legs,
  settled_game, square_race, typed_in, view_after,
}
import ./session { Session }

test "the board's directions can be pasted, and one undo takes them back" {
  start = numbered_game(6)
  var game = copy start
  directions = "west 2, south 1, west 6, north 3, west 2."
  expect game.opening().last() == "To the Orchard by turn 14: {directions}"
  expect game.reply(directions)
    == ["Turn 14: You delivered a parcel to the Orchard."] + view_after(6, ["go 14"])
  expect game.reply("undo") == back_to(start) and game == start
  expect game.reply("undo") == ["There's nothing to undo."]
}

test "pasted directions stop when the rival tosses, and the next line starts afresh" {
  var game = numbered_game(7)
  expect game.reply("east 3, north 9, east 3.")
    == [
      "Turn 5: The rival tossed a leaf to gate 5.",
      "  Clover sets off for it, and reaches it on turn 36.",
      "  Gate 5 is shut on turns 35-45.",
      "  Gate 7 is shut on turns 20-23 and 57-60.",
      "  You get home: 6 turns later. The rival: 1 turn later.",
    ] + view_after(7, ["e 3", "n 2"])
  expect game.reply("n, go 2") == view_after(7, ["e 3", "n 2", "n", "go 2"])
  expect game.history.race.turn() == 9
}

test "a shut gate stops you, and the suggested route waits for it" {
  var game = typed_in(lane_game(), ["toss 1", "e 4"])
  expect game.reply("e") == ["Tortoises have right of way: gate 1 opens on turn 15."]
  _ = game.reply("go 9")
  expect game.history.race.you.position.square == at("E1")
  _ = game.reply("")
  expect game.history.race.you.position.square == at("F1")
}

type Driver = type_directions | paste_directions | press_enter

fn expect_stops_as_printed(take game: Session, driver: Driver) {
  screen = game.reply("map")
  legs = printed_legs(game, :you)
  stops = game.history.race.you.stops[game.history.race.you.position.stops_made..]
  expect legs.map(leg => leg.stop) == stops.map(stop => "the {stop.title}")
  expect screen.last() == legs[0].line

  home = printed_arrival(screen, "You")
  rival_home = printed_arrival(screen, "Rival")
  rival_legs = printed_legs(game, :rival)
  expect legs.last()?.turn == home and rival_legs.last()?.turn == rival_home

  commands: List<Text> = match driver {
    :type_directions => legs.flat_map(leg => leg.commands)
    :paste_directions => legs.map(leg => leg.directions)
    :press_enter => List.filled(home - game.history.race.turn() + 1, Text(""))
  }

  var told = List<Text>()
  for command in commands {
    if not is_over(game) { told.append(game.reply(command)) }
  }

  // The game ends when either courier gets home.
  expect is_over(game) and game.history.race.turn() == min(home, rival_home) + 1
  for (who, side_legs, last) in [("You", legs, home), ("The rival", rival_legs, rival_home)] {
    for leg in side_legs {
      deed = if leg.turn == last { "got home to" } else { "delivered a parcel to" }
      expect told.has("Turn {leg.turn}: {who} {deed} {leg.stop}.")
        == (leg.turn <= min(home, rival_home))
    }
  }
}

test "typing the printed directions makes each stop on the printed turn" (number: Int) {
  expect_stops_as_printed(settled_game(number), :type_directions)
}

test "pasting each line of directions makes each stop on the printed turn" (number: Int) {
  expect_stops_as_printed(settled_game(number), :paste_directions)
}

test "pressing Enter makes each stop on the printed turn" (number: Int) {
  expect_stops_as_printed(settled_game(number), :press_enter)
}

test "the printed turns hold when there's another route that's just as fast" {
  // In each of these, a new search would turn back after a few squares to wait at another gate.
  expect_stops_as_printed(settled_game(each(349, 472)), :press_enter)
}

// The cells of the timetable's "You due" row, and the directions to your next stop.
fn shown_route(screen: [Text]) -> (Text, Text) {
  due = screen.filter_map(line => line.strip_prefix("You due "))[0]
  (due.words().list().join(" "), screen[screen.size - 1])
}

// In race 2, this is the way on from gate 3. It's as fast to turn back and wait at gate 8.
const on_to_the_orchard = "west 3, south 2, west 5, south 3, west 3, south 2, west 5."

test "go drives the directions that were just printed" {
  var game = numbered_game(2, ["go"])
  expect shown_route(game.reply("go"))
    == (
      "- 26,58 16 31,53 - 73 39,45 - 78",
      "To the Orchard by turn 42: north 3, west 2, north 4, {on_to_the_orchard}",
    )

  screen = game.reply("go 10")
  expect screen[..3] == ["Turn 16: The rival delivered a parcel to the Mill.", "", "Turn 21"]
  expect shown_route(screen)
    == (
      "- 26,58 - 31,53 - 73 39,45 - 78",
      "To the Orchard by turn 42: west 2, south 2, west 5, south 3, west 3, south 2, west 5.",
    )

  _ = game.reply("undo")
  expect game.reply("north 3, west 2, north 4, west 1") == screen
}

test "typing the route's own moves keeps it, and so does going back" {
  var game = numbered_game(2, ["go", "go"])
  screen = game.reply("north 3")
  directions = "To the Orchard by turn 42: west 2, north 4, {on_to_the_orchard}"
  expect shown_route(screen) == ("- 26,58 16 31,53 - 73 39,45 - 78", directions)
  expect screen[4..11] == [
    " 2 ~~~ .  . [L]───────1────────┐  . ~~~ .  . RIV══════[M] .  . ~~~",
    " 3 ~~~(C) .  │  .  .  .  .  .  │  .  .  .  .  ║  .  .  ║  .  . ~~~",
    " 4  .  .  .  │  .  .  .  .  .  ╠════════2═════╣  .  .  ║  .  .  .",
    " 5  .  ┌─────┘  .  .  .  .  .  ║  .  .  .  .  │  .  .  3  .  .  .",
    " 6  .  │  .  .  .  .  .  .  .  4  .  .  .  .  │  .  .  ╚════YOU .",
    " 7  .  5  .  .  .  .  ╔════════╣  . ~~~~~~ .  6  .  .  .  .  │  .",
    " 8  .  │  .  .  .  .  ║  .  .  │  . ~~~~~~ .  │  .  .  .  .  │  .",
  ]
  expect game.reply("route")[..4] == [
    "You:",
    directions,
    "To the Mill by turn 65: east 5, north 2, east 3, north 3, east 5, north 2, east 3.",
    "To the Harbour by turn 80: west 3, south 9, west 3.",
  ]

  expect game.reply("").last() == "To the Orchard by turn 42: west 1, north 4, {on_to_the_orchard}"
  _ = game.reply("go 6")
  expect game.reply("back 14") == ["Back to turn 14."] + screen
  expect game.reply("go 2").last() == "To the Orchard by turn 42: north 4, {on_to_the_orchard}"
}

test "another move or a toss has the route chosen afresh, and undo brings back the old one" {
  var game = numbered_game(2, ["go", "go 12"])
  expect shown_route(game.reply(each("wait", "toss 1")))
    == (
      "- 58 - 53 - 73 45 21 26,78",
      "To the Orchard by turn 42: south 3, west 2, wait 1, west 3, south 2, west 5, south 1, west 6, north 3, west 2.",
    )
  expect game.reply("undo").last()
    == "To the Orchard by turn 42: west 2, north 4, {on_to_the_orchard}"
}

test "the route that's chosen after both sides have tossed is kept" {
  var game = numbered_game(14, ["toss 1"])
  for (line, due, moves) in [
    ("go 26", "- 41 31 46 - - 54 - -", "north 1, west 2, north 4"),
    ("", "- 41 31 46 - - 54 - -", "west 2, north 4"),
    ("go 3", "- 41 - 46 - - 54 - -", "north 3"),
  ] {
    expect shown_route(game.reply(line))
      == (due, "To the Orchard by turn 57: {moves}, {on_to_the_orchard}")
  }
}

// Your directions all the way home, as `route` prints them, with a word for each turn.
fn printed_moves(game: Session) -> List<Text> {
  printed_legs(game, :you).flat_map(leg => leg.commands).flat_map(run => {
    (name, count) = run.cut(' ')
    List.filled(count?.to_int() else panic("a run has a count"), Text(name))
  })
}

test "until someone tosses, the directions are the rest of those that you follow" (seed: Int) {
  var game = Session(played_at_random(square_race(), 8, seed)), rng = random.new(seed)
  while not is_over(game) {
    before = game.history.race
    shown = printed_moves(game)
    count = rng.between(1, min(3, shown.size))
    _ = game.reply(match rng.below(3) {
      0 => ""
      1 => "go {count}"
      else => shown[..count].join(", ")
    })

    if not is_over(game) and game.history.race.rival.leaves == before.rival.leaves {
      expect printed_moves(game) == shown[game.history.race.turn() - before.turn()..]
    }
  }
}
