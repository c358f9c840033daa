import random
import ./helpers {
  Piece, any_piece, back_to, is_over, lane_game, numbered_game, ring_game, settled_game, typed_in,
  view_after,
}
import ./news { view }
import ./session { Session }

test "Enter plays one turn, a count plays that many, and go plays until a delivery" {
  var game = lane_game()
  expect game.reply("")[..2] == ["", "Turn 2"]
  expect game.reply("go 2")[..2] == ["", "Turn 4"]
  expect game.reply("go")[0] == "Turn 7: You delivered a parcel to the Mill."
  expect game.reply("go 99").last() == "A dead heat! The tortoises are declared the winners."
  expect is_over(game)
}

test "a long drive stops where the road does" {
  var game = lane_game()
  expect game.reply("e 20").has("You stop after 7 turns. There's no road that way.")
  expect game.history.race.turn() == 8
}

test "a long drive stops when the rival tosses a leaf" {
  var game = numbered_game(1)
  expect game.reply("go 50")[0] == "Turn 7: The rival tossed a leaf to gate 8."
  expect game.history.race.turn() == 8
}

test "a plain go ends at its delivery, the next part follows, and back goes into the line" {
  start = numbered_game(5)
  var game = copy start
  expect game.reply("go,go , WAIT 2,Go 3")
    == [
      "Turn 14: The rival delivered a parcel to the Orchard.",
      "Turn 17: You delivered a parcel to the Lighthouse.",
    ] + view_after(5, ["go", "go", "wait 2", "go 3"])
  expect game.history.race.turn() == 23
  expect game.reply("back 16") == back_to(typed_in(start, ["go 15"]))
  expect game.reply("undo") == back_to(start) and game == start
}

test "a barred way drops the rest of the line, and the turns of all its parts are counted" {
  start = numbered_game(9)
  var game = copy start
  expect game.reply(each("e 2, wait, e 4, n 2", "e 2, wait, e, e, n 2"))
    == ["You stop after 4 turns. There's no road that way."] + view_after(9, ["e 2", "wait", "e"])
  expect game.reply("undo") == back_to(start) and game == start
}

test "a shut gate stops a line, and the toss that's dropped isn't judged" {
  var game = lane_game()
  stop = "You stop after 5 turns. Tortoises have right of way: gate 1 opens on turn 15."
  line = each("toss 1, e 4, e, w", "toss 1, e 4, e, toss a1")
  expect game.reply(line).ends_with([stop] + view(game.history.race))
  expect game.history.race.turn() == 6
  expect game.reply("undo") == back_to(lane_game()) and game == lane_game()
}

test "a shut gate ahead refuses a line's first turn, stops a later one, and can be waited out" {
  start = numbered_game(3, ["go 99", "go 99"])
  var game = copy start
  reason = "Tortoises have right of way: gate 3 opens on turn 26."
  expect game.reply("s") == [reason]
  expect game.reply("wait, s 2, toss 1")[..3] == ["You stop after 1 turn. {reason}", "", "Turn 24"]
  expect game.reply("undo") == back_to(start)
  expect game.reply("wait 3, s 2")[..2] == ["", "Turn 28"]
}

test "the rival's toss drops the rest of the line, even on a part's last turn" {
  var game = numbered_game(6)
  expect game.reply("toss P3, w 2, toss 1, go 3")
    == [
      "Turn 1: You tossed a leaf to P3.",
      "  Darwin sets off for it, and reaches it on turn 23.",
      "  Gate 3 is shut on turns 10-13 and 41-44.",
      "  You get home: 1 turn later. The rival: no change.",
      "Turn 4: You tossed a leaf to gate 1.",
      "  Clover sets off for it, and reaches it on turn 17.",
      "  Gate 1 is shut on turns 16-26.",
      "  You get home: 1 turn later. The rival: 7 turns later.",
      "Turn 4: The rival tossed a leaf to I1.",
      "  Clover turns aside for it, and reaches it on turn 8.",
      "  Gate 1 is shut on turns 23-33.",
      "  You get home: no change. The rival: 6 turns sooner.",
    ] + view_after(6, ["toss P3", "w 2", "toss 1"])
}

test "a race is won in four lines, and the finish drops the rest of the last" {
  var game = numbered_game(27)
  for (line, turn) in [("toss 1, go", 2), ("", 3), ("go 28, toss gate 5", 32)] {
    _ = game.reply(line)
    expect game.history.race.turn() == turn
  }

  before = game
  expect game.reply("go 13, toss 5, go 99, n") == [
    "Turn 34: Gate 5 clangs shut for Darwin.",
    "Turn 34: Gate 7 clangs shut for Basil.",
    "Turn 34: You delivered a parcel to the Orchard.",
    "Turn 45: You tossed a leaf to gate 5.",
    "  Darwin sets off for it, and reaches it on turn 49.",
    "  Gate 5 is shut on turns 48-58.",
    "  You get home: 1 turn later. The rival: 16 turns later.",
    "Turn 47: The rival delivered a parcel to the Orchard.",
    "Turn 48: Gate 5 clangs shut for Darwin.",
    "Turn 64: You delivered a parcel to the Mill.",
    "Turn 66: The rival delivered a parcel to the Lighthouse.",
    "Turn 68: Gate 1 clangs shut for Basil.",
    "Turn 79: You got home to the Harbour.",
    "",
    "You win by 10 turns! The tortoises are unimpressed.",
  ]
  expect game.reply("n, n") == ["The race is over."]
  expect game.reply("undo") == back_to(before) and game == before
}

// The line gets just the toss's turn and the reason, and leaves the whole game as it was.
fn expect_refused_whole(edit game: Session, line: Str, turn: Int, reason: Str) {
  before = game
  expect game.reply(line)
    == ["The toss on turn {turn} would be refused, so nothing is played.", reason]
  expect game == before
}

test "a refused toss doesn't cost the start of its line" {
  var game = numbered_game(5)
  reason = "A leaf has to land on the grass or on a gate."
  expect_refused_whole(edit game, "toss 1, toss Z9, go", 2, reason)
  expect_refused_whole(edit game, "go 5, toss A1, go", 6, reason)
  expect game.reply("undo") == ["There's nothing to undo."]
  expect game.reply("toss A1, go") == [reason]
}

test "a line that's refused for a toss says why" {
  (line, turn, reason) = each(
    ("e, toss a1, e", 2, "A leaf has to land on the grass or on a gate."),
    ("toss a2, toss a2, e", 2, "There's a leaf on that square already."),
    ("toss a2, toss b2, toss c2, toss d2, e", 4, "You have no lettuce left."),
  )
  var game = lane_game()
  expect_refused_whole(edit game, line, turn, reason)
}

test "a toss is judged on its own turn, and undo then takes back the last good command" {
  start = numbered_game(5)
  var game = typed_in(start, ["go 2"])
  for (line, turn, reason) in [
    ("toss 1, go 3, toss 1", 7, "There's a leaf on that square already."),
    ("toss 1, go 21, toss 1, go", 25, "There's a tortoise on that square."),
    ("toss 2, toss 3, toss 5, go 2, toss 6", 8, "You have no lettuce left."),
  ] {
    expect_refused_whole(edit game, line, turn, reason)
  }

  expect game.reply("undo") == back_to(start) and game == start
  expect game.reply("undo") == ["There's nothing to undo."]
}

test "a toss from a shut gate refuses its line, but a toss that's dropped isn't judged" {
  var game = numbered_game(2)
  screen = game.reply("go 5, toss A1")
  expect screen[0] == "Turn 1: The rival tossed a leaf to gate 8."
  expect screen.ends_with(view_after(2, [""]))

  before = game
  reason = "A tortoise is coming. Drive off the crossing!"
  expect_refused_whole(edit game, "go 6, wait 2, toss 1", 10, reason)
  expect game.reply("go 6, wait 3, toss 1")
    == ["Turn 10: Gate 8 clangs shut for Darwin.", "You stop after 8 turns. {reason}"]
      + view_after(2, ["", "go 6", "wait 2"])
  expect game.reply("undo") == back_to(before) and game == before
}

test "a toss that comes after the finish is dropped, and isn't judged" {
  var game = lane_game()
  expect game.reply("go 99, toss a1").last()
    == "A dead heat! The tortoises are declared the winners."
}

// `races` has the race before the line, and after each of its turns.
data Telling { screen: List<Text>, races: List<Race>, is_cut_short: Bool }

// The model of a line types one turn at a time, and goes by the printed news.
fn told_turn_by_turn(take game: Session, pieces: [Piece]) -> Telling {
  var told = List<Text>(), races: List<Race> = [game.history.race]
  for piece in pieces {
    var played = 0
    while played != piece.turns {
      if is_over(game) or told.any(line => line.contains("The rival tossed")) {
        return Telling { screen: told + view(game.history.race), races, is_cut_short: true }
      }

      screen = game.reply(piece.one_turn)
      if screen is [reason] {
        if piece.one_turn.starts_with("toss") and races.size > 1 {
          warning =
            "The toss on turn {game.history.race.turn()} would be refused, so nothing is played."
          return Telling { screen: [warning, reason], races: races[..1], is_cut_short: true }
        }

        stop = "You stop after {(races.size - 1).with_noun("turn", "turns")}. {reason}"
        whole = if races.size == 1 { screen } else { told + [stop] + view(game.history.race) }
        return Telling { screen: whole, races, is_cut_short: true }
      }

      events = screen[..screen.find("") else panic("a blank line follows the news")]
      told.extend(events)
      races.push(game.history.race)
      played += 1
      if piece.turns is none and events.any(line => line.contains("delivered")) { break }
    }
  }

  Telling { screen: told + view(game.history.race), races, is_cut_short: false }
}

// Plays a random line, checks it against the model, and checks going back from it.
fn expect_line_as_modeled(edit game: Session, edit rng: random.Rng) {
  start = game
  var pieces = List<Piece>()
  for _ in 0..rng.between(2, 5) {
    pieces.push(any_piece(start.history.race, most_turns: 4, edit rng))
  }

  model = told_turn_by_turn(start, pieces)
  expect game.reply(pieces.map(piece => piece.text).join(", ")) == model.screen
  expect game.history.race == model.races.last()
  if not model.is_cut_short {
    expect game.history.race == typed_in(start, pieces.map(piece => piece.text[..])).history.race
  }

  expect start == if model.races.size == 1 { game } else { typed_in(game, ["undo"]) }
  for index in 1..model.races.size - 1 {
    inside = typed_in(game, ["back {model.races[index].turn()}"])
    expect inside.history.race == model.races[index] and typed_in(inside, ["undo"]) == start
  }
}

test "a line plays and tells what its turns would, and one undo takes it back" (seed: Int) {
  var game = ring_game(), rng = random.new(seed)
  for _ in 0..6 {
    if not is_over(game) { expect_line_as_modeled(edit game, edit rng) }
  }
}

test "a line on the real island plays as its turns would, once the rival has no leaves" (
  number: Int,
) {
  var game = settled_game(number), rng = random.new(number)
  if not is_over(game) { expect_line_as_modeled(edit game, edit rng) }
}
