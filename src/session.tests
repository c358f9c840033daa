import random
import ./helpers { any_line, is_over, lane_game, numbered_game, typed_in, view_after }

test "map gives the key, and then the board again" {
  var game = numbered_game(1)
  screen = game.reply("go 3")
  key = """
    YOU RIV  couriers (Y+R together)    [M]  a stop        ═══  your suggested route
    (A)      a tortoise                  *   a leaf         a   its way to a leaf
    ─3─      an open gate               #3#  a shut gate    .   grass
    """
  expect game.reply("map") == [Text(key)] + screen
}

test "each mistyped line is told what's wrong with it, and leaves nothing to undo" {
  var game = numbered_game(5)
  for line in ["fly", "hint.", ".", "go, fly"] {
    expect game.reply(line) == ["I don't know that command. Type help for the list."]
  }

  for line in ["go 0", "e x", "w, go 0"] {
    expect game.reply(line) == ["Give a number of turns, as in go 3, e 2 or wait 4."]
  }

  for line in ["toss", "toss 10", "try a0", "go, toss"] {
    expect game.reply(line) == ["Name a gate or a square, as in toss 3 or try F7."]
  }

  expect game.reply("back x") == ["Give a turn that has been played, as in back 12."]
  expect game.reply("undo") == ["There's nothing to undo."]
}

test "mistakes, refusals and questions cost nothing" {
  var game = lane_game()
  line = each(
    "fly",
    "e 0",
    "n",
    "s 3",
    "toss",
    "toss 9",
    "toss a1",
    "toss f2",
    "try",
    "try 1",
    "try z9",
    "hint",
    "undo",
    "back 1",
    "route",
    "map",
    "rules",
    "help",
    "n, e",
    "toss a1, e",
    "e, fly",
    "e, toss 9",
    "e, quit",
    "e,",
  )
  expect not game.reply(line).is_empty()
  expect game == lane_game()
}

test "only moves and tosses can share a line" {
  var game = numbered_game(5)
  for line in ["hint, go", ", w"] {
    expect game.reply(line) == ["Only moves and tosses can share a line."]
  }

  expect game.reply("undo") == ["There's nothing to undo."]
  expect game.reply("West 2.") == view_after(5, ["w 2"]) and game.history.race.turn() == 3
}

fn finished_game() -> Session { typed_in(lane_game(), ["go 99"]) }

test "after the finish, the race's own commands are refused" {
  var game = finished_game()
  line = each(
    "",
    "go",
    "go 2",
    "e",
    "wait 2",
    "toss 1",
    "toss a1",
    "try",
    "try 1",
    "hint",
    "route",
    "map",
    "n, n",
  )
  expect game.reply(line) == ["The race is over."] and game == finished_game()
}

test "after the finish, help, rules and mistyped lines get their usual answers" {
  var game = finished_game(), racing = lane_game()
  line = each("help", "?", "rules", "fly", "go 0", "toss", "try 9", "back", "back 15", "undo, go")
  expect game.reply(line) == racing.reply(line) and game == finished_game()
}

test "whatever is typed, the race ends, and the forecast holds until the next toss" (
  number: u8,
  seed: Int,
  junk: [Text; 10],
) {
  set_time_limit(120s)
  var game = numbered_game(number), rng = random.new(seed)
  drawn = junk.map(text => any_line(game.history.race, text, edit rng))
  for line in drawn + List.filled(12, Text("go")) {
    if is_over(game) { break }
    before = game.history.race
    _ = game.reply(line)
    after = game.history.race
    if after.turn() == before.turn() { expect after == before }
    if after.you.leaves == before.you.leaves and after.rival.leaves == before.rival.leaves {
      expect after.herd == before.herd and after.arrival(:rival) == before.arrival(:rival)
      if line.starts_with("go") { expect after.arrival(:you) == before.arrival(:you) }
    }
  }

  expect is_over(game)
}
