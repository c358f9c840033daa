import ./helpers {
  at, in_words, numbered_game, played_at_random, printed_arrival, printed_sequel, printed_standing,
  race_under_way, ring_race, short_race,
}
import ./session { Session }

fn hint_after(number: Int, lines: [Str]) -> List<Text> {
  var game = numbered_game(number, lines)
  game.reply("hint")
}

test "a toss that gains 5 turns is advised" {
  expect hint_after(6, []) == [
    "You're level.",
    "toss 1 (Clover): the rival doesn't toss, and you're 5 turns ahead.",
    "toss N12 (Agatha): the rival doesn't toss, and you're 2 turns ahead.",
    "Advice: toss 1.",
  ]
}

test "a toss that gains less than 5 turns is listed, but isn't advised" {
  expect hint_after(7, []) == [
    "You're level.",
    "toss G3 (Darwin): the rival doesn't toss, and you're 3 turns ahead.",
    "toss N5 (Basil): the rival doesn't toss, and you're 1 turn ahead.",
    "Advice: follow the route.",
  ]
}

test "a gain is counted from your present standing, and after the rival's answer" {
  expect hint_after(10, ["go 9", "go 8"]) == [
    "You're 10 turns behind.",
    "toss P3 (Basil): the rival doesn't toss, and you're level.",
    "toss 2 (Agatha): the rival tosses to R1, and you're 9 turns behind.",
    "Advice: toss P3.",
  ]
}

test "any gain is advised when you're behind near the end" {
  expect hint_after(8, ["go 99", "go 99", "go 15"]) == [
    "You're 14 turns behind.",
    "toss M5 (Basil): the rival tosses to gate 8, and you're 13 turns behind.",
    "Advice: toss M5.",
  ]
}

test "a hint lists no toss when you have no leaves" {
  expect hint_after(7, ["toss G3", "toss N5", "toss 9"])
    == ["You're 1 turn ahead.", "Advice: follow the route."]
}

test "a hint lists no toss while you stand on a gate that has shut" {
  var race = short_race()
  east: Action = :move(:drive(:east))
  for action in [:move(:wait), :toss(at("C1")), east, east, east, :move(:wait)] { race.act(action) }
  expect race.herd.shuts(race.you.position.square, race.turn()) and best_tosses(race).is_empty()
}

data Trial { standing: Int, home: Int, command: Text, tortoise: Text, sequel: Text }

// Really makes every toss, in reading order, and reads what the game prints.
fn trials(race: Race) -> List<Trial> {
  race.island.squares().filter_map(square => {
    var game = Session(race)
    screen = game.reply("toss {square}")
    (_, some(target)) = screen[0].cut_text(": You tossed a leaf to ") else return none
    Trial {
      standing: printed_standing(screen),
      home: printed_arrival(screen, "You"),
      command: "toss {target.trim_prefix("gate ").trim_suffix(".")}",
      tortoise: screen[1].words().list()[0],
      sequel: printed_sequel(screen),
    }
  })
}

// A slow model of the hint, which takes no short cuts and shares nothing with the coach.
fn plain_hint(race: Race) -> List<Text> {
  now = race.arrival(:rival) - race.arrival(:you)
  best_first = trials(race).sorted_by(trial => trial.home).sorted_by(trial => -trial.standing)
  var lines: List<Text> = ["You're {in_words(now)}."], listed = Set<Text>()
  for trial in best_first {
    if trial.standing <= now or listed.has(trial.tortoise) { continue }
    listed.add(trial.tortoise)
    lines.push("{trial.command} ({trial.tortoise}): {trial.sequel}")
  }

  enough = if now <= 0 and race.arrival(:rival) <= race.turn() + 20 { 1 } else { 5 }
  if best_first.first() is some(best) and best.standing >= now + enough {
    lines + ["Advice: {best.command}."]
  } else {
    lines + ["Advice: follow the route."]
  }
}

fn expect_plain_hint(race: Race) {
  var game = Session(race)
  expect game.reply("hint") == plain_hint(race)
}

test "the hint agrees with making every toss, on a small island" (seed: Int) {
  set_time_limit(120s)
  expect_plain_hint(played_at_random(ring_race(), 16, seed))
}

test "the hint agrees with making every toss, on the real island" {
  set_time_limit(120s)
  expect_plain_hint(race_under_way(each(76, 102)))
}
