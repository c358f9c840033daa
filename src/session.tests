import ./helpers { at, herd_at }
import ./island { Island }
import ./setup

// The rival can gain nothing here by a toss, as long as both couriers keep together.
fn small_game() -> Session {
  Session(Race(Island("H++++1+M\n........"), herd_at(["F2"]), [:mill]))
}

test "Enter plays one turn, a count plays that many, and go plays until a delivery" {
  var game = small_game()
  expect game.reply("")[..2] == ["", "Turn 2"]
  expect game.reply("go 2")[..2] == ["", "Turn 4"]
  expect game.reply("go")[0] == "Turn 7: You delivered a parcel to the Mill."
  expect game.reply("go 99").last() == "A dead heat! The tortoises are declared the winners."
  expect game.is_over()
}

test "a long drive stops where the road does" {
  var game = small_game()
  expect game.reply("e 20").has("You stop after 7 turns. There's no road that way.")
  expect game.race.turn() == 8
}

test "a long drive stops when the rival tosses a leaf" {
  var game = Session(setup.numbered_race(1))
  expect game.reply("go 50")[0] == "Turn 7: The rival tossed a leaf to gate 8."
  expect game.race.turn() == 8
}

test "a shut gate stops you, and the suggested route waits for it" {
  var game = small_game()
  _ = game.reply("toss 1")
  _ = game.reply("e 4")
  expect game.reply("e") == ["Tortoises have right of way: gate 1 opens on turn 15."]
  _ = game.reply("go 9")
  expect game.race.you.position.square == at("E1")
  _ = game.reply("")
  expect game.race.you.position.square == at("F1")
}

test "mistakes, refusals and questions cost nothing" {
  var game = small_game()
  line = each(
    "fly",
    "e 0",
    "n",
    "s 3",
    "toss",
    "toss 9",
    "toss a1",
    "toss f2",
    "try",
    "try 1",
    "try z9",
    "route",
    "map",
    "rules",
    "help",
  )
  expect not game.reply(line).is_empty()
  expect game == small_game()
}

test "a preview says just what the toss then does" {
  var game = Session(setup.numbered_race(3))
  target = each("1", "5", "9", "k6")
  preview = game.reply("try {target}")
  expect game.reply("toss {target}")[1..preview.size] == preview[1..]
}

type Count = Int where 1 <= it <= 9

type Input =
  | go(Count)
  | steer(Move, Count)
  | toss_at_gate(Count)
  | toss_near(Count, Count)
  | ask
  | junk(Text)

fn spelled(input: Input) -> Text {
  match input {
    :go(count) => "go {count}"
    :steer(:drive(direction), count) => "{direction.name} {count}"
    :steer(:wait, count) => "wait {count}"
    :toss_at_gate(gate) => "toss {gate}"
    :toss_near(across, down) => "toss {Char(u8('a' + 2 * across))}{down + 2}"
    :ask => "try"
    :junk(text) => text
  }
}

test "whatever is typed, the race ends, and the forecast holds until the next toss" (
  number: u8,
  inputs: [Input; 10],
) {
  set_time_limit(120s)
  var game = Session(setup.numbered_race(number))
  for line in inputs.map(spelled) + List.filled(12, Text("go")) {
    if game.is_over() { break }
    before = game.race
    _ = game.reply(line)
    after = game.race
    if after.turn() == before.turn() { expect after == before }
    if after.you.leaves == before.you.leaves and after.rival.leaves == before.rival.leaves {
      expect after.herd == before.herd and after.arrival(:rival) == before.arrival(:rival)
      if line.starts_with("go") { expect after.arrival(:you) == before.arrival(:you) }
    }
  }

  expect game.is_over()
}
