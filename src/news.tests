import random
import ./helpers {
  any_leaf, at, barred_turns, herd_at, is_over, lane_game, lane_race, race_under_way, read_turns,
  settled_game, typed_in,
}
import ./island { Island }
import ./tortoises { Herd, Tortoise }

fn agathas_lane() -> Race { lane_race(Tortoise("Agatha", at("C2"))) }

fn told(edit race: Race, action: Action) -> List<Text> {
  before = race
  race.act(action)
  of_action(before, action, race)
}

test "a toss is told with its tortoise, its gates and its cost" {
  var race = agathas_lane()
  expect told(edit race, :toss(at("F1"))) == [
    "Turn 1: You tossed a leaf to gate 1.",
    "  Agatha sets off for it, and reaches it on turn 14.",
    "  Gate 1 is shut on turns 13-23.",
    "  You get home: 1 turn later. The rival: no change.",
  ]
  expect told(edit race, :toss(at("B2")))[..3] == [
    "Turn 1: The rival tossed a leaf to B2.",
    "  Agatha turns aside for it, and reaches it on turn 5.",
    "  Gate 1 is shut on turns 26-36.",
  ]
  expect told(edit race, :toss(at("H2")))[1]
    == "  Agatha saves it for later, and reaches it on turn 43."
}

test "the table of lures leaves out a gate that has a leaf" {
  var race = agathas_lane()
  expect gate_lures(race) == [
    "Leaf on  Tortoise  Shut on turns  You           Rival",
    "gate 1   Agatha    13-23          1 turn later  no change",
  ]

  race.act(:toss(at("F1")))
  expect gate_lures(race).size == 1
}

test "a gate is announced once, and says when it opens" {
  var race = agathas_lane(), announced = List<Text>()
  race.act(:toss(at("F1")))
  while race.turn() < 20 {
    race.act(:move(:wait))
    if race.to_act() is :you { announced.append(of_gates(race)) }
  }

  expect announced == ["Turn 13: Gate 1 clangs shut for Agatha."]
  expect of_obstacle(race, :shut_gate(at("F1")))
    == "Tortoises have right of way: gate 1 opens on turn 24."
}

test "a gate that stays shut from one tortoise to the next is announced once" {
  herd = Herd([Tortoise("Agatha", at("C5")), Tortoise("Basil", at("B5"))])
  var race = Race(Island("~.~\n~.~\n~.~\nH1M\n~.."), herd, [:mill]), announced = List<Text>()
  race.act(:toss(at("B1")))
  while race.turn() < 12 { race.act(:move(:wait)) }

  // Agatha has left the gate by turn 29, and Basil steps on it on turn 30, on his way home.
  expect told(edit race, :toss(at("B4")))[2] == "  Gate 1 is shut on turns 18-32."
  while race.turn() < 40 {
    race.act(:move(:wait))
    if race.to_act() is :you { announced.append(of_gates(race)) }
  }

  expect announced == ["Turn 18: Gate 1 clangs shut for Agatha."]
}

test "a toss names each gate that it changes, with the turns on which it will refuse a courier" (
  number: Int,
) {
  before = race_under_way(number)
  var rng = random.new(number)
  leaf = any_leaf(before, edit rng)
  after = before.after(:toss(leaf)) else return
  lines = toss_effects(before, after, leaf)
  for gate in before.island.gates() {
    plans = lines.filter_map(line => line.strip_prefix("  Gate {gate.number} "))
    printed: List<List<Int>> = plans.map(plan => {
      if plan == "stays open after all." { return [] }
      read_turns(plan.trim_prefix("is shut on turns ").trim_suffix("."), " and ")
    })

    barred = barred_turns(after, gate)
    expect printed == if barred == barred_turns(before, gate) { [] } else { [barred] }
  }
}

test "a closure that's over is left out of the news" {
  var race = Race(Island("~.~\nH1M\n~.."), herd_at(["B3"]), [:mill])
  race.act(:toss(at("B1")))  // The gate is shut on turns 4 to 7 and 17 to 20.
  while race.turn() < 10 { race.act(:move(:wait)) }
  expect gate_lures(race)[1].words().list()[3] == "17-27"

  var tossed = copy race
  expect told(edit tossed, :toss(at("B2")))[2] == "  Gate 1 is shut on turns 17-27."

  while race.turn() < 17 { race.act(:move(:wait)) }
  expect of_obstacle(race, :shut_gate(at("B2")))
    == "Tortoises have right of way: gate 1 opens on turn 21."
}

test "deliveries and the result are told" {
  var race = agathas_lane(), lines = List<Text>()
  race.act(:move(:wait))
  while of_outcome(race) is none {
    lines.append(told(edit race, :move(race.route(race.to_act())[0])))
  }

  expect lines == [
    "Turn 7: The rival delivered a parcel to the Mill.",
    "Turn 8: You delivered a parcel to the Mill.",
    "Turn 14: The rival got home to the Harbour.",
  ]
  expect of_outcome(race) == "The rival wins by 1 turn. The tortoises had a lovely day."
}

test "the news ends with the race, though a gate is about to shut" {
  var game = typed_in(lane_game(), ["go 11"])
  expect game.reply("toss 1").has("  Gate 1 is shut on turns 15-25.")
  expect game.reply("go") == [
    "Turn 14: The rival got home to the Harbour.",
    "",
    "The rival wins by 1 turn. The tortoises had a lovely day.",
  ]
}

// Reads the turn from a line of news, such as "Turn 7: You delivered a parcel to the Mill."
fn read_date(line: Str) -> Int? {
  (turn, some(_)) = (try line.strip_prefix("Turn ")).cut(':') else return none
  turn.to_int()
}

test "all news is of turns that are played, and tells of each gate as it shuts" (number: Int) {
  var game = settled_game(number), told = List<Text>()
  start = game.history.race
  while not is_over(game) { told.append(game.reply("go")) }

  last_turn = min(start.arrival(:you), start.arrival(:rival))
  for turn in told.filter_map(read_date) { expect start.turn() <= turn <= last_turn }
  for gate in start.island.gates() {
    barred = barred_turns(start, gate)
    expect told.filter(line => line.contains("Gate {gate.number} clangs")).filter_map(read_date)
      == barred.filter(turn => start.turn() < turn <= last_turn and not barred.has(turn - 1))
  }
}
