// What try says of a toss, and that the toss then does it.
import random
import ./helpers { any_leaf, lane_game, numbered_game, printed_sequel, race_under_way, typed_in }
import ./session { Session }

test "a preview says just what the toss then does" {
  var game = numbered_game(3)
  target = each("1", "5", "9", "k6")
  preview = game.reply("try {target}")
  tossed = game.reply("toss {target}")
  expect tossed[1..preview.size - 1] == preview[1..preview.size - 1]
  expect preview.last() == "  Then {printed_sequel(tossed)}"
}

test "a preview's sequel is what then happens, in a race that's under way" (number: Int) {
  var game = Session(race_under_way(number)), rng = random.new(number)
  leaf = any_leaf(game.history.race, edit rng)
  is_allowed = game.history.race.after(:toss(leaf)) is not none
  preview = game.reply("try {leaf}")
  tossed = game.reply("toss {leaf}")
  if is_allowed {
    expect preview.last() == "  Then {printed_sequel(tossed)}"
  } else {
    expect preview == tossed
  }
}

test "a preview warns when the rival would spoil the lure" {
  var game = numbered_game(27)
  expect game.reply("try 1") == [
    "If you toss a leaf to gate 1 now:",
    "  Basil sets off for it, and reaches it on turn 47.",
    "  Gate 1 is shut on turns 46-56.",
    "  Gate 7 is shut on turns 19-22 and 80-83.",
    "  You get home: 1 turn later. The rival: 6 turns later.",
    "  Then the rival tosses to E8, and you're level.",
  ]
  expect game.reply("try C6").last() == "  Then the rival doesn't toss, and you're 1 turn ahead."
  expect game.reply("try J5") == ["A leaf has to land on the grass or on a gate."]

  _ = game.reply("toss 1")
  expect game.reply("try 5").last()
    == "  Then the rival tosses to gate 4, and you're 11 turns behind."
}

test "a sequel in which the rival gets home has the result's margin" {
  var game = typed_in(lane_game(), ["go 13"])
  expect game.reply("try a2").last() == "  Then the rival doesn't toss, and you're 1 turn behind."
  expect game.reply("toss a2").last() == "The rival wins by 1 turn. The tortoises had a lovely day."
}

test "plain try compares a leaf on each gate that's free" {
  var game = numbered_game(11)
  expect game.reply("try").join("\n") == """
    Leaf on  Tortoise  Shut on turns  You            Rival
    gate 1   Agatha    16-26          1 turn later   no change
    gate 2   Basil     19-29          5 turns later  8 turns later
    gate 3   Clover    16-26          1 turn later   no change
    gate 4   Agatha    13-23          1 turn later   no change
    gate 5   Agatha    16-26          1 turn later   no change
    gate 6   Clover    13-23          5 turns later  no change
    gate 7   Agatha    13-23          1 turn later   no change
    gate 8   Clover    13-23          5 turns later  no change
    gate 9   Clover    28-38          1 turn later   no change
    """

  _ = game.reply("toss 1")
  expect game.reply("try").join("\n") == """
    Leaf on  Tortoise  Shut on turns    You             Rival
    gate 2   Basil     20-30            1 turn later    8 turns later
    gate 3   Clover    17-27            5 turns sooner  no change
    gate 4   Agatha    44-54            no change       no change
    gate 5   Agatha    53-63            no change       no change
    gate 6   Clover    14-24 and 70-73  1 turn sooner   no change
    gate 7   Agatha    50-60            no change       no change
    gate 8   Clover    14-24            1 turn sooner   no change
    gate 9   Clover    47-57            3 turns sooner  no change
    """
}

test "a preview and its toss both tell of a closure that's called off" {
  var game = numbered_game(11, ["toss 1"])
  effects: List<Text> = [
    "  Clover turns aside for it, and reaches it on turn 18.",
    "  Gate 6 is shut on turns 33-36 and 82-85.",
    "  Gate 8 stays open after all.",
    "  Gate 9 is shut on turns 48-51 and 67-70.",
    "  You get home: 5 turns sooner. The rival: no change.",
  ]
  expect game.reply("try P5")
    == ["If you toss a leaf to P5 now:"]
      + effects
      + ["  Then the rival doesn't toss, and you're 1 turn behind."]
  expect game.reply("toss P5")[..8]
    == ["Turn 2: You tossed a leaf to P5."] + effects + ["", "Turn 3"]
}

test "with no leaves, a preview is refused as a toss is" {
  var game = numbered_game(7, ["toss G3", "toss N5", "toss 9"])
  for line in ["try", "try 1", "toss 1"] {
    expect game.reply(line) == ["You have no lettuce left."]
  }
}
