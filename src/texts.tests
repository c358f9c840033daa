import ./helpers { lane_game, numbered_game }

fn answer_to(line: Str) -> Text {
  var game = numbered_game(1)
  game.reply(line).join("\n")
}

test "help and ? list every command" {
  expect answer_to(each("help", "?")) == """
    Enter            drive one turn along the suggested route
    go               follow that route until either courier delivers a parcel or
                     gets home, or the rival tosses. A gate's news doesn't stop it
    go 5             go on for 5 turns, or until the rival tosses or the race ends
    n, e, s, w       drive north, east, south or west. e 4 drives east 4 times
    wait, wait 3     stay where you are
    toss 3, toss F7  toss a leaf to gate 3, or to the grass at F7
    e 2, toss 5, go  play moves and tosses in order, as one command. The rest is
                     dropped if the way is barred, the rival tosses or the race
                     ends. If it reaches a toss that's refused, nothing is played
    try 3, try F7    see what that toss would do and the rival's answer, for free
    try              compare a leaf on each of the gates, for free
    hint             see each tortoise's best toss and get advice, for free
    undo             take back the last command that played any turns
    back 12          return to the start of turn 12
    route            give directions to the finish, for you and the rival
    map              show the island again, with its key
    rules            explain tortoises, gates and the rival
    quit             leave the game
    """
}

test "rules gives the rules, with the game's own numbers" {
  expect answer_to("rules") == """
    Turns. You act, the rival acts, and the tortoises move. An action is to drive
    one square, to wait, or to toss one of your 3 leaves to any free grass or gate.
    Couriers pass each other freely. Getting home on the same turn is a dead heat.

    Lettuce. A leaf belongs to the tortoise with the fewest steps to walk to it, or
    in a tie, the first in the alphabet. A tortoise eats its leaves in the order
    they were tossed, unless a new one is less than half as far as the one it's
    heading for. Then it eats the new one first.

    Tortoises. One notices a leaf on the turn after the toss. It takes 3 turns a
    step and 7 turns a meal, and then plods home. It takes a shortest way,
    preferring north, east, south and then west, and crosses roads only at gates.

    Gates. A gate is shut while a tortoise is on it, and on the turn before. Nobody
    may enter a shut gate or stay on one, not even whoever tossed the leaf.

    Routes. The suggested route is the earliest way home under the tortoises'
    present plans, and waits where that's quickest. It stays the same until someone
    tosses or you steer off it. The rival drives a fastest route of its own, and
    tosses the leaf that puts it furthest ahead of you. It can also divert your
    tortoise, so a lure with a short walk is harder to spoil.
    """
}

test "help lists the commands for coaching and going back" {
  var game = lane_game()
  name = each("hint", "undo", "back 12")
  expect game.reply("help")[0].lines().any(line => line.starts_with("{name} "))
}

test "help's example of a line with several parts can be played" {
  var game = lane_game()
  expect game.reply("help")[0].lines().any(line => line.starts_with("e 2, toss 5, go "))
  game = numbered_game(9)
  expect game.reply("e 2, toss 5, go")[0] == "Turn 3: You tossed a leaf to gate 5."
}

test "go stops just when help says" {
  var game = numbered_game(8)
  help = game.reply("help")[0].words().list().join(" ")
  expect help.contains("until either courier delivers a parcel or gets home, or the rival tosses.")
  expect game.reply("go")[0] == "Turn 4: The rival tossed a leaf to gate 2."
    and game.history.race.turn() == 5
  expect game.reply("go")[..3]
    == ["Turn 11: The rival delivered a parcel to the Fort.", "", "Turn 12"]
  expect game.reply("go")[..4] == [
    "Turn 13: Gate 4 clangs shut for Basil.",
    "Turn 14: You delivered a parcel to the Orchard.",
    "",
    "Turn 15",
  ]
}
