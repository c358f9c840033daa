import random
import ./helpers { any_line, back_to, lane_game, numbered_game, ring_game, typed_in }
import ./session { Session }
import ./texts

test "undo takes back a toss and the rival's answer, whatever was asked or refused since" {
  start = numbered_game(27)
  var game = copy start
  tossed = game.reply("toss 1")
  game = typed_in(game, ["try 5", "route", "hint", "n", "back 2"])
  expect game.reply("undo") == back_to(start) and game == start
  expect game.reply("undo") == ["There's nothing to undo."]
  expect game.reply("toss 1") == tossed
}

test "back goes into the middle of a command, and undo then goes to where that began" {
  start = numbered_game(5)
  fourth = typed_in(start, ["go 3"])
  var game = typed_in(start, ["go 6", "wait 3"])
  for line in ["back 10", "back 0", "back -1", "back"] {
    expect game.reply(line) == ["Give a turn that has been played, as in back 12."]
  }

  expect game.reply("back 4") == back_to(fourth) and game == fourth
  expect game.reply("back 5") == ["Give a turn that has been played, as in back 12."]
  expect game.reply("undo") == back_to(start) and game == start
  expect game.reply("undo") == ["There's nothing to undo."]
}

test "after going back to a command's first turn, undo takes back the command before" {
  var game = typed_in(lane_game(), ["go 2", "wait 3", "e 20"])
  expect game.reply("back 6")[0] == "Back to turn 6."
  expect game.reply("undo")[0] == "Back to turn 3."
}

test "a command that's cut short by the road is taken back whole, and so is each Enter" {
  var game = typed_in(lane_game(), ["", "", "e 20"])
  for turn in [3, 2, 1] { expect game.reply("undo")[0] == "Back to turn {turn}." }
}

test "the last turn of a race can be played again" {
  var game = typed_in(lane_game(), ["go 99"])
  expect game.reply("back 14")[..3] == ["Back to turn 14.", "", "Turn 14"]
  expect game.prompt() == texts.prompt
  expect game.reply("wait").last() == "The rival wins by 1 turn. The tortoises had a lovely day."
  expect game.prompt() == texts.prompt_after_finish
}

test "a race that's lost is lost the same way after going back" {
  var game = numbered_game(9, ["go 99"])
  last_toss = game.reply("go 99")
  expect game.reply("go 99") == [
    "Turn 62: The rival delivered a parcel to the Fort.",
    "Turn 63: You delivered a parcel to the Mill.",
    "Turn 67: Gate 6 clangs shut for Clover.",
    "Turn 72: The rival got home to the Harbour.",
    "",
    "The rival wins by 10 turns. The tortoises had a lovely day.",
  ]
  for line in ["map", "route"] { expect game.reply(line) == ["The race is over."] }
  expect game.reply("fly") == ["I don't know that command. Type help for the list."]
  expect game.reply("back 999") == ["Give a turn that has been played, as in back 12."]
  expect game.reply("back 52")[..3] == ["Back to turn 52.", "", "Turn 52"]

  again = game.reply("go 99")
  expect again[0] == "Turn 52: The rival tossed a leaf to gate 6." and last_toss.ends_with(again)
}

// The model keeps just the commands that stand, each with the turns that it played, and gets the
// race by playing them again in a new game.
data Played { line: Text, turns: Int }

fn replayed(commands: [Played]) -> Session {
  lines: List<Text> = commands.map(played => {
    word = played.line.words().list()[0]
    if word == "toss" { played.line } else { "{word} {played.turns}" }
  })

  typed_in(ring_game(), lines.map(line => line[..]))
}

test "going back is the same as never having played what's taken back" (
  seed: Int,
  junk: [Text; 12],
) {
  var game = ring_game(), commands = List<Played>(), rng = random.new(seed)
  for text in junk {
    turn = game.history.race.turn()
    match rng.below(6) {
      0 => _ = game.reply("hint")
      1 => {
        screen = game.reply("undo")
        had_played = commands.pop() is not none
        expect screen == if had_played { back_to(game) } else { ["There's nothing to undo."] }
      }
      2 => {
        count = rng.between(1, 9)
        screen = game.reply("back {count}")
        expect screen
          == if count < turn {
            back_to(game)
          } else {
            ["Give a turn that has been played, as in back 12."]
          }

        for _ in count..turn {
          commands[commands.size - 1].turns -= 1
          commands.retain(played => played.turns > 0)
        }
      }
      else => {
        line = any_line(game.history.race, "fly {text}", edit rng)
        _ = game.reply(line)
        turns = game.history.race.turn() - turn
        if turns > 0 { commands.push(Played { line, turns }) }
      }
    }

    expect game == replayed(commands)
  }
}
