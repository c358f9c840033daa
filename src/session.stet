// A game as a conversation: each line from the player gets some lines in reply.
import ./board
import ./commands { Command, Mistake, Turns }
import ./driving { Move, Obstacle }
import ./map
import ./news
import ./race { Action, Race, Refusal }
import ./rival
import ./texts

pub type Session { race: Race, has_quit: Bool = false }

pub fn Session.new(take race: Race) -> Session { Session { race } }

pub fn Session.is_over(self) -> Bool { @has_quit or @race.outcome() is not none }

pub fn Session.opening(self) -> List<Text> { [texts.welcome, "", map.legend] + view(@race) }

fn view(race: Race) -> List<Text> {
  if news.of_outcome(race) is some(result) { return ["", result] }
  ["", "Turn {race.turn()}"] + board.show(race)
}

// Plays your action and the rival's answer, and returns their news.
fn play_turn(edit race: Race, yours: Action) -> List<Text> {
  claim if fails { identical(race, old race) }

  start = race
  race.act(yours)
  middle = race
  answer = rival.choose(race)
  race.act(answer) catch _ { panic("the rival chooses only what's allowed") }
  news.of_action(start, yours, middle) + news.of_action(middle, answer, race)
}

// Repeats a move, or follows the suggested route if there's none. It stops early if the rival
// tosses a leaf, so that the player can think again, or if the way is barred. With no limit, it
// stops at any delivery too.
fn travel(edit race: Race, move: Move?, limit: Turns?) -> List<Text> {
  var lines = List<Text>(), played = 0
  rival_leaves = race.rival.leaves
  while played != limit and race.outcome() is none and race.rival.leaves == rival_leaves {
    events = play_turn(edit race, :move(move else race.route(:you)[0])) catch Obstacle(obstacle) {
      if played == 0 { fail obstacle }
      lines.push(
        "You stop after {played.with_noun("turn", "turns")}. {news.of_obstacle(race, obstacle)}"
      )
      break
    }

    played += 1
    lines.extend(events)
    lines.append(news.of_gates(race))
    if limit is none and not events.is_empty() { break }
  }

  lines
}

fn Session.obey(edit self, command: Command) -> List<Text> {
  match command {
    :follow_route(limit) => @report(travel(edit @race, none, limit))
    :move(move, turns) => @report(travel(edit @race, move, turns))
    :toss(leaf) => {
      events = play_turn(edit @race, :toss(leaf))
      @report(events + news.of_gates(@race))
    }
    :preview(leaf) => {
      var after = copy @race
      after.act(:toss(leaf))
      ["If you toss a leaf to {board.square_name(@race.island, leaf)} now:"]
        + news.toss_effects(@race, after, leaf)
    }
    :preview_gates => news.gate_lures(@race)
    :route =>
      ["You:"] + board.full_route(@race, :you) + ["The rival:"] + board.full_route(@race, :rival)
    :map => [map.legend] + view(@race)
    :rules => [texts.rules()]
    :help => [texts.help]
    :quit => {
      @has_quit = true
      ["You leave the island to the tortoises."]
    }
  }
}

fn Session.report(self, take events: List<Text>) -> List<Text> { events + view(@race) }

pub fn Session.reply(edit self, line: Str) -> List<Text> {
  require not @is_over()

  @obey(commands.parse(@race.island, line)) catch e {
    match e {
      Mistake(mistake) => [mistake.message]
      Obstacle(obstacle) => [news.of_obstacle(@race, obstacle)]
      Refusal(refusal) => [news.of_refusal(refusal)]
    }
  }
}
