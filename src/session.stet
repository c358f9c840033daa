// A game as a conversation: each line from the player gets some lines in reply.
import ./board
import ./coach
import ./commands { Command, Mistake, Turns }
import ./driving { Move, Obstacle }
import ./map
import ./news
import ./race { Action, Race, Refusal }
import ./rival
import ./texts

// The race as it stood at the start of a turn that has since been played.
data Checkpoint { race: Race, starts_command: Bool }

// `past` has a checkpoint for each turn that has been played and not taken back, in order.
pub type Session { race: Race, past: List<Checkpoint> = [], pub readonly has_quit: Bool = false }
  // Whatever is typed is played for you, and never for the rival.
  claim @race.you.turn == @race.rival.turn
  // The checkpoints are of the starts of the turns up to this one, with none missing.
  claim every index, checkpoint in @past {
    checkpoint.race.you.turn == checkpoint.race.rival.turn
      and checkpoint.race.turn() + @past.size - index == @race.turn()
  }

pub fn Session.new(take race: Race) -> Session {
  require race.to_act() == :you

  Session { race }
}

pub fn Session.prompt(self) -> Str {
  if @race.outcome() is none { texts.prompt } else { texts.prompt_after_finish }
}

pub fn Session.opening(self) -> List<Text> { [texts.welcome, "", map.legend] + view(@race) }

fn view(race: Race) -> List<Text> {
  if news.of_outcome(race) is some(result) { return ["", result] }
  ["", "Turn {race.turn()}"] + board.show(race)
}

spec fn is_legal(race: Race, yours: Action) -> Bool {
  match yours {
    :move(move) => race.course(:you).after_move(race.you.position, race.you.turn, move) is not none
    :toss(leaf) => race.allows_toss(leaf)
  }
}

// You act, the rival does what it chose on seeing that, and nothing else happens.
spec fn is_one_turn(before: Race, yours: Action, after: Race) -> Bool {
  before.after(yours) is some(seen)
    and seen.after(rival.choose(seen)) is some(answered)
    and identical(after, answered)
}

// Plays your action and the rival's answer, and returns their news.
fn Session.play_turn(edit self, yours: Action, starts_command: Bool) -> List<Text> {
  proved require @race.outcome() is none
  claim succeeds == is_legal(old @race, yours)
  claim if fails { identical(self, old self) }
  claim if succeeds {
    @race.turn() == (old @race).turn() + 1
      and @race.you.leaves == (old @race).you.leaves - if yours is :toss(_) { 1 } else { 0 }
  }

  claim if succeeds { is_one_turn(old @race, yours, @race) }

  start = @race
  @race.act(yours)
  middle = @race
  answer = rival.play(edit @race)
  @past.push(Checkpoint { race: start, starts_command })
  news.of_action(start, yours, middle) + news.of_action(middle, answer, @race)
}

// Repeats a move, or follows the suggested route if there's none. It stops early if the rival
// tosses a leaf, so that the player can think again, or if the way is barred. With no limit, it
// stops at any delivery too.
fn Session.travel(edit self, move: Move?, limit: Turns?) -> List<Text> {
  proved require @race.outcome() is none
  claim @race.you.leaves == (old @race).you.leaves
  claim fails == (move is some(first) and not is_legal(old @race, :move(first)))
  claim if fails { identical(self, old self) } else { @race.turn() > (old @race).turn() }
  claim if limit is some(most) { @race.turn() <= (old @race).turn() + most }
  claim if succeeds and limit == 1 {
    is_one_turn(old @race, :move(move else (old @race).route(:you)[0]), @race)
  }

  var lines = List<Text>(), played = 0
  rival_leaves = @race.rival.leaves
  while played != limit and @race.outcome() is none and @race.rival.leaves == rival_leaves {
    // None of the turns is a toss.
    invariant @race.you.leaves == (old @race).you.leaves
    invariant played >= 0 and @race.turn() == (old @race).turn() + played

    // No more are played than were asked for.
    invariant if limit is some(most) { played <= most }

    // Nothing changes unless the first move is allowed.
    invariant if played == 0 {
      identical(self, old self)
    } else if move is some(first) {
      is_legal(old @race, :move(first))
    } else {
      true
    }

    // The first turn plays that move, or else the route's first.
    invariant if played == 1 {
      is_one_turn(old @race, :move(move else (old @race).route(:you)[0]), @race)
    }

    events = @play_turn(
      :move(move else @race.route(:you)[0]),
      starts_command: played == 0,
    ) catch Obstacle(obstacle) {
      if played == 0 { fail obstacle }
      lines.push(
        "You stop after {played.with_noun("turn", "turns")}. {news.of_obstacle(@race, obstacle)}"
      )
      break
    }

    played += 1
    lines.extend(events)
    lines.append(news.of_gates(@race))
    if limit is none and not events.is_empty() { break }
  }

  lines
}

// Returns to a checkpoint, and forgets it and all that came after.
fn Session.rewind(edit self, index: Size) -> List<Text> {
  proved require index < @past.size

  @race = @past[index].race
  @past.truncate(index)
  @report(["Back to turn {@race.turn()}."])
}

// A command takes time only if it drives, waits or tosses, and the rules allow it to begin.
spec fn is_played(race: Race, command: Command) -> Bool {
  if race.outcome() is not none { return false }
  match command {
    :follow_route(_) => true
    :move(move, _) => is_legal(race, :move(move))
    :toss(leaf) => is_legal(race, :toss(leaf))
    :undo | :back(_) => false
    :preview(_) | :preview_gates | :hint | :route | :map | :rules | :help | :quit => false
  }
}

// One that isn't played costs nothing. One that is takes a turn, or at most as many as were asked
// for, and only a toss takes a leaf.
spec fn has_fair_cost(before: Race, command: Command, after: Race) -> Bool {
  if command is :undo | :back(_) and after.turn() < before.turn() { return true }
  if not is_played(before, command) { return identical(after, before) }
  turns = after.turn() - before.turn()
  leaves = before.you.leaves - after.you.leaves
  match command {
    :toss(_) => turns == 1 and leaves == 1
    :move(_, most) | :follow_route(some(most)) => 1 <= turns <= most and leaves == 0
    else => turns >= 1 and leaves == 0
  }
}

// A command for a single turn plays the very action that it names.
spec fn is_as_told(before: Race, command: Command, after: Race) -> Bool {
  if not is_played(before, command) { return true }
  match command {
    :toss(leaf) => is_one_turn(before, :toss(leaf), after)
    :move(move, 1) => is_one_turn(before, :move(move), after)
    :follow_route(some(1)) => is_one_turn(before, :move(before.route(:you)[0]), after)
    else => true
  }
}

fn Session.obey(edit self, command: Command) -> List<Text> {
  claim has_fair_cost(old @race, command, @race)
  claim is_as_told(old @race, command, @race)
  claim if fails { identical(self, old self) }
  claim @has_quit == (old @has_quit or command is :quit)

  if @race.outcome() is not none and not command.works_after_finish() { fail Refusal.race_is_over }
  match command {
    :follow_route(limit) => @report(@travel(none, limit))
    :move(move, turns) => @report(@travel(move, turns))
    :toss(leaf) => {
      events = @play_turn(:toss(leaf), starts_command: true)
      @report(events + news.of_gates(@race))
    }
    :undo => {
      start = @past.find_last_where(checkpoint => checkpoint.starts_command)
      @rewind(start else fail Mistake.nothing_to_undo)
    }
    :back(turn) => {
      start = @past.find_where(checkpoint => checkpoint.race.turn() == turn)
      @rewind(start else fail Mistake.bad_turn)
    }
    :preview(leaf) => {
      var after = copy @race
      after.act(:toss(leaf))
      ["If you toss a leaf to {board.square_name(@race.island, leaf)} now:"]
        + news.toss_effects(@race, after, leaf)
        + ["  Then {news.of_sequel(@race, coach.sequel_of(@race, leaf))}"]
    }
    :preview_gates => news.gate_lures(@race)
    :hint => news.hint(@race)
    :route =>
      ["You:"] + board.full_route(@race, :you) + ["The rival:"] + board.full_route(@race, :rival)
    :map => [map.legend] + view(@race)
    :rules => [texts.rules()]
    :help => [texts.help]
    :quit => {
      @has_quit = true
      ["You leave the island to the tortoises."]
    }
  }
}

fn Session.report(self, take events: List<Text>) -> List<Text> { events + view(@race) }

pub fn Session.reply(edit self, line: Str) -> List<Text> {
  require not @has_quit
  claim if commands.parse(old @race.island, line) fails _ { identical(self, old self) }
  claim if commands.parse(old @race.island, line) returns command {
    has_fair_cost(old @race, command, @race)
      and is_as_told(old @race, command, @race)
      and @has_quit == (command is :quit)
  }

  @obey(commands.parse(@race.island, line)) catch e {
    match e {
      Mistake(mistake) => [mistake.message]
      Obstacle(obstacle) => [news.of_obstacle(@race, obstacle)]
      Refusal(refusal) => [news.of_refusal(refusal)]
    }
  }
}
