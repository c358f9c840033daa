// A game as a conversation: each line from the player gets some lines in reply.
import ./board
import ./commands { Command, Mistake }
import ./history { History, is_remembered, is_rewound, is_undone }
import ./lines { is_accepted, is_line_played, is_within_cost }
import ./map
import ./news
import ./race { Race, Refusal }
import ./texts

pub type Session { pub readonly history: History, pub readonly has_quit: Bool = false }

pub fn Session.new(take race: Race) -> Session {
  require race.to_act() == :you

  Session { history: History(race) }
}

pub fn Session.prompt(self) -> Str {
  if @history.race.outcome() is none { texts.prompt } else { texts.prompt_after_finish }
}

pub fn Session.opening(self) -> List<Text> {
  [texts.welcome, "", map.legend] + news.view(@history.race)
}

// A command takes time only if it drives, waits or tosses, and isn't refused.
spec fn is_played(race: Race, command: Command) -> Bool {
  if race.outcome() is not none { return false }
  match command {
    :play(parts) => is_accepted(race, parts)
    :undo | :back(_) => false
    :preview(_) | :preview_gates | :hint | :route | :map | :rules | :help | :quit => false
  }
}

// One that isn't played costs nothing. One that is takes a turn, or at most as many as were asked
// for, and only a toss takes a leaf.
spec fn has_fair_cost(before: Race, command: Command, after: Race) -> Bool {
  if command is :undo | :back(_) { return true }  // `has_right_past` says where these lead.
  if not is_played(before, command) { return identical(after, before) }
  after.turn() > before.turn() and command is :play(parts) and is_within_cost(before, parts, after)
}

// A line that isn't refused plays its parts and stops just when it should.
spec fn is_as_told(before: Race, command: Command, after: Race) -> Bool {
  :play(parts) = command else return true
  if not is_played(before, command) { return true }  // `has_fair_cost` says that nothing changes.
  is_line_played(before, parts, after)
}

// A command that's played is remembered. Undo takes back the last one, and back goes to any turn
// that has been played. Anything else leaves the race and its past alone.
spec fn has_right_past(before: History, command: Command, after: History) -> Bool {
  match command {
    :undo if not before.past.is_empty() => is_undone(before, after)
    :back(turn) if before.has_played(turn) =>
      is_rewound(before, after) and after.race.turn() == turn
    else => if is_played(before.race, command) {
      is_remembered(before, after)
    } else {
      identical(after, before)
    }
  }
}

// However long a command was, undo leaves no trace of it.
pub proof fn undo_leaves_no_trace(
  start: History,
  command: Command,
  played: History,
  undone: History,
) {
  require is_played(start.race, command), has_right_past(start, command, played)
  require has_right_past(played, :undo, undone)
  claim identical(undone, start)
}

fn Session.obey(edit self, command: Command) -> List<Text> {
  claim has_fair_cost(old @history.race, command, @history.race)
  claim is_as_told(old @history.race, command, @history.race)
  claim has_right_past(old @history, command, @history)
  claim if fails { identical(self, old self) }
  claim @has_quit == (old @has_quit or command is :quit)

  if @history.race.outcome() is not none and not command.works_after_finish() {
    fail Refusal.race_is_over
  }

  match command {
    :play(parts) => {
      line = lines.play(@history.race, parts)
      if line.stands() { @history.record(line.turns) }
      news.of_line(line)
    }
    :undo => {
      if not @history.undo() { fail Mistake.nothing_to_undo }
      news.of_going_back(@history.race)
    }
    :back(turn) => {
      if not @history.back(turn) { fail Mistake.bad_turn }
      news.of_going_back(@history.race)
    }
    :preview(leaf) => news.preview(@history.race, leaf)
    :preview_gates => news.gate_lures(@history.race)
    :hint => news.hint(@history.race)
    :route => board.both_routes(@history.race)
    :map => [map.legend] + news.view(@history.race)
    :rules => [texts.rules()]
    :help => [texts.help]
    :quit => {
      @has_quit = true
      [texts.farewell]
    }
  }
}

pub fn Session.reply(edit self, line: Str) -> List<Text> {
  require not @has_quit
  claim if commands.parse(old @history.race.island, line) fails _ { identical(self, old self) }
  claim if commands.parse(old @history.race.island, line) returns command {
    has_fair_cost(old @history.race, command, @history.race)
      and is_as_told(old @history.race, command, @history.race)
      and has_right_past(old @history, command, @history)
      and @has_quit == (command is :quit)
  }

  @obey(commands.parse(@history.race.island, line)) catch e {
    match e {
      Mistake(mistake) => [mistake.message]
      Refusal(refusal) => [news.of_refusal(@history.race, refusal)]
    }
  }
}
