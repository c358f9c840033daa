// A game as a conversation: each line from the player gets some lines in reply.
import ./board
import ./commands { Command, Mistake }
import ./lines { is_accepted, is_line_played, is_within_cost }
import ./map
import ./news
import ./race { Race, Refusal }
import ./texts
import ./turns { Turn, are_in_a_row, is_a_turn_later }

// The race as it stood at the start of a turn that has since been played.
data Checkpoint { race: Race, starts_command: Bool }

// `past` has a checkpoint for each turn that has been played and not taken back, in order.
pub type Session { race: Race, past: List<Checkpoint> = [], pub readonly has_quit: Bool = false }
  // Whatever is typed is played for you, and never for the rival.
  claim @race.you.turn == @race.rival.turn
  // The checkpoints are of the starts of the turns up to this one, with none missing.
  claim every index, checkpoint in @past {
    checkpoint.race.you.turn == checkpoint.race.rival.turn
      and checkpoint.race.turn() + @past.size - index == @race.turn()
  }
  // The race was on at each, and one turn's play led from it to the next.
  claim every index, checkpoint in @past {
    checkpoint.race.outcome() is none
      and is_a_turn_later(
        checkpoint.race,
        if index + 1 < @past.size { @past[index + 1].race } else { @race },
      )
  }
  // So undo can be repeated as far as the first.
  claim @past.is_empty() or @past[0].starts_command

pub fn Session.new(take race: Race) -> Session {
  require race.to_act() == :you

  Session { race }
}

pub fn Session.prompt(self) -> Str {
  if @race.outcome() is none { texts.prompt } else { texts.prompt_after_finish }
}

pub fn Session.opening(self) -> List<Text> { [texts.welcome, "", map.legend] + news.view(@race) }

// One command has been added to the past. It began with the race as it was, and all that came
// before it is untouched.
spec fn is_remembered(before: Session, after: Session) -> Bool {
  start = before.past.size
  start < after.past.size
    and identical(after.past[..start], before.past[..])
    and identical(after.past[start].race, before.race)
    and every index in start..after.past.size {
      after.past[index].starts_command == (index == start)
    }
}

// Moves the race on by these turns, which undo will take back as one command.
fn Session.record(edit self, turns: [Turn]) {
  proved require turns.size > 0 and are_in_a_row(@race, turns, turns[turns.size - 1].end)
  claim is_remembered(old self, self)
  claim identical(@race, turns[turns.size - 1].end)

  for index, turn in turns {
    invariant identical(@race, if index == 0 { old @race } else { turns[index - 1].end })
    invariant if index == 0 { identical(@past, old @past) } else { is_remembered(old self, self) }

    @past.push(Checkpoint { race: replace(edit @race, turn.end), starts_command: index == 0 })
  }
}

// The race is just as it was at a checkpoint, and only what came before that is left of the past.
spec fn is_rewound(before: Session, after: Session) -> Bool {
  kept = after.past.size
  kept < before.past.size
    and identical(after.past[..], before.past[..kept])
    and identical(after.race, before.past[kept].race)
}

// Returns to a checkpoint, and forgets it and all that came after.
fn Session.rewind(edit self, index: Size) {
  proved require index < @past.size
  claim is_rewound(old self, self) and @past.size == index

  @race = @past[index].race
  @past.truncate(index)
}

fn Session.go_back(edit self, index: Size) -> List<Text> {
  proved require index < @past.size

  @rewind(index)
  news.of_going_back(@race)
}

// A command takes time only if it drives, waits or tosses, and isn't refused.
spec fn is_played(race: Race, command: Command) -> Bool {
  if race.outcome() is not none { return false }
  match command {
    :play(parts) => is_accepted(race, parts)
    :undo | :back(_) => false
    :preview(_) | :preview_gates | :hint | :route | :map | :rules | :help | :quit => false
  }
}

// One that isn't played costs nothing. One that is takes a turn, or at most as many as were asked
// for, and only a toss takes a leaf.
spec fn has_fair_cost(before: Race, command: Command, after: Race) -> Bool {
  if command is :undo | :back(_) { return true }  // `has_right_past` says where these lead.
  if not is_played(before, command) { return identical(after, before) }
  after.turn() > before.turn() and command is :play(parts) and is_within_cost(before, parts, after)
}

// A line that isn't refused plays its parts and stops just when it should.
spec fn is_as_told(before: Race, command: Command, after: Race) -> Bool {
  :play(parts) = command else return true
  if not is_played(before, command) { return true }  // `has_fair_cost` says that nothing changes.
  is_line_played(before, parts, after)
}

// A command that's played is remembered. Undo takes back the last one, and back goes to any turn
// that has been played. Anything else leaves the race and its past alone.
spec fn has_right_past(before: Session, command: Command, after: Session) -> Bool {
  now = before.race.turn()
  match command {
    :undo if not before.past.is_empty() => is_rewound(before, after)
      and every index in after.past.size..before.past.size {
        before.past[index].starts_command == (index == after.past.size)
      }
    :back(turn) if now - before.past.size <= turn < now =>
      is_rewound(before, after) and after.race.turn() == turn
    else => if is_played(before.race, command) {
      is_remembered(before, after)
    } else {
      identical(after.race, before.race) and identical(after.past, before.past)
    }
  }
}

// However long a command was, undo leaves no trace of it.
pub proof fn undo_leaves_no_trace(
  start: Session,
  command: Command,
  played: Session,
  undone: Session,
) {
  require is_played(start.race, command), has_right_past(start, command, played)
  require has_right_past(played, :undo, undone)
  claim identical(undone.race, start.race) and identical(undone.past, start.past)
}

fn Session.obey(edit self, command: Command) -> List<Text> {
  claim has_fair_cost(old @race, command, @race)
  claim is_as_told(old @race, command, @race)
  claim has_right_past(old self, command, self)
  claim if fails { identical(self, old self) }
  claim @has_quit == (old @has_quit or command is :quit)

  if @race.outcome() is not none and not command.works_after_finish() { fail Refusal.race_is_over }
  match command {
    :play(parts) => {
      line = lines.play(@race, parts)
      if line.stands() { @record(line.turns) }
      news.of_line(line)
    }
    :undo => {
      start = @past.find_last_where(checkpoint => checkpoint.starts_command)
      @go_back(start else fail Mistake.nothing_to_undo)
    }
    :back(turn) => {
      start = @past.find_where(checkpoint => checkpoint.race.turn() == turn)
      @go_back(start else fail Mistake.bad_turn)
    }
    :preview(leaf) => news.preview(@race, leaf)
    :preview_gates => news.gate_lures(@race)
    :hint => news.hint(@race)
    :route => board.both_routes(@race)
    :map => [map.legend] + news.view(@race)
    :rules => [texts.rules()]
    :help => [texts.help]
    :quit => {
      @has_quit = true
      [texts.farewell]
    }
  }
}

pub fn Session.reply(edit self, line: Str) -> List<Text> {
  require not @has_quit
  claim if commands.parse(old @race.island, line) fails _ { identical(self, old self) }
  claim if commands.parse(old @race.island, line) returns command {
    has_fair_cost(old @race, command, @race)
      and is_as_told(old @race, command, @race)
      and has_right_past(old self, command, self)
      and @has_quit == (command is :quit)
  }

  @obey(commands.parse(@race.island, line)) catch e {
    match e {
      Mistake(mistake) => [mistake.message]
      Refusal(refusal) => [news.of_refusal(@race, refusal)]
    }
  }
}
