// A game as a conversation: each line from the player gets some lines in reply.
import ./board
import ./coach
import ./commands { Command, Mistake, Part }
import ./island { Square }
import ./map
import ./news
import ./race { Action, Race, Refusal }
import ./rival
import ./routes
import ./texts
import ./turns { Turn, is_a_turn_later, is_legal }

part proofs/session

// The race as it stood at the start of a turn that has since been played.
data Checkpoint { race: Race, starts_command: Bool }

// `past` has a checkpoint for each turn that has been played and not taken back, in order.
pub type Session { race: Race, past: List<Checkpoint> = [], pub readonly has_quit: Bool = false }
  // Whatever is typed is played for you, and never for the rival.
  claim @race.you.turn == @race.rival.turn
  // The checkpoints are of the starts of the turns up to this one, with none missing.
  claim every index, checkpoint in @past {
    checkpoint.race.you.turn == checkpoint.race.rival.turn
      and checkpoint.race.turn() + @past.size - index == @race.turn()
  }
  // The race was on at each, and one turn's play led from it to the next.
  claim every index, checkpoint in @past {
    checkpoint.race.outcome() is none
      and is_a_turn_later(
        checkpoint.race,
        if index + 1 < @past.size { @past[index + 1].race } else { @race },
      )
  }
  // So undo can be repeated as far as the first.
  claim @past.is_empty() or @past[0].starts_command

pub fn Session.new(take race: Race) -> Session {
  require race.to_act() == :you

  Session { race }
}

pub fn Session.prompt(self) -> Str {
  if @race.outcome() is none { texts.prompt } else { texts.prompt_after_finish }
}

pub fn Session.opening(self) -> List<Text> { [texts.welcome, "", map.legend] + news.view(@race) }

// The sequel that's shown for a toss is what the game does when that toss is made.
pub proof fn a_sequel_comes_true(before: Race, leaf: Square, after: Race) {
  require before.to_act() == :you, is_line_played(before, [:toss(leaf)], after)
  claim if coach.sequel_of(before, leaf) returns sequel {
    before.after(:toss(leaf)) is some(seen)
      and seen.after(sequel.answer) is some(answered)
      and identical(after, answered)
      and sequel.standing == after.arrival(:rival) - after.arrival(:you)
  }

  if before.after(:toss(leaf)) is some(seen) and seen.after(rival.choose(seen)) is some(answered) {
    a_part_has_one_end(before, :toss(leaf), answered)
  }
}

// One command has been added to the past, or if it isn't new, more of the last one. It began with
// the race as it was, and all that came before it is untouched.
spec fn is_remembered(before: Session, after: Session, is_new: Bool) -> Bool {
  start = before.past.size
  start < after.past.size
    and identical(after.past[..start], before.past[..])
    and identical(after.past[start].race, before.race)
    and every index in start..after.past.size {
      after.past[index].starts_command == (is_new and index == start)
    }
}

fn Session.play_turn(edit self, yours: Action, starts_command: Bool) -> Turn {
  proved require @race.outcome() is none and (starts_command or not @past.is_empty())
  claim succeeds == is_legal(old @race, yours)
  claim if fails { identical(self, old self) }
  claim if succeeds {
    identical(result.start, old @race) and identical(result.end, @race)
  }

  claim if succeeds { result.yours == yours }
  claim if succeeds {
    identical(@past, old @past + [Checkpoint { race: old @race, starts_command }])
  }

  turn = turns.play_turn(edit @race, yours)
  @past.push(Checkpoint { race: turn.start, starts_command })
  turn
}

// What a part has you do on the turn in hand.
fn next_action(race: Race, part: Part) -> Action {
  match part {
    :follow_route(_) => :move(race.route(:you)[0])
    :move(move, _) => :move(move)
    :toss(leaf) => :toss(leaf)
  }
}

// The same, for claims, which also ask about a courier that's home and has no route left.
spec fn told_action(race: Race, part: Part) -> Action {
  match part {
    :follow_route(_) => :move(race.route(:you).first() else :wait)
    :move(move, _) => :move(move)
    :toss(leaf) => :toss(leaf)
  }
}

spec fn can_begin(race: Race, part: Part) -> Bool {
  part is :follow_route(_) or is_legal(race, told_action(race, part))
}

// A line is refused whole if its very first turn is, or if any toss that it reaches is.
spec fn is_accepted(race: Race, parts: [Part]) -> Bool {
  parts.first() is some(first) and can_begin(race, first) and not reaches_refused_toss(race, parts)
}

// A line goes no further once the race is over, or once the rival has tossed a leaf, so that the
// player can think again.
fn is_interrupted(start: Race, now: Race) -> Bool {
  now.outcome() is not none or now.rival.leaves != start.rival.leaves
}

// Plays a part a turn at a time, and adds its news to `lines`. With no limit, it ends at any
// delivery. If a turn is refused, it fails, and the turns before that one stand.
fn Session.play_part(edit self, part: Part, starts_command: Bool, edit lines: List<Text>) {
  proved require @race.outcome() is none and (starts_command or not @past.is_empty())
  spec first = (old @race).turn()
  claim if can_begin(old @race, part) {
    @race.turn() > first
  } else {
    fails and identical(self, old self)
  }

  claim @race.you.leaves
    == (old @race).you.leaves - if part is :toss(_) { @race.turn() - first } else { 0 }
  claim if part.limit() is some(most) { @race.turn() <= first + most }
  claim if @race.turn() > first { is_remembered(old self, self, starts_command) }

  claim is_part_played(old @race, part, @race)
  claim succeeds == (is_done(old @race, part, @race) or is_cut_short(old @race, @race))

  start = @race
  var played = 0
  while played != part.limit() and not is_interrupted(start, @race) {
    // Only a toss takes a leaf.
    invariant @race.you.leaves == (old @race).you.leaves - if part is :toss(_) { played } else { 0 }
    invariant played >= 0 and @race.turn() == (old @race).turn() + played

    // The turns so far are remembered.
    invariant if played > 0 { is_remembered(old self, self, starts_command) }

    // No more are played than were asked for.
    invariant if part.limit() is some(most) { played <= most }

    // Nothing changes unless the first action is allowed.
    invariant if played == 0 { identical(self, old self) } else { can_begin(old @race, part) }

    // They're the part's own turns, and a plain go hasn't passed a delivery.
    invariant after_turns(old @race, part, played) is some(reached) and identical(reached, @race)
    invariant if part.limit() is none { not is_done(old @race, part, @race) }

    turn = @play_turn(next_action(@race, part), starts_command and played == 0)
    played += 1
    lines.append(news.of_turn(turn))
    if part.limit() is none and turn.has_delivery() { break }
  }
}

// Parts take at most as many turns as they ask for, and only a toss takes a leaf.
spec fn is_within_cost(before: Race, parts: [Part], after: Race) -> Bool {
  turns = after.turn() - before.turn()
  leaves = before.you.leaves - after.you.leaves
  (parts.any(part => part.limit() is none) or turns <= parts.sum(part => part.limit() else 0))
    and 0 <= leaves <= parts.count(part => part is :toss(_))
    and (turns == 0 or leaves > 0 or parts.first() is not some(:toss(_)))
}

// A toss that would be refused on a later turn of its line.
data RefusedToss { turn: Size, reason: Text }

// Plays the parts in order as one command, and returns their news. If the line is refused, it fails
// and nothing is played.
fn Session.play_line(edit self, parts: [Part]) -> List<Text> {
  proved require @race.outcome() is none and parts.size > 0
  claim succeeds == is_accepted(old @race, parts)
  claim if fails { identical(self, old self) } else { is_remembered(old self, self, is_new: true) }
  claim if succeeds { is_line_played(old @race, parts, @race) }
  claim is_within_cost(old @race, parts, @race)

  start = @race
  remembered = @past.size
  var lines = List<Text>()
  for index, part in parts {
    // Nothing changes unless the first action is allowed, and the turns so far are one command.
    invariant if index == 0 {
      identical(self, old self)
    } else {
      can_begin(old @race, parts[0])
        and @race.turn() > (old @race).turn()
        and is_remembered(old self, self, is_new: true)
    }

    invariant is_within_cost(old @race, parts[..index], @race)

    // Wherever the rest of the line leads from here, the whole line does from its start.
    invariant if is_cut_short(start, @race) {
      is_line_played(start, parts, @race)
    } else {
      every end: Race {
        if is_line_played(@race, parts[index..], end) { is_line_played(start, parts, end) }
      }
    }

    // The line reaches a refused toss just when the rest of it does.
    invariant reaches_refused_toss(start, parts)
      == (not is_cut_short(start, @race) and reaches_refused_toss(@race, parts[index..]))

    if is_interrupted(start, @race) { break }
    proof a_refusal_is_here_or_later(@race, parts[index..])
    @play_part(part, starts_command: index == 0, edit lines) catch e {
      played = @race.turn() - start.turn()
      if played == 0 { fail e }
      reason = news.of_refusal(@race, e)
      if part is :toss(_) {
        turn = @race.turn()
        @rewind(remembered)
        fail RefusedToss { turn, reason }
      }

      lines.push("You stop after {played.with_noun("turn", "turns")}. {reason}")
      break
    }
  }

  lines
}

// The race is just as it was at a checkpoint, and only what came before that is left of the past.
spec fn is_rewound(before: Session, after: Session) -> Bool {
  kept = after.past.size
  kept < before.past.size
    and identical(after.past[..], before.past[..kept])
    and identical(after.race, before.past[kept].race)
}

// Returns to a checkpoint, and forgets it and all that came after.
fn Session.rewind(edit self, index: Size) {
  proved require index < @past.size
  claim is_rewound(old self, self) and @past.size == index

  @race = @past[index].race
  @past.truncate(index)
}

fn Session.go_back(edit self, index: Size) -> List<Text> {
  proved require index < @past.size

  @rewind(index)
  news.of_going_back(@race)
}

// A command takes time only if it drives, waits or tosses, and isn't refused.
spec fn is_played(race: Race, command: Command) -> Bool {
  if race.outcome() is not none { return false }
  match command {
    :play(parts) => is_accepted(race, parts)
    :undo | :back(_) => false
    :preview(_) | :preview_gates | :hint | :route | :map | :rules | :help | :quit => false
  }
}

// One that isn't played costs nothing. One that is takes a turn, or at most as many as were asked
// for, and only a toss takes a leaf.
spec fn has_fair_cost(before: Race, command: Command, after: Race) -> Bool {
  if command is :undo | :back(_) { return true }  // `has_right_past` says where these lead.
  if not is_played(before, command) { return identical(after, before) }
  after.turn() > before.turn() and command is :play(parts) and is_within_cost(before, parts, after)
}

// A line that isn't refused plays its parts and stops just when it should.
spec fn is_as_told(before: Race, command: Command, after: Race) -> Bool {
  :play(parts) = command else return true
  if not is_played(before, command) { return true }  // `has_fair_cost` says that nothing changes.
  is_line_played(before, parts, after)
}

// A command that's played is remembered. Undo takes back the last one, and back goes to any turn
// that has been played. Anything else leaves the race and its past alone.
spec fn has_right_past(before: Session, command: Command, after: Session) -> Bool {
  now = before.race.turn()
  match command {
    :undo if not before.past.is_empty() => is_rewound(before, after)
      and every index in after.past.size..before.past.size {
        before.past[index].starts_command == (index == after.past.size)
      }
    :back(turn) if now - before.past.size <= turn < now =>
      is_rewound(before, after) and after.race.turn() == turn
    else => if is_played(before.race, command) {
      is_remembered(before, after, is_new: true)
    } else {
      identical(after.race, before.race) and identical(after.past, before.past)
    }
  }
}

// However long a command was, undo leaves no trace of it.
pub proof fn undo_leaves_no_trace(
  start: Session,
  command: Command,
  played: Session,
  undone: Session,
) {
  require is_played(start.race, command), has_right_past(start, command, played)
  require has_right_past(played, :undo, undone)
  claim identical(undone.race, start.race) and identical(undone.past, start.past)
}

fn Session.obey(edit self, command: Command) -> List<Text> {
  claim has_fair_cost(old @race, command, @race)
  claim is_as_told(old @race, command, @race)
  claim has_right_past(old self, command, self)
  claim if fails { identical(self, old self) }
  claim @has_quit == (old @has_quit or command is :quit)

  if @race.outcome() is not none and not command.works_after_finish() { fail Refusal.race_is_over }
  match command {
    :play(parts) => @play_line(parts) + news.view(@race)
    :undo => {
      start = @past.find_last_where(checkpoint => checkpoint.starts_command)
      @go_back(start else fail Mistake.nothing_to_undo)
    }
    :back(turn) => {
      start = @past.find_where(checkpoint => checkpoint.race.turn() == turn)
      @go_back(start else fail Mistake.bad_turn)
    }
    :preview(leaf) => news.preview(@race, leaf)
    :preview_gates => news.gate_lures(@race)
    :hint => news.hint(@race)
    :route => board.both_routes(@race)
    :map => [map.legend] + news.view(@race)
    :rules => [texts.rules()]
    :help => [texts.help]
    :quit => {
      @has_quit = true
      [texts.farewell]
    }
  }
}

pub fn Session.reply(edit self, line: Str) -> List<Text> {
  require not @has_quit
  claim if commands.parse(old @race.island, line) fails _ { identical(self, old self) }
  claim if commands.parse(old @race.island, line) returns command {
    has_fair_cost(old @race, command, @race)
      and is_as_told(old @race, command, @race)
      and has_right_past(old self, command, self)
      and @has_quit == (command is :quit)
  }

  @obey(commands.parse(@race.island, line)) catch e {
    match e {
      Mistake(mistake) => [mistake.message]
      Refusal(refusal) => [news.of_refusal(@race, refusal)]
      RefusedToss(toss) => [
        "The toss on turn {toss.turn} would be refused, so nothing is played.",
        toss.reason,
      ]
    }
  }
}
