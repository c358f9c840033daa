// The race and the turns that led to it, so that any of them can be taken back.
import ./race { Race }
import ./turns { Turn, are_in_a_row, is_a_turn_later }

// The race as it stood at the start of a turn that has since been played.
pub data Checkpoint { race: Race, starts_command: Bool }

// `past` has a checkpoint for each turn that has been played and not taken back, in order.
pub type History { pub readonly race: Race, pub readonly past: List<Checkpoint> = [] }
  // Whatever is typed is played for you, and never for the rival.
  claim @race.you.turn == @race.rival.turn
  // The checkpoints are of the starts of the turns up to this one, with none missing.
  claim every index, checkpoint in @past {
    checkpoint.race.you.turn == checkpoint.race.rival.turn
      and checkpoint.race.turn() + @past.size - index == @race.turn()
  }
  // The race was on at each, and one turn's play led from it to the next.
  claim every index, checkpoint in @past {
    checkpoint.race.outcome() is none
      and is_a_turn_later(
        checkpoint.race,
        if index + 1 < @past.size { @past[index + 1].race } else { @race },
      )
  }
  // So undo can be repeated as far as the first.
  claim @past.is_empty() or @past[0].starts_command

pub fn History.new(take race: Race) -> History {
  require race.to_act() == :you

  History { race }
}

// One command has been added to the past. It began with the race as it was, and all that came
// before it is untouched.
pub spec fn is_remembered(before: History, after: History) -> Bool {
  start = before.past.size
  start < after.past.size
    and identical(after.past[..start], before.past[..])
    and identical(after.past[start].race, before.race)
    and every index in start..after.past.size {
      after.past[index].starts_command == (index == start)
    }
}

// Moves the race on by these turns, which undo will take back as one command.
pub fn History.record(edit self, turns: [Turn]) {
  proved require turns.size > 0 and are_in_a_row(@race, turns, turns[turns.size - 1].end)
  claim is_remembered(old self, self)
  claim identical(@race, turns[turns.size - 1].end)

  for index, turn in turns {
    invariant identical(@race, if index == 0 { old @race } else { turns[index - 1].end })
    invariant if index == 0 { identical(@past, old @past) } else { is_remembered(old self, self) }

    @past.push(Checkpoint { race: replace(edit @race, turn.end), starts_command: index == 0 })
  }
}

// The race is just as it was at a checkpoint, and only what came before that is left of the past.
pub spec fn is_rewound(before: History, after: History) -> Bool {
  kept = after.past.size
  kept < before.past.size
    and identical(after.past[..], before.past[..kept])
    and identical(after.race, before.past[kept].race)
}

// Returns to a checkpoint, and forgets it and all that came after.
fn History.rewind(edit self, index: Size) {
  proved require index < @past.size
  claim is_rewound(old self, self) and @past.size == index

  @race = @past[index].race
  @past.truncate(index)
}

// The last command has been taken back, all of it and no more.
pub spec fn is_undone(before: History, after: History) -> Bool {
  is_rewound(before, after) and every index in after.past.size..before.past.size {
    before.past[index].starts_command == (index == after.past.size)
  }
}

// Takes back the last command. Returns false if there's none.
pub fn History.undo(edit self) -> Bool {
  claim result == not (old @past).is_empty()
  claim if result { is_undone(old self, self) } else { identical(self, old self) }

  index = @past.find_last_where(checkpoint => checkpoint.starts_command) else return false
  @rewind(index)
  true
}

// The turn has been played, and not taken back.
pub spec fn History.has_played(self, turn: Int) -> Bool {
  @race.turn() - @past.size <= turn < @race.turn()
}

// Returns to the start of a turn. Returns false if it hasn't been played.
pub fn History.back(edit self, turn: Int) -> Bool {
  claim result == (old self).has_played(turn)
  claim if result {
    is_rewound(old self, self) and @race.turn() == turn
  } else {
    identical(self, old self)
  }

  index = @past.find_where(checkpoint => checkpoint.race.turn() == turn) else return false
  @rewind(index)
  true
}
