// One whole turn: you act, and the rival answers.
import ./race { Action, Race }
import ./rival

pub spec fn is_legal(race: Race, yours: Action) -> Bool {
  match yours {
    :move(move) => race.course(:you).after_move(race.you.position, race.you.turn, move) is not none
    :toss(leaf) => race.allows_toss(leaf)
  }
}

// You act, the rival does what it chose on seeing that, and nothing else happens.
pub spec fn is_one_turn(before: Race, yours: Action, after: Race) -> Bool {
  before.after(yours) is some(seen)
    and seen.after(rival.choose(seen)) is some(answered)
    and identical(after, answered)
}

pub spec fn is_a_turn_later(before: Race, after: Race) -> Bool {
  any yours: Action { is_one_turn(before, yours, after) }
}

// What happened on a turn. `seen` is the race between your action and the rival's answer.
pub type Turn {
  pub readonly start: Race,
  pub readonly yours: Action,
  pub readonly seen: Race,
  pub readonly answer: Action,
  pub readonly end: Race,
}
  claim @start.to_act() == :you and @start.outcome() is none
  claim @end.to_act() == :you and @end.turn() == @start.turn() + 1
  claim is_one_turn(@start, @yours, @end)
  claim @start.after(@yours) is some(seen) and identical(seen, @seen)
  claim @seen.after(@answer) is some(end) and identical(end, @end)

// The turns lead from `start` to `end`, and each begins where the one before it ended.
pub spec fn are_in_a_row(start: Race, turns: [Turn], end: Race) -> Bool {
  identical(end, if turns.is_empty() { start } else { turns[turns.size - 1].end })
    and every index, turn in turns {
      identical(turn.start, if index == 0 { start } else { turns[index - 1].end })
    }
}

pub fn play_turn(edit race: Race, yours: Action) -> Turn {
  proved require race.to_act() == :you and race.outcome() is none
  claim succeeds == is_legal(old race, yours)
  claim if fails { identical(race, old race) }
  claim if succeeds {
    identical(result.start, old race) and result.yours == yours and identical(result.end, race)
  }

  claim if succeeds {
    race.you.leaves == (old race).you.leaves - if yours is :toss(_) { 1 } else { 0 }
  }

  start = copy race
  race.act(yours)
  seen = copy race
  answer = rival.play(edit race)
  Turn { start, yours, seen, answer, end: race }
}

// Either courier delivered a parcel or got home.
pub fn Turn.has_delivery(self) -> Bool {
  @end.you.position.stops_made > @start.you.position.stops_made
    or @end.rival.position.stops_made > @start.rival.position.stops_made
}
