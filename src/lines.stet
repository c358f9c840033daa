// Plays a line of moves and tosses on a copy of the race, so a line that's refused costs nothing.
import ./coach
import ./commands { Part }
import ./island { Square }
import ./race { Action, Race, Refusal }
import ./rival
import ./routes
import ./turns { Turn, are_in_a_row, is_legal, play_turn }

part proofs/lines

pub type Ending =
  | played                 // Nothing was refused, though the line may have been interrupted.
  | refused(Refusal)       // Its very first action was refused.
  | refused_toss(Refusal)  // A later toss was, which refuses the whole line.
  | stopped(Refusal)       // A later drive or wait was, and the turns before it stand.

// The turns that a line got through, the race after them, and why it went no further.
pub data Line { turns: List<Turn>, end: Race, ending: Ending }

// Whether its turns count as played.
pub fn Line.stands(self) -> Bool { @ending is :played | :stopped(_) }

table ending_for(is_first_turn: Bool, part: Part, refusal: Refusal) -> Ending {
  true  | _        | _ => :refused(refusal)
  false | :toss(_) | _ => :refused_toss(refusal)
  false | _        | _ => :stopped(refusal)
}

// What a part has you do on the turn in hand.
fn next_action(race: Race, part: Part) -> Action {
  match part {
    :follow_route(_) => :move(race.route(:you)[0])
    :move(move, _) => :move(move)
    :toss(leaf) => :toss(leaf)
  }
}

// A line goes no further once the race is over, or once the rival no longer has the leaves that it
// had, so that the player can think again.
fn is_interrupted(race: Race, rival_leaves: Size) -> Bool {
  race.outcome() is not none or race.rival.leaves != rival_leaves
}

// Plays a part a turn at a time, and adds each to `turns`. With no limit, it ends at any delivery.
// If an action is refused, it fails with `race` as it was on that turn.
fn play_part(edit race: Race, part: Part, edit turns: List<Turn>) {
  proved require race.to_act() == :you and race.outcome() is none
  spec first = (old race).turn()
  claim if can_begin(old race, part) {
    race.turn() > first
  } else {
    fails and identical(race, old race)
  }

  claim race.you.leaves
    == (old race).you.leaves - if part is :toss(_) { race.turn() - first } else { 0 }
  claim if part.limit() is some(most) { race.turn() <= first + most }
  claim is_part_played(old race, part, race)
  claim succeeds == (is_done(old race, part, race) or is_cut_short(old race, race))

  // Every turn that's played is listed.
  claim race.to_act() == :you and turns.size == (old turns).size + race.turn() - first
  claim every origin: Race {
    if are_in_a_row(origin, old turns, old race) { are_in_a_row(origin, turns, race) }
  }

  spec start = race
  rival_leaves = race.rival.leaves
  var played = 0
  while played != part.limit() and not is_interrupted(race, rival_leaves) {
    // Only a toss takes a leaf.
    invariant race.you.leaves == start.you.leaves - if part is :toss(_) { played } else { 0 }
    invariant played >= 0 and race.turn() == first + played and race.to_act() == :you

    // The turns so far are listed.
    invariant turns.size == (old turns).size + played

    // No more are played than were asked for.
    invariant if part.limit() is some(most) { played <= most }

    // Nothing changes unless the first action is allowed.
    invariant if played == 0 { identical(race, start) } else { can_begin(start, part) }

    // They're the part's own turns, and a plain go hasn't passed a delivery.
    invariant after_turns(start, part, played) is some(reached) and identical(reached, race)
    invariant if part.limit() is none { not is_done(start, part, race) }

    turn = play_turn(edit race, next_action(race, part))
    is_last = part.limit() is none and turn.has_delivery()
    turns.push(turn)
    played += 1
    if is_last { break }
  }
}

// Plays the parts in order, until one is refused or the line is interrupted.
pub fn play(start: Race, parts: [Part]) -> Line {
  proved require start.to_act() == :you and start.outcome() is none and parts.size > 0
  claim result.stands() == is_accepted(start, parts)
  claim if result.stands() {
    is_line_played(start, parts, result.end) and is_within_cost(start, parts, result.end)
  }

  claim if result.stands() { result.turns.size > 0 and result.end.turn() > start.turn() }
  claim are_in_a_row(start, result.turns, result.end)

  var race = copy start, turns = List<Turn>()
  for index, part in parts {
    // Nothing changes unless the first action is allowed, and the turns so far are listed.
    invariant if index == 0 {
      identical(race, start)
    } else {
      can_begin(start, parts[0]) and race.turn() > start.turn()
    }

    invariant race.to_act() == :you and turns.size == race.turn() - start.turn()
    invariant is_within_cost(start, parts[..index], race)

    // Wherever the rest of the line leads from here, the whole line does from its start.
    invariant if is_cut_short(start, race) {
      is_line_played(start, parts, race)
    } else {
      every end: Race {
        if is_line_played(race, parts[index..], end) { is_line_played(start, parts, end) }
      }
    }

    // The line reaches a refused toss just when the rest of it does.
    invariant reaches_refused_toss(start, parts)
      == (not is_cut_short(start, race) and reaches_refused_toss(race, parts[index..]))

    if is_interrupted(race, start.rival.leaves) { break }
    proof a_refusal_is_here_or_later(race, parts[index..])
    play_part(edit race, part, edit turns) catch refusal {
      return Line { ending: ending_for(turns.is_empty(), part, refusal), turns, end: race }
    }
  }

  Line { turns, end: race, ending: :played }
}

// The rest of this file has the terms that those claims are written in. They say what a line does a
// turn at a time, and call none of the code above.

// What a part tells you to do on the turn in hand. Claims also ask this of a courier that's home,
// and has no route left.
spec fn told_action(race: Race, part: Part) -> Action {
  match part {
    :follow_route(_) => :move(race.route(:you).first() else :wait)
    :move(move, _) => :move(move)
    :toss(leaf) => :toss(leaf)
  }
}

// The race is over, or the rival has tossed a leaf since `start`.
spec fn is_cut_short(start: Race, now: Race) -> Bool {
  now.outcome() is not none or now.rival.leaves != start.rival.leaves
}

// A part that began at `start` has done all that it asked for.
spec fn is_done(start: Race, part: Part, now: Race) -> Bool {
  match part {
    :follow_route(none) => now.you.position.stops_made != start.you.position.stops_made
      or now.rival.position.stops_made != start.rival.position.stops_made
    :follow_route(some(turns)) | :move(_, turns) => now.turn() == start.turn() + turns
    :toss(_) => now.turn() == start.turn() + 1
  }
}

// The race after this many turns of a part, or none if it has to stop sooner.
spec fn after_turns(start: Race, part: Part, turns: Int) -> Race? {
  if turns <= 0 { return start }
  before = try after_turns(start, part, turns - 1)
  if is_done(start, part, before) or is_cut_short(start, before) { return none }
  seen = try before.after(told_action(before, part))
  if seen.to_act() is :you { return none }
  seen.after(rival.choose(seen))
}

// The part is played until it's done, cut short or refused, and no further.
spec fn is_part_played(start: Race, part: Part, end: Race) -> Bool {
  end.turn() >= start.turn()
    and after_turns(start, part, end.turn() - start.turn()) is some(reached)
    and identical(reached, end)
    and (is_done(start, part, end)
      or is_cut_short(start, end)
      or not is_legal(end, told_action(end, part)))
}

spec fn lets_line_go_on(start: Race, part: Part, end: Race) -> Bool {
  is_done(start, part, end) and not is_cut_short(start, end)
}

// The parts are played in order, and those after one that's cut short or refused are dropped.
pub spec fn is_line_played(start: Race, parts: [Part], end: Race) -> Bool {
  part = parts.first() else return identical(end, start)
  any middle: Race {
    is_part_played(start, part, middle)
      and if lets_line_go_on(start, part, middle) {
        is_line_played(middle, parts[1..], end)
      } else {
        identical(end, middle)
      }
  }
}

// Played in order, the parts come to a toss that isn't allowed on its own turn. One that's dropped
// before then doesn't count.
spec fn reaches_refused_toss(start: Race, parts: [Part]) -> Bool {
  part = parts.first() else return false
  if part is :toss(leaf) and not start.allows_toss(leaf) { return true }
  any middle: Race {
    is_part_played(start, part, middle)
      and lets_line_go_on(start, part, middle)
      and reaches_refused_toss(middle, parts[1..])
  }
}

spec fn can_begin(race: Race, part: Part) -> Bool {
  part is :follow_route(_) or is_legal(race, told_action(race, part))
}

// A line is refused whole if its very first turn is, or if any toss that it reaches is.
pub spec fn is_accepted(race: Race, parts: [Part]) -> Bool {
  parts.first() is some(first) and can_begin(race, first) and not reaches_refused_toss(race, parts)
}

// Parts take at most as many turns as they ask for, and only a toss takes a leaf.
pub spec fn is_within_cost(before: Race, parts: [Part], after: Race) -> Bool {
  turns = after.turn() - before.turn()
  leaves = before.you.leaves - after.you.leaves
  (parts.any(part => part.limit() is none) or turns <= parts.sum(part => part.limit() else 0))
    and 0 <= leaves <= parts.count(part => part is :toss(_))
    and (turns == 0 or leaves > 0 or parts.first() is not some(:toss(_)))
}
