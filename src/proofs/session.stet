// Says what a line does to the race, a turn at a time, and shows that its parts do the same alone.
part of session

// The race is over, or the rival has tossed a leaf since `start`.
spec fn is_cut_short(start: Race, now: Race) -> Bool {
  now.outcome() is not none or now.rival.leaves != start.rival.leaves
}

// A part that began at `start` has done all that it asked for.
spec fn is_done(start: Race, part: Part, now: Race) -> Bool {
  match part {
    :follow_route(none) => now.you.position.stops_made != start.you.position.stops_made
      or now.rival.position.stops_made != start.rival.position.stops_made
    :follow_route(some(turns)) | :move(_, turns) => now.turn() == start.turn() + turns
    :toss(_) => now.turn() == start.turn() + 1
  }
}

// The race after this many turns of a part, or none if it has to stop sooner.
spec fn after_turns(start: Race, part: Part, turns: Int) -> Race? {
  if turns <= 0 { return start }
  before = try after_turns(start, part, turns - 1)
  if is_done(start, part, before) or is_cut_short(start, before) { return none }
  seen = try before.after(told_action(before, part))
  if seen.to_act() is :you { return none }
  seen.after(rival.choose(seen))
}

// The part is played until it's done, cut short or refused, and no further.
spec fn is_part_played(start: Race, part: Part, end: Race) -> Bool {
  end.turn() >= start.turn()
    and after_turns(start, part, end.turn() - start.turn()) is some(reached)
    and identical(reached, end)
    and (is_done(start, part, end)
      or is_cut_short(start, end)
      or not is_legal(end, told_action(end, part)))
}

spec fn lets_line_go_on(start: Race, part: Part, end: Race) -> Bool {
  is_done(start, part, end) and not is_cut_short(start, end)
}

// The parts are played in order, and those after one that's cut short or refused are dropped.
spec fn is_line_played(start: Race, parts: [Part], end: Race) -> Bool {
  part = parts.first() else return identical(end, start)
  any middle: Race {
    is_part_played(start, part, middle)
      and if lets_line_go_on(start, part, middle) {
        is_line_played(middle, parts[1..], end)
      } else {
        identical(end, middle)
      }
  }
}

// Played in order, the parts come to a toss that isn't allowed on its own turn. One that's dropped
// before then doesn't count.
spec fn reaches_refused_toss(start: Race, parts: [Part]) -> Bool {
  part = parts.first() else return false
  if part is :toss(leaf) and not start.allows_toss(leaf) { return true }
  any middle: Race {
    is_part_played(start, part, middle)
      and lets_line_go_on(start, part, middle)
      and reaches_refused_toss(middle, parts[1..])
  }
}

// However many turns `go` has played, it has driven the route that was shown at its start. Unless
// the rival has just tossed, the rest of that route is still the suggestion.
pub proof fn go_drives_the_route_shown(start: Race, limit: commands.Turns?, turns: Int) {
  require start.to_act() == :you, turns >= 0

  spec shown = start.route(:you)
  claim if after_turns(start, :follow_route(limit), turns) is some(now) {
    turns <= shown.size
      and routes.end_of(start.course(:you), start.departure(:you), shown[..turns])
        == now.you.position
      and (now.rival.leaves != start.rival.leaves or now.route(:you) == shown[turns..])
  }

  // Those turns leave the course as it was, too.
  claim if after_turns(start, :follow_route(limit), turns) is some(now) {
    now.to_act() == :you
      and now.turn() == start.turn() + turns
      and (now.rival.leaves != start.rival.leaves
        or identical(now.course(:you), start.course(:you)))
  }

  if turns > 0 { go_drives_the_route_shown(start, limit, turns - 1) }
}

// A part that has had to stop has no later turns.
proof fn no_turn_follows(start: Race, part: Part, end: Race, turns: Int) {
  require is_part_played(start, part, end), turns > end.turn() - start.turn()
  claim after_turns(start, part, turns) is none

  if turns - 1 > end.turn() - start.turn() { no_turn_follows(start, part, end, turns - 1) }
}

proof fn a_part_has_one_end(start: Race, part: Part, end: Race) {
  require is_part_played(start, part, end)
  claim every other: Race {
    if is_part_played(start, part, other) { identical(other, end) }
  } by {
    if other.turn() > end.turn() {
      no_turn_follows(start, part, end, other.turn() - start.turn())
    }

    if end.turn() > other.turn() {
      // Nor can the other end come sooner, for the same reason.
      no_turn_follows(start, part, other, end.turn() - start.turn())
    }
  }
}

// Only the first part's one end can lead on to a refused toss.
proof fn a_refusal_is_here_or_later(start: Race, parts: [Part]) {
  require parts.size > 0
  claim every end: Race {
    if is_part_played(start, parts[0], end) {
      reaches_refused_toss(start, parts)
        == ((parts[0] is :toss(leaf) and not start.allows_toss(leaf))
          or (lets_line_go_on(start, parts[0], end) and reaches_refused_toss(end, parts[1..])))
    }
  } by {
    if is_part_played(start, parts[0], end) { a_part_has_one_end(start, parts[0], end) }
  }
}

// `races` has the race at first, and after each part has been typed on a line of its own. If none
// but the last would have stopped a line, then typing them all on one leaves the same race.
pub proof fn a_line_is_its_parts(parts: [Part], races: [Race], end: Race) {
  require races.size == parts.size + 1
  require every index, part in parts { is_line_played(races[index], [part], races[index + 1]) }
  require every index in 0..parts.size - 1 {
    lets_line_go_on(races[index], parts[index], races[index + 1])
  }

  require is_line_played(races[0], parts, end)
  claim identical(end, races[parts.size])

  if parts.size > 0 {
    a_part_has_one_end(races[0], parts[0], races[1])
    if parts.size > 1 { a_line_is_its_parts(parts[1..], races[1..], end) }
  }
}
