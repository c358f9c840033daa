// The lemmas about lines: where a part ends, and what follows from playing a line as it's told.
part of lines

// However many turns `go` has played, it has driven the route that was shown at its start. Unless
// the rival has just tossed, the rest of that route is still the suggestion.
pub proof fn go_drives_the_route_shown(start: Race, limit: commands.Turns?, turns: Int) {
  require start.to_act() == :you, turns >= 0

  spec shown = start.route(:you)
  claim if after_turns(start, :follow_route(limit), turns) is some(now) {
    turns <= shown.size
      and routes.end_of(start.course(:you), start.departure(:you), shown[..turns])
        == now.you.position
      and (now.rival.leaves != start.rival.leaves or now.route(:you) == shown[turns..])
  }

  // Those turns leave the course as it was, too.
  claim if after_turns(start, :follow_route(limit), turns) is some(now) {
    now.to_act() == :you
      and now.turn() == start.turn() + turns
      and (now.rival.leaves != start.rival.leaves
        or identical(now.course(:you), start.course(:you)))
  }

  if turns > 0 { go_drives_the_route_shown(start, limit, turns - 1) }
}

// A part that has had to stop has no later turns.
proof fn no_turn_follows(start: Race, part: Part, end: Race, turns: Int) {
  require is_part_played(start, part, end), turns > end.turn() - start.turn()
  claim after_turns(start, part, turns) is none

  if turns - 1 > end.turn() - start.turn() { no_turn_follows(start, part, end, turns - 1) }
}

proof fn a_part_has_one_end(start: Race, part: Part, end: Race) {
  require is_part_played(start, part, end)
  claim every other: Race {
    if is_part_played(start, part, other) { identical(other, end) }
  } by {
    if other.turn() > end.turn() {
      no_turn_follows(start, part, end, other.turn() - start.turn())
    }

    if end.turn() > other.turn() {
      // Nor can the other end come sooner, for the same reason.
      no_turn_follows(start, part, other, end.turn() - start.turn())
    }
  }
}

// Only the first part's one end can lead on to a refused toss.
proof fn a_refusal_is_here_or_later(start: Race, parts: [Part]) {
  require parts.size > 0
  claim every end: Race {
    if is_part_played(start, parts[0], end) {
      reaches_refused_toss(start, parts)
        == ((parts[0] is :toss(leaf) and not start.allows_toss(leaf))
          or (lets_line_go_on(start, parts[0], end) and reaches_refused_toss(end, parts[1..])))
    }
  } by {
    if is_part_played(start, parts[0], end) { a_part_has_one_end(start, parts[0], end) }
  }
}

// `races` has the race at first, and after each part has been typed on a line of its own. If none
// but the last would have stopped a line, then typing them all on one leaves the same race.
pub proof fn a_line_is_its_parts(parts: [Part], races: [Race], end: Race) {
  require races.size == parts.size + 1
  require every index, part in parts { is_line_played(races[index], [part], races[index + 1]) }
  require every index in 0..parts.size - 1 {
    lets_line_go_on(races[index], parts[index], races[index + 1])
  }

  require is_line_played(races[0], parts, end)
  claim identical(end, races[parts.size])

  if parts.size > 0 {
    a_part_has_one_end(races[0], parts[0], races[1])
    if parts.size > 1 { a_line_is_its_parts(parts[1..], races[1..], end) }
  }
}

// The sequel that's shown for a toss is what the game does when that toss is made.
pub proof fn a_sequel_comes_true(before: Race, leaf: Square, after: Race) {
  require before.to_act() == :you, is_line_played(before, [:toss(leaf)], after)
  claim if coach.sequel_of(before, leaf) returns sequel {
    before.after(:toss(leaf)) is some(seen)
      and seen.after(sequel.answer) is some(answered)
      and identical(after, answered)
      and sequel.standing == after.arrival(:rival) - after.arrival(:you)
  }

  if before.after(:toss(leaf)) is some(seen) and seen.after(rival.choose(seen)) is some(answered) {
    a_part_has_one_end(before, :toss(leaf), answered)
  }
}
