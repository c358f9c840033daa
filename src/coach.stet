// Looks ahead for the player, as far as the rival's answer on this turn and no further.
import ./island { Square }
import ./race { Action, Race, the_route_keeps_its_promise }
import ./rival
import ./thrift

// What follows if you toss this leaf: which tortoise takes it, what the rival does, and your
// standing and turn home afterwards. Your standing is your lead.
pub data Sequel { leaf: Square, taker: Size, answer: Action, standing: Int, home: Int }

// Fails as the toss would, if it isn't allowed.
pub fn sequel_of(race: Race, leaf: Square) -> Sequel {
  proved require race.to_act() == :you
  claim succeeds == race.allows_toss(leaf)
  claim if succeeds {
    result.leaf == leaf
      and result.taker == race.herd.nearest(race.trails, leaf, race.turn())
      and race.after(:toss(leaf)) is some(seen)
      and result.answer == rival.choose(seen)
      and seen.after(result.answer) is some(answered)
      and result.standing == answered.arrival(:rival) - answered.arrival(:you)
      and result.home == answered.arrival(:you)
  }

  // The rival's answer never helps you.
  claim if succeeds and race.after(:toss(leaf)) is some(seen) { result.standing <= seen.lead(:you) }

  var after = copy race
  after.act(:toss(leaf))
  spec seen = after
  answer = rival.play(edit after)

  // A move along its route changes nobody's turn home, and it only tosses to gain.
  if answer is :move(move) {
    proof the_route_keeps_its_promise(seen, move, :rival)
  }

  Sequel {
    leaf,
    taker: race.taker(leaf),
    answer,
    standing: after.lead(:you),
    home: after.arrival(:you),
  }
}

// It's the sequel of a toss that's allowed, and it betters your standing.
spec fn is_gain(race: Race, gain: Sequel) -> Bool {
  race.to_act() == :you
    and race.allows_toss(gain.leaf)
    and sequel_of(race, gain.leaf) returns sequel
    and gain == sequel
    and gain.standing > race.arrival(:rival) - race.arrival(:you)
}

// Returns none unless the toss is allowed, and its sequel betters your standing.
fn gainful_sequel(race: Race, leaf: Square) -> Sequel? {
  proved require race.to_act() == :you
  claim if result is some(gain) { gain.leaf == leaf and is_gain(race, gain) }
  claim if sequel_of(race, leaf) returns sequel and sequel.standing > race.lead(:you) {
    result == sequel
  }

  // The rival's answer never helps you, and finding it means trying every square. So that's only
  // done for a toss that would gain if it went unanswered.
  now = race.lead(:you)
  seen = try race.after(:toss(leaf))
  if seen.lead(:you) <= now { return none }
  sequel = sequel_of(race, leaf) catch _ { panic("the toss was just allowed") }
  if sequel.standing > now { sequel } else { none }
}

fn all_gains(race: Race) -> List<Sequel> {
  proved require race.to_act() == :you
  claim every gain in result { is_gain(race, gain) }
  claim every leaf: Square {
    if sequel_of(race, leaf) returns other and other.standing > race.lead(:you) {
      result.has(other)
    }
  }

  squares = race.trails.squares()
  var gains = List<Sequel>()
  for index, leaf in squares {
    invariant every tried in squares[..index] {
      if sequel_of(race, tried) returns other and other.standing > race.lead(:you) {
        gains.has(other)
      }
    }

    if gainful_sequel(race, leaf) is some(gain) { gains.push(gain) }
  }

  gains
}

spec fn is_better(a: Sequel, b: Sequel) -> Bool {
  if a.standing != b.standing { return a.standing > b.standing }
  if a.home != b.home { return a.home < b.home }
  if a.leaf.row != b.leaf.row { return a.leaf.row < b.leaf.row }
  a.leaf.column < b.leaf.column
}

// The best sequel has the least rank.
fn Sequel.rank(self) -> (Int, Int, Int, Int) { (-@standing, @home, @leaf.row, @leaf.column) }

// The best comes first, and no tortoise has two.
spec fn is_in_order(sequels: [Sequel]) -> Bool {
  every j in 0..sequels.size {
    every i in 0..j {
      not is_better(sequels[j], sequels[i]) and sequels[i].taker != sequels[j].taker
    }
  }
}

// Its tortoise has a toss on the list that's at least as good.
spec fn is_matched(sequel: Sequel, list: [Sequel]) -> Bool {
  any listed in list {
    listed.taker == sequel.taker and not is_better(sequel, listed)
  }
}

fn best_for_each_tortoise(sequels: [Sequel]) -> List<Sequel> {
  claim is_in_order(result)
  claim every listed in result { sequels.has(listed) }
  claim every sequel in sequels { is_matched(sequel, result) }
  claim every sequel in sequels {
    result.first() is some(first) and not is_better(sequel, first)
  }

  ranked = sequels.sorted_by(sequel => sequel.rank())
  var best = List<Sequel>()
  for index, sequel in ranked {
    invariant every listed in best { ranked[..index].has(listed) }
    invariant every done in ranked[..index] { is_matched(done, best) }

    if not best.any(listed => listed.taker == sequel.taker) { best.push(sequel) }
  }

  best
}

// Lists each tortoise's best toss, if it betters your standing.
pub fn best_tosses(race: Race) -> List<Sequel> {
  proved require race.to_act() == :you
  claim is_in_order(result)
  claim every listed in result { is_gain(race, listed) }
  claim every leaf: Square {
    if sequel_of(race, leaf) returns other and other.standing > race.lead(:you) {
      is_matched(other, result)
    }
  }

  // If none is listed, none betters your standing.
  claim every leaf: Square {
    if sequel_of(race, leaf) returns other and result.is_empty() {
      other.standing <= race.lead(:you)
    }
  }

  // No allowed toss beats the first.
  claim every leaf: Square {
    if sequel_of(race, leaf) returns other
        and race.lead(:you) returns _
        and result.first() is some(first) {
      not is_better(other, first)
    }
  }

  best_for_each_tortoise(all_gains(race))
}

// You're advised to spend a leaf by the rule that the rival goes by.
pub fn is_advised(race: Race, sequel: Sequel) -> Bool {
  proved require race.to_act() == :you

  // It takes a gain of 5 turns, or any gain when it's late and you aren't ahead.
  spec yours = race.arrival(:you)
  spec its = race.arrival(:rival)
  spec enough = if its <= yours and its <= race.you.turn + 20 { 1 } else { 5 }
  claim result == (sequel.standing >= its - yours + enough)

  thrift.is_worth_a_leaf(race, :you, sequel.standing)
}
