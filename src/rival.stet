// The computer's play. It sees only what the player can see, and acts through the same rules.
import ./island { Square }
import ./race { Action, Race }
import ./thrift

// `lead` is how many turns before you the rival would then finish.
data Lure { leaf: Square, lead: Int }

spec fn lead_after_toss(race: Race, leaf: Square) -> Int {
  after = race.after(:toss(leaf)) else race
  after.arrival(:you) - after.arrival(:rival)
}

// Returns none if a leaf can't be tossed there.
fn appraise(race: Race, leaf: Square) -> Lure? {
  claim (result is not none) == race.allows_toss(leaf)
  claim if result is some(lure) {
    lure.leaf == leaf and lure.lead == lead_after_toss(race, leaf)
  }

  var after = copy race
  after.act(:toss(leaf)) catch _ { return none }
  Lure { leaf, lead: after.lead(:rival) }
}

fn best_lure(race: Race) -> Lure? {
  claim if result is some(best) { appraise(race, best.leaf) == best }

  // The squares that it tries are all of those that a toss is allowed to.
  claim every leaf: Square {
    if race.allows_toss(leaf) {
      result is some(best) and lead_after_toss(race, leaf) <= best.lead
    }
  } by {
    // An allowed square is one of those that were appraised.
    prove if race.allows_toss(leaf) { race.trails.squares().has(leaf) }
    prove if race.allows_toss(leaf) and appraise(race, leaf) is some(other) {
      result is some(best) and other.lead <= best.lead
    }
  }

  race.trails.squares().filter_map(leaf => appraise(race, leaf)).max_by(lure => lure.lead)
}

pub fn choose(race: Race) -> Action {
  require race.to_act() == :rival
  claim if result is :toss(leaf) { best_lure(race) is some(best) and best.leaf == leaf }

  // A toss is allowed, and no other that's allowed would give it a greater lead.
  claim if result is :toss(leaf) {
    race.allows_toss(leaf) and every other: Square {
      if race.allows_toss(other) { lead_after_toss(race, other) <= lead_after_toss(race, leaf) }
    }
  }

  // It tosses just when some leaf gains 5 turns, or gains any when it's late and it isn't ahead.
  spec yours = race.arrival(:you)
  spec its = race.arrival(:rival)
  spec enough = if yours <= its and yours <= race.rival.turn + 20 { 1 } else { 5 }
  claim if result is :toss(leaf) { lead_after_toss(race, leaf) >= yours - its + enough }
  claim if result is :move(_) {
    every leaf: Square {
      if race.allows_toss(leaf) { lead_after_toss(race, leaf) < yours - its + enough }
    }
  }

  // Any other action is a legal move, and the first of its fastest route.
  claim if result is :move(move) {
    race.course(:rival).after_move(race.rival.position, race.rival.turn, move) is not none
      and race.route(:rival).first() == move
  }

  if best_lure(race) is some(lure) and thrift.is_worth_a_leaf(race, :rival, lure.lead) {
    return :toss(lure.leaf)
  }

  :move(race.route(:rival).first() else panic("the race ends when the rival finishes"))
}

// Plays the rival's action, and returns it. Both the game and its previews come through here.
pub fn play(edit race: Race) -> Action {
  require race.to_act() == :rival
  claim race.to_act() == :you and race.you == (old race).you
  claim result == choose(old race)
  claim (old race).after(result) is some(answered) and identical(race, answered)

  answer = choose(race)
  race.act(answer) catch _ { panic("the rival chooses only what's allowed") }
  answer
}
