// When a leaf is worth spending. The rival goes by this rule, and so does the advice that you get.
import ./race { Race, Side, opponent }

const worthwhile_gain = 5  // in turns
const home_stretch = 20    // With this many turns left, it's too late to save a leaf for better.

// Leaves are few, so a side holds out for a large gain, unless the race is nearly over and it isn't
// ahead.
fn is_enough(lead_now: Int, lead_after: Int, turns_left: Int) -> Bool {
  gain = lead_after - lead_now
  gain >= worthwhile_gain or (gain > 0 and lead_now <= 0 and turns_left <= home_stretch)
}

// Judges a toss that would leave this side with that lead.
pub fn is_worth_a_leaf(race: Race, side: Side, lead_after: Int) -> Bool {
  // The turns left matter only to a side that isn't ahead, and its race ends when its opponent
  // gets home.
  turns_left = race.arrival(opponent(side)) - race.turn()
  is_enough(race.lead(side), lead_after, turns_left)
}
