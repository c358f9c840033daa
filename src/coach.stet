// Looks ahead for the player, as far as the rival's answer on this turn and no further.
import ./island { Square }
import ./race { Action, Race }
import ./rival

// How many turns before the rival you're due home. It's negative if you're behind.
pub fn standing(race: Race) -> Int { race.arrival(:rival) - race.arrival(:you) }

// What the rival does if you toss this leaf, and your standing and turn home afterwards.
pub data Sequel { leaf: Square, answer: Action, standing: Int, home: Int }

// Fails as the toss would, if it isn't allowed.
pub fn sequel_of(race: Race, leaf: Square) -> Sequel {
  proved require race.to_act() == :you

  var after = copy race
  after.act(:toss(leaf))
  answer = rival.play(edit after)
  Sequel { leaf, answer, standing: standing(after), home: after.arrival(:you) }
}

// Returns none unless the toss is allowed, and its sequel betters your standing.
fn gainful_sequel(race: Race, leaf: Square) -> Sequel? {
  proved require race.to_act() == :you

  // The rival's answer never helps you, and finding it means trying every square. So that's only
  // done for a toss that would gain if it went unanswered.
  now = standing(race)
  seen = try race.after(:toss(leaf))
  if standing(seen) <= now { return none }
  sequel = sequel_of(race, leaf) catch _ { panic("the toss was just allowed") }
  if sequel.standing > now { sequel } else { none }
}

// The best sequel has the least rank.
fn Sequel.rank(self) -> (Int, Int, Int, Int) { (-@standing, @home, @leaf.row, @leaf.column) }

// Lists each tortoise's best toss, if it betters your standing, with the best first.
pub fn best_tosses(race: Race) -> List<Sequel> {
  proved require race.to_act() == :you

  gains = race.trails.squares().filter_map(leaf => gainful_sequel(race, leaf))
  var best = List<Sequel>()
  for tortoise in 0..race.herd.tortoises.size {
    taken = gains.filter(sequel => race.taker(sequel.leaf) == tortoise)
    if taken.min_by(sequel => sequel.rank()) is some(sequel) { best.push(sequel) }
  }

  best.sorted_by(sequel => sequel.rank())
}

// You're advised to spend a leaf by the rule that the rival goes by.
pub fn is_advised(race: Race, sequel: Sequel) -> Bool {
  rival.is_worth_a_leaf(standing(race), sequel.standing, race.arrival(:rival) - race.turn())
}
