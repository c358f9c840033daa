// Looks ahead for the player, as far as the rival's answer on this turn and no further.
import ./island { Square }
import ./race { Action, Race }
import ./rival

// How many turns before the rival you're due home. It's negative if you're behind.
pub fn standing(race: Race) -> Int { race.arrival(:rival) - race.arrival(:you) }

// What the rival does if you toss this leaf, and your standing afterwards.
pub data Sequel { leaf: Square, answer: Action, standing: Int }

// Fails as the toss would, if it isn't allowed.
pub fn sequel_of(race: Race, leaf: Square) -> Sequel {
  proved require race.to_act() == :you

  var after = copy race
  after.act(:toss(leaf))
  answer = rival.play(edit after)
  Sequel { leaf, answer, standing: standing(after) }
}
