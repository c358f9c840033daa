// Where the tortoises will be, which leaves they go for, and when that shuts a gate. Couriers play
// no part here, so a tortoise never waits for one.
import ./island { Square }
import ./trails { Trails, are_neighbours }

pub const turns_per_step = 3
pub const turns_per_meal = 7

// The leaf is gone on turn `ends`.
pub data Meal { leaf: Square, starts: Size, ends: Size }

// A tortoise's whole future is worked out when it's lured. So the forecast and what really happens
// are read from the same list.
pub type Tortoise {
  pub readonly name: Text,
  pub readonly burrow: Square,
  track: List<Square>,  // Its square on each turn of the race. After the last, it's at its burrow.
  meals: List<Meal>,
}
  // It never jumps, and its track ends at home.
  claim is_unbroken(@track) and (@track.last() else @burrow) == @burrow
  // It's really at each leaf for the whole of the meal, and eats one at a time.
  claim is_at_meals(@track, @meals)

spec fn is_unbroken(track: [Square]) -> Bool {
  every turn in 1..track.size {
    track[turn] == track[turn - 1] or are_neighbours(track[turn - 1], track[turn])
  }
}

spec fn is_at_meals(track: [Square], meals: [Meal]) -> Bool {
  every index, meal in meals {
    meal.ends == meal.starts + 7
      and meal.ends < track.size
      and (every turn in meal.starts..=meal.ends { track[turn] == meal.leaf })
      and every earlier in 0..index { meals[earlier].ends <= meal.starts }
  }
}

pub fn Tortoise.new(name: Str, burrow: Square) -> Tortoise {
  Tortoise { name, burrow, track: [], meals: [] }
}

pub fn Tortoise.square_on(self, turn: Int) -> Square { @track.get(turn) else @burrow }

pub spec fn Tortoise.is_on(self, square: Square, turn: Int) -> Bool {
  square == if 0 <= turn < @track.size { @track[turn] } else { @burrow }
}

// The leaves that it has yet to finish, in the order that it will eat them.
pub fn Tortoise.menu(self, turn: Size) -> List<Meal> { @meals.filter(meal => meal.ends > turn) }

pub spec fn Tortoise.leaves(self, turn: Int) -> [Square] {
  @meals.filter(meal => meal.ends > turn).map(meal => meal.leaf)
}

// Drops the track after `turn`, and plans from there to eat these leaves and go home.
fn Tortoise.replan(edit self, trails: Trails, turn: Size, leaves: [Square]) {
  proved require every meal in @meals { meal.ends <= turn }
  claim every earlier in 0..=turn { @square_on(earlier) == (old self).square_on(earlier) }
  claim every earlier in 0..=turn { @leaves(earlier) == (old self).leaves(earlier) + leaves }

  var track = List.filled_by(turn + 1, earlier => @square_on(earlier))
  var meals = List<Meal>()
  for index, leaf in leaves {
    invariant meals.map(meal => meal.leaf) == leaves[..index]
    invariant every meal in meals { meal.starts >= turn }
    invariant is_unbroken(track) and is_at_meals(track, meals)

    plod(edit track, trails, leaf)
    starts = track.size - 1
    track.grow_by(turns_per_meal, leaf)
    meals.push(Meal { leaf, starts, ends: track.size - 1 })
  }

  plod(edit track, trails, @burrow)
  @track = track
  @meals.append(meals)
}

fn plod(edit track: List<Square>, trails: Trails, goal: Square) {
  claim track.size >= (old track).size and track[..(old track).size] == old track
  claim if is_unbroken(old track) { is_unbroken(track) }

  // It gets there by a shortest walk, at three turns a step.
  spec from = (old track)[(old track).size - 1]
  claim track.last() == goal and track.size == (old track).size + 3 * trails.steps(from, goal)

  var square = track[track.size - 1]
  walk = trails.walk(square, goal)
  for index, next in walk {
    invariant track.last() == square and square == if index == 0 { from } else { walk[index - 1] }

    track.grow_by(turns_per_step - 1, square)
    track.push(next)
    square = next
  }
}

// A tortoise that's eating is no steps from its leaf, so nothing diverts it.
pub fn Tortoise.is_diverted_by(self, trails: Trails, leaf: Square, turn: Size) -> Bool {
  meal = @menu(turn).first() else return false
  square = @square_on(turn)
  2 * trails.steps(square, leaf) < trails.steps(square, meal.leaf)
}

// The plan for the next turn always stands, since a courier may already have driven by it.
fn Tortoise.lure(edit self, trails: Trails, leaf: Square, turn: Size) {
  claim every soon in 0..=turn + 1 { @square_on(soon) == (old self).square_on(soon) }

  // The leaf goes last, unless it's less than half as far as the first, and no leaf is forgotten.
  spec waiting = (old self).leaves(turn)
  spec square = (old self).square_on(turn)
  claim if waiting.size > 0 and 2 * trails.steps(square, leaf) < trails.steps(square, waiting[0]) {
    @leaves(turn) == [leaf] + waiting
  } else {
    @leaves(turn) == waiting + [leaf]
  }

  menu = @menu(turn)
  if @is_diverted_by(trails, leaf, turn) {
    @meals.retain(meal => meal.ends <= turn)
    @replan(trails, turn + 1, [leaf] + menu.map(meal => meal.leaf))
  } else {
    @replan(trails, menu.last()?.ends else turn + 1, [leaf])
  }
}

pub type Herd { pub readonly tortoises: List<Tortoise> } where tortoises.size > 0

pub fn Herd.new(take tortoises: List<Tortoise>) -> Herd { Herd { tortoises } }

// Returns the tortoise with the fewest steps to the leaf, or the first of them if there's a tie.
pub fn Herd.nearest(self, trails: Trails, leaf: Square, turn: Size) -> Size {
  claim result < @tortoises.size
  claim every index, other in @tortoises {
    least = trails.steps(@tortoises[result].square_on(turn), leaf)
    steps = trails.steps(other.square_on(turn), leaf)
    least < steps or (least == steps and result <= index)
  }

  steps = @tortoises.map(tortoise => trails.steps(tortoise.square_on(turn), leaf))
  steps.find_min_by(count => count) else panic("a herd isn't empty")
}

// This is the one public rule. It isn't told who threw the leaf.
pub fn Herd.lure(edit self, trails: Trails, leaf: Square, turn: Size) {
  // The nearest tortoise takes the leaf, first if it's less than half as far and otherwise last.
  spec taker = (old self).nearest(trails, leaf, turn)
  spec waiting = (old @tortoises)[taker].leaves(turn)
  spec square = (old @tortoises)[taker].square_on(turn)
  claim if waiting.size > 0 and 2 * trails.steps(square, leaf) < trails.steps(square, waiting[0]) {
    @tortoises[taker].leaves(turn) == [leaf] + waiting
  } else {
    @tortoises[taker].leaves(turn) == waiting + [leaf]
  }

  // Only that one changes its plans.
  claim @tortoises.size == (old @tortoises).size
  claim every index, tortoise in @tortoises {
    index == taker or tortoise == (old @tortoises)[index]
  }

  // Nobody is surprised on this turn or the next.
  claim every index, tortoise in @tortoises {
    every soon in 0..=turn + 1 {
      tortoise.square_on(soon) == (old @tortoises)[index].square_on(soon)
    }
  }

  claim every gate: Square { @is_shut(gate, turn) == (old self).is_shut(gate, turn) }

  @tortoises[@nearest(trails, leaf, turn)].lure(trails, leaf, turn)
}

pub spec fn Herd.lured(self, trails: Trails, leaf: Square, turn: Size) -> Herd {
  var herd = self
  herd.lure(trails, leaf, turn)
  herd
}

pub fn Herd.has_tortoise_on(self, square: Square, turn: Int) -> Bool {
  @tortoises.any(tortoise => tortoise.square_on(turn) == square)
}

pub fn Herd.has_leaf_on(self, square: Square, turn: Size) -> Bool {
  claim result == any tortoise in @tortoises { tortoise.leaves(turn).has(square) }

  @tortoises.any(tortoise => tortoise.menu(turn).any(meal => meal.leaf == square))
}

// A gate is shut while a tortoise is on it, and on the turn before it steps on.
pub spec fn Herd.is_shut(self, gate: Square, turn: Int) -> Bool {
  @tortoises.any(tortoise => tortoise.is_on(gate, turn) or tortoise.is_on(gate, turn + 1))
}

pub fn Herd.shuts(self, gate: Square, turn: Size) -> Bool {
  claim result == @is_shut(gate, turn)

  @has_tortoise_on(gate, turn) or @has_tortoise_on(gate, turn + 1)
}

// Returns the tortoise that a gate shuts for on this turn, if the gate was open on the one before.
pub fn Herd.shuts_for(self, gate: Square, turn: Size) -> read Tortoise? {
  claim (result is not none) == (@is_shut(gate, turn) and not @is_shut(gate, turn - 1))
  claim if result is some(tortoise) { tortoise.is_on(gate, turn + 1) }

  if @has_tortoise_on(gate, turn - 1) or @has_tortoise_on(gate, turn) { return none }
  @tortoises.first_where(tortoise => tortoise.square_on(turn + 1) == gate)
}

pub data Closure { first: Size, last: Size }

spec fn is_listed(closures: [Closure], turn: Int) -> Bool {
  any closure in closures { closure.first <= turn <= closure.last }
}

// The spells are in order, with an open turn between each and the next.
spec fn are_apart(closures: [Closure]) -> Bool {
  every index, closure in closures {
    closure.first <= closure.last and (index == 0 or closures[index - 1].last + 1 < closure.first)
  }
}

// Lists the spells from `now` on in which a gate is shut, unless another leaf is tossed.
pub fn Herd.closures(self, gate: Square, now: Size) -> List<Closure> {
  // It lists every turn to come on which the rules of the road bar the gate, and no other. A burrow
  // would be shut for good, but none is dug at a gate.
  claim if every tortoise in @tortoises { tortoise.burrow != gate } {
    every turn: Int {
      is_listed(result, turn) == (turn >= now and @is_shut(gate, turn))
    }
  }

  claim are_apart(result)

  all_home = @tortoises.map(tortoise => tortoise.track.size).max() else panic("a herd isn't empty")
  var closures = List<Closure>()
  for turn in now..all_home {
    invariant are_apart(closures)
    invariant every closure in closures { closure.last < turn }
    invariant every other: Int {
      is_listed(closures, other) == (now <= other < turn and @is_shut(gate, other))
    }

    if not @shuts(gate, turn) { continue }
    if edit closures.last() is some(closure) and closure.last == turn - 1 {
      closure.last = turn
    } else {
      closures.push(Closure { first: turn, last: turn })
    }
  }

  closures
}
