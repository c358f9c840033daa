// Says what an action did, what a toss would do, or why an action was refused.
import ./board { square_name }
import ./coach { Sequel }
import ./driving { Obstacle }
import ./island { Square }
import ./lines { Line }
import ./race { Action, Race, Refusal, Side }
import ./turns { Turn }

fn shift(before: Race, after: Race, side: Side) -> Text {
  change = after.arrival(side) - before.arrival(side)
  if change == 0 { return "no change" }
  "{change.abs().with_noun("turn", "turns")} {if change > 0 { "later" } else { "sooner" }}"
}

fn shut_turns(race: Race, gate: Square, now: Size) -> Text {
  race.herd.closures(gate, now).map(board.turns).join(" and ")
}

// Tells which tortoise takes the leaf, which gates that changes, and what it costs each courier.
fn toss_effects(before: Race, after: Race, leaf: Square) -> List<Text> {
  now = before.turn()
  index = before.taker(leaf)
  tortoise = before.herd.tortoises[index]
  meal = after.herd.tortoises[index].menu(now).first_where(planned => planned.leaf == leaf)
    else panic("the nearest tortoise takes the leaf")
  manner = if tortoise.is_diverted_by(before.trails, leaf, now) {
    "turns aside for it"
  } else if tortoise.menu(now).is_empty() {
    "sets off for it"
  } else {
    "saves it for later"
  }

  var lines: List<Text> = ["  {tortoise.name} {manner}, and reaches it on turn {meal.starts}."]
  for gate in before.island.gates() {
    turns = shut_turns(after, gate.square, now)
    if turns == shut_turns(before, gate.square, now) { continue }
    plan = if turns.is_empty() { "stays open after all" } else { "is shut on turns {turns}" }
    lines.push("  Gate {gate.number} {plan}.")
  }

  lines.push(
    "  You get home: {shift(before, after, :you)}. The rival: {shift(before, after, :rival)}."
  )
  lines
}

fn of_standing(standing: Int) -> Text {
  if standing == 0 { return "level" }
  "{standing.abs().with_noun("turn", "turns")} {if standing > 0 { "ahead" } else { "behind" }}"
}

fn of_sequel(race: Race, sequel: Sequel) -> Text {
  deed: Text = match sequel.answer {
    :toss(leaf) => "tosses to {square_name(race.island, leaf)}"
    :move(_) => "doesn't toss"
  }

  "the rival {deed}, and you're {of_standing(sequel.standing)}."
}

// Tells what a toss of yours would do, and its sequel. Fails as the toss would.
pub fn preview(race: Race, leaf: Square) -> List<Text> {
  proved require race.to_act() == :you

  var after = copy race
  after.act(:toss(leaf))
  ["If you toss a leaf to {square_name(race.island, leaf)} now:"]
    + toss_effects(race, after, leaf)
    + ["  Then {of_sequel(race, coach.sequel_of(race, leaf))}"]
}

// Names a toss as it's typed.
fn toss_command(race: Race, leaf: Square) -> Text {
  if race.island.tile(leaf) is :gate(number) { "toss {number}" } else { "toss {leaf}" }
}

pub fn hint(race: Race) -> List<Text> {
  proved require race.to_act() == :you

  tosses = coach.best_tosses(race)
  var lines: List<Text> = ["You're {of_standing(race.lead(:you))}."]
  for sequel in tosses {
    tortoise = race.herd.tortoises[sequel.taker]
    lines.push("{toss_command(race, sequel.leaf)} ({tortoise.name}): {of_sequel(race, sequel)}")
  }

  advice: Text = if tosses.first() is some(best) and coach.is_advised(race, best) {
    toss_command(race, best.leaf)
  } else {
    "follow the route"
  }

  lines + ["Advice: {advice}."]
}

// Compares a leaf on each gate, for the side that's to act.
pub fn gate_lures(race: Race) -> List<Text> {
  var rows: List<List<Text>> = [["Leaf on", "Tortoise", "Shut on turns", "You", "Rival"]]
  for gate in race.island.gates() {
    var after = copy race
    after.act(:toss(gate.square)) catch Refusal(:tortoise_there | :leaf_there) { continue }
    rows.push([
      "gate {gate.number}",
      race.herd.tortoises[race.taker(gate.square)].name,
      shut_turns(after, gate.square, race.turn()),
      shift(race, after, :you),
      shift(race, after, :rival),
    ])
  }

  board.lined_up(rows)
}

// Returns nothing for a move that's only driving or waiting.
fn of_action(before: Race, action: Action, after: Race) -> List<Text> {
  side = before.to_act()
  opening = "Turn {before.turn()}: {if side is :you { "You" } else { "The rival" }}"
  if action is :toss(leaf) {
    headline = "{opening} tossed a leaf to {square_name(before.island, leaf)}."
    return [headline] + toss_effects(before, after, leaf)
  }

  courier = after.courier(side)
  if courier.position.stops_made == before.courier(side).position.stops_made { return [] }
  deed = if courier.has_finished() { "got home to" } else { "delivered a parcel to" }
  ["{opening} {deed} {square_name(before.island, courier.position.square)}."]
}

fn of_both_actions(turn: Turn) -> List<Text> {
  // There's news just when someone tosses a leaf or makes a stop.
  claim result.is_empty()
    == (turn.yours is :move(_)
      and turn.end.rival.leaves == turn.start.rival.leaves
      and turn.end.you.position.stops_made == turn.start.you.position.stops_made
      and turn.end.rival.position.stops_made == turn.start.rival.position.stops_made)

  of_action(turn.start, turn.yours, turn.seen) + of_action(turn.seen, turn.answer, turn.end)
}

// Announces each gate that has just shut, unless the race is over and this turn won't be played.
fn of_gates(race: Race) -> List<Text> {
  if race.outcome() is not none { return [] }
  now = race.turn()
  race.island.gates().filter_map(gate => {
    tortoise = try race.herd.shuts_for(gate.square, now)
    "Turn {now}: Gate {gate.number} clangs shut for {tortoise.name}."
  })
}

fn of_turn(turn: Turn) -> List<Text> { of_both_actions(turn) + of_gates(turn.end) }

fn of_outcome(race: Race) -> Text? {
  :won(winner) =
    try race.outcome() else return "A dead heat! The tortoises are declared the winners."

  margin = race.lead(winner).with_noun("turn", "turns")
  match winner {
    :you => "You win by {margin}! The tortoises are unimpressed."
    :rival => "The rival wins by {margin}. The tortoises had a lovely day."
  }
}

// What follows the news: the board, or the result once the race is over.
pub fn view(race: Race) -> List<Text> {
  if of_outcome(race) is some(result) { return ["", result] }
  ["", "Turn {race.turn()}"] + board.show(race)
}

pub fn of_going_back(race: Race) -> List<Text> { ["Back to turn {race.turn()}."] + view(race) }

fn of_obstacle(race: Race, obstacle: Obstacle) -> Text {
  :shut_gate(gate) = obstacle else return "There's no road that way."
  if gate == race.you.position.square { return "A tortoise is coming. Drive off the crossing!" }
  opens = race.herd.closures(gate, race.turn())[0].last + 1
  "Tortoises have right of way: {square_name(race.island, gate)} opens on turn {opens}."
}

// `race` is the one in which the action was refused.
pub fn of_refusal(race: Race, refusal: Refusal) -> Text {
  match refusal {
    :race_is_over => "The race is over."
    :barred(obstacle) => of_obstacle(race, obstacle)
    :no_leaves => "You have no lettuce left."
    :out_of_reach => "A leaf has to land on the grass or on a gate."
    :tortoise_there => "There's a tortoise on that square."
    :leaf_there => "There's a leaf on that square already."
  }
}

// The whole answer to a line of moves and tosses.
pub fn of_line(line: Line) -> List<Text> {
  match line.ending {
    :played => line.turns.flat_map(of_turn) + view(line.end)
    :stopped(refusal) => {
      count = line.turns.size.with_noun("turn", "turns")
      stop = "You stop after {count}. {of_refusal(line.end, refusal)}"
      line.turns.flat_map(of_turn) + [stop] + view(line.end)
    }
    :refused(refusal) => [of_refusal(line.end, refusal)]
    :refused_toss(refusal) => [
      "The toss on turn {line.end.turn()} would be refused, so nothing is played.",
      of_refusal(line.end, refusal),
    ]
  }
}
