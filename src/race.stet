// One race: whose turn it is, what each courier may do, and who has won.
import ./driving { Course, Move, Obstacle, Position }
import ./island { Island, Place, Square }
import ./routes { Departure }
import ./tortoises { Herd }
import ./trails { Trails, is_open_ground }

pub const leaves_each = 3

pub type Side = you | rival
pub type Action = move(Move) | toss(Square)
pub type Outcome = won(Side) | dead_heat

pub table opponent(side: Side) -> Side {
  :you   => :rival
  :rival => :you
}

// Why an action isn't allowed.
pub type Refusal =
  | race_is_over
  | barred(Obstacle)
  | no_leaves
  | out_of_reach
  | tortoise_there
  | leaf_there

// `turn` is the one on which it acts next.
pub data Courier { stops: List<Place>, position: Position, leaves: Size, turn: Size }

pub fn Courier.has_finished(self) -> Bool { @position.stops_made >= @stops.size }

fn Courier.course(self, island: Island, herd: Herd) -> Course {
  Course { island, herd, stops: @stops }
}

fn Courier.whereabouts(self) -> Departure { Departure { position: @position, turn: @turn } }

fn Courier.fastest_route(self, island: Island, herd: Herd) -> List<Move> {
  routes.fastest(@course(island, herd), @whereabouts())
}

fn Courier.move_to(edit self, position: Position) {
  @position = position
  @turn += 1
}

// On each turn you act, then the rival acts, and then the tortoises move.
pub type Race {
  pub readonly island: Frozen<Island>,
  pub readonly trails: Frozen<Trails>,
  pub readonly herd: Herd,
  pub readonly you: Courier,
  pub readonly rival: Courier,
  your_route: List<Move>,  // It's kept, since a new search might pick another that's just as fast.
}
  // The route that's kept never goes stale.
  claim routes.is_fastest(
    Course { island: @island, herd: @herd, stops: @you.stops },
    Departure { position: @you.position, turn: @you.turn },
    @your_route,
  )
  // Neither side gets two actions in a row.
  claim @rival.turn <= @you.turn <= @rival.turn + 1
  // Both have the same villages, in opposite orders, and never more than three leaves.
  claim @you.stops.last() == :harbour
    and @rival.stops == @you.stops[..@you.stops.size - 1].reversed() + [:harbour]
  claim @you.leaves <= 3 and @rival.leaves <= 3
  // Tortoises and leaves can go on all of this island's grass and gates, and nowhere else.
  claim every square: Square { @trails.has(square) == is_open_ground(@island, square) }
  // No courier ever shares a square with a tortoise.
  claim every tortoise in @herd.tortoises {
    tortoise.square_on(@rival.turn) != @rival.position.square
      and tortoise.square_on(@rival.turn) != @you.position.square
      and tortoise.square_on(@you.turn) != @you.position.square
  }

// The rival visits the same villages backward, so on open roads both courses take as long.
pub fn Race.new(take island: Island, take herd: Herd, villages: [Place]) -> Race {
  claim result.you.leaves == 3 and result.rival.leaves == 3
  claim result.you.position == result.rival.position and result.you.turn == result.rival.turn
  claim result.route(:you) == routes.fastest(result.course(:you), result.departure(:you))

  harbour = island.find(:place(:harbour)) else panic("the island has a harbour")
  if herd.has_tortoise_on(harbour, 1) { panic("tortoises start on the grass") }
  position = Position { square: harbour, stops_made: 0 }
  you = Courier { stops: villages + [:harbour], position, leaves: leaves_each, turn: 1 }
  rival = Courier { ..you, stops: villages.reversed() + [:harbour] }
  your_route = you.fastest_route(island, herd)
  Race {
    trails: Frozen.of(Trails(island)),
    island: Frozen.of(island),
    herd,
    you,
    rival,
    your_route,
  }
}

pub fn Race.turn(self) -> Size { @rival.turn }

pub fn Race.to_act(self) -> Side {
  if @you.turn == @rival.turn { :you } else { :rival }
}

pub fn Race.courier(self, side: Side) -> read Courier {
  match side {
    :you => @you
    :rival => @rival
  }
}

// A turn is always played out, so acting first doesn't win a tie.
pub fn Race.outcome(self) -> Outcome? {
  if @to_act() is :rival { return none }
  match (@you.has_finished(), @rival.has_finished()) {
    (true, true) => :dead_heat
    (true, false) => :won(:you)
    (false, true) => :won(:rival)
    (false, false) => none
  }
}

pub fn Race.course(self, side: Side) -> Course { @courier(side).course(@island, @herd) }

pub spec fn Race.departure(self, side: Side) -> Departure {
  Departure { position: @courier(side).position, turn: @courier(side).turn }
}

pub fn Race.route(self, side: Side) -> List<Move> {
  spec start = @departure(side)
  claim routes.is_fastest(@course(side), start, result)
  claim if result.first() is some(move) {
    @course(side).after_move(start.position, start.turn, move) is not none
  }

  match side {
    :you => @your_route
    :rival => @rival.fastest_route(@island, @herd)
  }
}

// The turn on which this side finishes, if it takes its fastest route and no more leaves are
// tossed.
pub fn Race.arrival(self, side: Side) -> Int {
  // The route's last move is on that turn, and no moves finish on an earlier one.
  spec start = @departure(side)
  claim start.turn + @route(side).size - 1 == result
  claim every moves: List<Move> {
    if routes.finishes(@course(side), start, moves) { start.turn + moves.size - 1 >= result }
  }

  @courier(side).turn + @route(side).size - 1
}

// How many turns before its opponent this side is due home. It's negative if the side is behind.
// Your lead is what the game calls your standing.
pub fn Race.lead(self, side: Side) -> Int { @arrival(opponent(side)) - @arrival(side) }

// Where a move on the fastest route ends.
pub data Waypoint { turn: Size, move: Move, position: Position, is_stop: Bool }

// Each waypoint is where its move really leads from the one before, a turn later.
spec fn is_followed(course: Course, start: Departure, waypoints: [Waypoint]) -> Bool {
  every index, waypoint in waypoints {
    before = if index == 0 { start.position } else { waypoints[index - 1].position }
    waypoint.turn == start.turn + index
      and course.after_move(before, waypoint.turn, waypoint.move) == waypoint.position
      and waypoint.is_stop == (waypoint.position.stops_made > before.stops_made)
  }
}

pub fn Race.itinerary(self, side: Side) -> List<Waypoint> {
  claim result.map(waypoint => waypoint.move) == @route(side)
  claim is_followed(@course(side), @departure(side), result)

  // It ends with the last stop on the turn of arrival, so directions by stops leave nothing out.
  claim if result.last() is some(end) {
    end.is_stop and @course(side).is_finished(end.position) and end.turn == @arrival(side)
  }

  courier = @courier(side)
  route = @route(side)
  var itinerary = List<Waypoint>(), before = courier.position
  for index, move in route {
    // The waypoints so far are those of the moves so far, and `before` is where they end.
    invariant is_followed(@course(side), @departure(side), itinerary)
    invariant itinerary.map(waypoint => waypoint.move) == route[..index]
    invariant before == if index == 0 { courier.position } else { itinerary[index - 1].position }
    invariant routes.end_of(@course(side), @departure(side), route[..index]) == before
    invariant if index > 0 and @course(side).is_finished(before) { itinerary[index - 1].is_stop }

    turn = courier.turn + index
    position = @course(side).move(before, turn, move) catch _ { panic("a route can be driven") }
    itinerary.push(Waypoint {
      turn,
      move,
      position,
      is_stop: position.stops_made > before.stops_made,
    })

    before = position
  }

  itinerary
}

// The part of the itinerary that ends at the next stop.
pub fn Race.next_leg(self, side: Side) -> List<Waypoint> {
  itinerary = @itinerary(side)
  stop = itinerary.find_where(waypoint => waypoint.is_stop) else return []
  itinerary[..stop + 1]
}

// A leaf needs a square that a tortoise can reach, and that has no tortoise or leaf on it now. Its
// thrower stands still for the turn, so it can't be on a shut gate.
pub spec fn Race.allows_toss(self, leaf: Square) -> Bool {
  thrower = @courier(@to_act())
  @outcome() is none
    and thrower.leaves > 0
    and not @herd.is_shut(thrower.position.square, thrower.turn)
    and @trails.has(leaf)
    and every tortoise in @herd.tortoises {
      not tortoise.is_on(leaf, thrower.turn) and not tortoise.leaves(thrower.turn).has(leaf)
    }
}

// Returns the index of the tortoise that would take a leaf that's tossed now.
pub fn Race.taker(self, leaf: Square) -> Size { @herd.nearest(@trails, leaf, @turn()) }

fn Race.toss_refusal(self, leaf: Square) -> Refusal? {
  if @courier(@to_act()).leaves == 0 { return :no_leaves }
  if not @trails.has(leaf) { return :out_of_reach }
  if @herd.has_tortoise_on(leaf, @turn()) { return :tortoise_there }
  if @herd.has_leaf_on(leaf, @turn()) { return :leaf_there }
  none
}

// Returns where this move takes the courier that's to act, or fails if the way is barred.
fn Race.destination(self, move: Move) -> Position {
  side = @to_act()
  @course(side).move(@courier(side).position, @turn(), move) catch obstacle {
    fail Refusal.barred(obstacle)
  }
}

fn Race.make_move(edit self, move: Move) {
  position = @destination(move)
  match @to_act() {
    :you => {
      start = @you.whereabouts()
      @you.move_to(position)
      routes.update(@you.course(@island, @herd), start, move, @you.whereabouts(), edit @your_route)
    }
    :rival => @rival.move_to(position)
  }
}

fn Race.toss(edit self, leaf: Square) {
  _ = @destination(:wait)  // A courier stands still to toss, so it can't be on a shut gate.
  if @toss_refusal(leaf) is some(reason) { fail reason }

  side = @to_act()
  @herd.lure(@trails, leaf, @turn())
  edit thrower = if side is :you { @you } else { @rival }
  thrower.leaves -= 1
  thrower.turn += 1
  @your_route = @you.fastest_route(@island, @herd)
}

// Plays the action for whichever side is next.
pub fn Race.act(edit self, action: Action) {
  spec actor = (old self).to_act()
  spec before = (old self).courier(actor)
  claim if fails { identical(self, old self) }
  claim if succeeds {
    @to_act() != actor and @courier(actor).turn == before.turn + 1
  }

  claim identical(@island, old @island) and identical(@trails, old @trails)
  claim @courier(actor).stops == before.stops
  claim if actor is :you { @rival == old @rival } else { @you == old @you }

  // A move is played exactly when the rules of the road allow it, and no tortoise takes any notice.
  claim if action is :move(move) and (old self).outcome() is none {
    end = (old self).course(actor).after_move(before.position, before.turn, move)
    succeeds == (end is not none) and (fails or end == @courier(actor).position)
  }

  claim if action is :move(_) {
    @herd == old @herd and @courier(actor).leaves == before.leaves
  }

  // A courier makes a stop by driving to the next place on its own list, and in no other way.
  claim if succeeds {
    end = @courier(actor).position
    is_delivery = action is :move(:drive(_))
      and @island.tile(end.square) is :place(place)
      and before.stops.get(before.position.stops_made) == place
    end.stops_made == before.position.stops_made + if is_delivery { 1 } else { 0 }
  }

  // A toss is played exactly when it's allowed, and costs a leaf and a turn standing still.
  claim if action is :toss(leaf) { succeeds == (old self).allows_toss(leaf) }
  claim if succeeds and action is :toss(_) {
    @courier(actor).position == before.position and @courier(actor).leaves == before.leaves - 1
  }

  // Whoever throws it, a leaf has the same effect on the herd.
  claim if succeeds and action is :toss(leaf) {
    @herd == (old @herd).lured(old @trails, leaf, (old self).turn())
  }

  // Your route stands while you make its moves and nobody tosses. Otherwise it's chosen afresh.
  spec shown = (old self).route(:you)
  claim if succeeds {
    @route(:you) == match action {
      :move(_) if actor is :rival => shown
      :move(move) if shown.first() == move => shown[1..]
      else => routes.fastest(@course(:you), @departure(:you))
    }
  }

  if @outcome() is not none { fail Refusal.race_is_over }
  match action {
    :move(move) => @make_move(move)
    :toss(leaf) => @toss(leaf)
  }
}

// Returns the race as it would be after an action, or none if that's refused. It's `act` on a copy,
// for code that looks ahead and for claims, which can't edit a race.
pub fn Race.after(self, action: Action) -> Race? {
  var race = copy self
  race.act(action) catch _ { return none }
  race
}

// The rival's route is worked out afresh on every turn. Still, whoever takes their route's first
// move is due home on the same turn, and so is the other side. So both get home when they were
// told.
pub proof fn the_route_keeps_its_promise(race: Race, move: Move, side: Side) {
  require race.route(race.to_act()).first() == move
  claim if race.after(:move(move)) is some(next) and next.route(side) returns _ {
    next.arrival(side) == race.arrival(side)
  }

  if race.after(:move(move)) is some(next) and next.route(side) returns rest {
    course = race.course(side)
    start = race.departure(side)
    if side == race.to_act() {
      // What's left of the old route still finishes, so the new one is no longer.
      routes.first_move(course, start, move, next.departure(side), race.route(side)[1..])

      // This move and then the new route would have finished too, so it's no shorter.
      routes.first_move(course, start, move, next.departure(side), rest)
    } else {
      prove next.departure(side) == start
    }
  }
}
