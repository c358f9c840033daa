// Reads what the player types.
import ./driving { Move }
import ./island { Direction, Island, Square }

pub type Turns = Int where it >= 1

// What a line can ask for that takes turns.
pub type Part =
  | follow_route(Turns?)  // With no count, it goes on until a delivery or a toss.
  | move(Move, Turns)
  | toss(Square)

// The most turns that it takes, or none if it has no count.
pub fn Part.limit(self) -> Turns? {
  match self {
    :follow_route(limit) => limit
    :move(_, turns) => turns
    :toss(_) => 1
  }
}

type Parts = List<Part> where it.size > 0

pub type Command =
  | play(Parts)
  | undo
  | back(Int)
  | preview(Square)
  | preview_gates
  | hint
  | route
  | map
  | rules
  | help
  | quit

pub fn Command.works_after_finish(self) -> Bool {
  self is :undo | :back(_) | :rules | :help | :quit
}

pub table Mistake | message: Str {
  unknown         | "I don't know that command. Type help for the list."
  bad_count       | "Give a number of turns, as in go 3, e 2 or wait 4."
  bad_target      | "Name a gate or a square, as in toss 3 or try F7."
  bad_turn        | "Give a turn that has been played, as in back 12."
  cannot_share    | "Only moves and tosses can share a line."
  nothing_to_undo | "There's nothing to undo."
}

fn read_turns(word: Str) -> Turns {
  number = word.to_int() else fail Mistake.bad_count
  Turns.of(number) else fail Mistake.bad_count
}

fn read_target(island: Island, words: [Str]) -> Square {
  word = match words {
    [only] | ["gate", only] => only
    else => fail Mistake.bad_target
  }

  square = if word.to_int() is some(gate) {
    island.find(:gate(gate))
  } else {
    Square.from_name(word)
  }

  square else fail Mistake.bad_target
}

fn read_move(word: Str) -> Move {
  if word == "wait" { return :wait }
  direction = Direction.all.first_where(way => word == way.name or word == way.name[..1])
  :drive(direction else fail Mistake.unknown)
}

fn read_part(island: Island, words: [Str]) -> Part {
  match words {
    ["go"] => :follow_route(none)
    ["go", count] => :follow_route(read_turns(count))
    ["toss", ..] => :toss(read_target(island, words[1..]))
    [move] => :move(read_move(move), 1)
    [move, count] => :move(read_move(move), read_turns(count))
    else => fail Mistake.unknown
  }
}

// Reads a command that needs a line of its own. Returns none if the words don't name one.
fn read_lone_command(island: Island, words: [Str]) -> Command? {
  match words {
    [] => :play([:follow_route(1)])
    ["undo"] => :undo
    ["back", turn] => :back(turn.to_int() else fail Mistake.bad_turn)
    ["back", ..] => fail Mistake.bad_turn
    ["try"] => :preview_gates
    ["try", ..] => :preview(read_target(island, words[1..]))
    ["hint"] => :hint
    ["route"] => :route
    ["map"] => :map
    ["rules"] => :rules
    ["help"] | ["?"] => :help
    ["quit"] => :quit
    else => none
  }
}

fn read_shared_part(island: Island, words: [Str]) -> Part {
  // It's no use asking for a better turn or target in a command that can't be here at all.
  lone = read_lone_command(island, words) catch _ { fail Mistake.cannot_share }
  if lone is not none { fail Mistake.cannot_share }
  read_part(island, words)
}

pub fn parse(island: Island, line: Str) -> Command {
  lower = line.lower_ascii()

  // Printed directions end with a full stop, so moves and tosses may too.
  listed = lower.trim_end().trim_suffix(".")
  if listed.has(',') {
    return :play(listed.split(',').map(text => read_shared_part(island, text.words().list())))
  }

  read_lone_command(island, lower.words().list())
    else :play([read_part(island, listed.words().list())])
}
