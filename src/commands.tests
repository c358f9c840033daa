import ./helpers { at }

fn typed(line: Str) -> Command { parse(Island("H3M\n..."), line) }

test "commands are read in any case, with any spacing" {
  expect typed("") == :play([:follow_route(1)])
  expect typed("go") == :play([:follow_route(none)])
  expect typed("  GO \t 12 ") == :play([:follow_route(12)])
  expect typed("w") == :play([:move(:drive(:west), 1)])
  expect typed("North 3") == :play([:move(:drive(:north), 3)])
  expect typed("wait 2") == :play([:move(:wait, 2)])
  expect typed(each("toss 3", "toss gate 3", "toss b1")) == :play([:toss(at("B1"))])
  expect typed("try C2") == :preview(at("C2"))
  expect typed("try") == :preview_gates
  expect typed(each("hint", "HINT")) == :hint
  expect typed("Undo") == :undo
  expect typed("BACK 12") == :back(12)
}

test "a mistake is named" {
  expect typed(
    each("fly", "fly 2", "we", "e 1 2", "quit now", "hint 2", "undo 2", "é")
  ) fails :unknown
  expect typed(each("go 0", "e -1", "wait x", "go 99999999999999999999")) fails :bad_count
  expect typed(each("toss", "toss 4", "try a0", "toss a1 b1", "toss gate")) fails :bad_target
  expect typed(each("back", "back x", "back 1 2", "back 99999999999999999999")) fails :bad_turn
}

test "a line lists its parts with commas, in any of their forms" {
  expect typed(each("go 12, toss 3, go", "GO 12,toss gate 3,go", " go 12 ,\ttoss B1 , Go "))
    == :play([:follow_route(12), :toss(at("B1")), :follow_route(none)])
  expect typed("w, north 9, wait, wait 2")
    == :play([:move(:drive(:west), 1), :move(:drive(:north), 9), :move(:wait, 1), :move(:wait, 2)])
}

test "an empty part or any other command can't share a line" {
  other = each(
    "",
    " ",
    "undo",
    "back 2",
    "back x",
    "try",
    "try 3",
    "try 9",
    "hint",
    "route",
    "map",
    "rules",
    "help",
    "?",
    "quit",
  )
  expect typed(
    each("{other}, go", "w,{other}", "w, {other}, toss 3", "{other},{other}")
  ) fails :cannot_share
}

test "the first bad part of a line is named" {
  expect typed(each("go, fly", "fly, hint", "e 1 2, go 0")) fails :unknown
  expect typed(each("w, go 0", "wait x, fly")) fails :bad_count
  expect typed(each("go, toss", "toss 4, go,")) fails :bad_target
  expect typed("hint, fly") fails :cannot_share
}

test "one full stop may end a line of moves and tosses, even with only one part" {
  line = each("West 2", "w", "wait", "go", "toss gate 3", "toss b1", "west 2, north 9, west 6")
  expect typed(each("{line}.", "{line} . \t")) == typed(line)
  expect typed(each("{line}..", "{line}. .", ".{line}", "{line}., w")) fails _
}

test "a full stop isn't Enter or a part, and ends no other command" {
  expect typed(each(".", " . ", "hint.", "undo.", "quit .", "try.")) fails :unknown
  expect typed("back 2.") fails :bad_turn
  expect typed("try 3.") fails :bad_target
  expect typed(each("w,.", "w, .", ",.", "w, hint.")) fails :cannot_share
}
