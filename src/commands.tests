import ./helpers { at }

fn typed(line: Str) -> Command { parse(Island("H3M\n..."), line) }

test "commands are read in any case, with any spacing" {
  expect typed("") == :play(:follow_route(1))
  expect typed("go") == :play(:follow_route(none))
  expect typed("  GO \t 12 ") == :play(:follow_route(12))
  expect typed("w") == :play(:move(:drive(:west), 1))
  expect typed("North 3") == :play(:move(:drive(:north), 3))
  expect typed("wait 2") == :play(:move(:wait, 2))
  expect typed(each("toss 3", "toss gate 3", "toss b1")) == :play(:toss(at("B1")))
  expect typed("try C2") == :preview(at("C2"))
  expect typed("try") == :preview_gates
  expect typed(each("hint", "HINT")) == :hint
  expect typed("Undo") == :undo
  expect typed("BACK 12") == :back(12)
}

test "a mistake is named" {
  expect typed(
    each("fly", "fly 2", "we", "e 1 2", "quit now", "hint 2", "undo 2", "é")
  ) fails :unknown
  expect typed(each("go 0", "e -1", "wait x", "go 99999999999999999999")) fails :bad_count
  expect typed(each("toss", "toss 4", "try a0", "toss a1 b1", "toss gate")) fails :bad_target
  expect typed(each("back", "back x", "back 1 2", "back 99999999999999999999")) fails :bad_turn
}
