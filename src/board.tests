import ./helpers { at, barred_turns, herd_at, race_under_way, read_turns }
import ./tortoises { Herd }

test "the board gives the couriers' progress, each closure and a route that waits" {
  var race = Race(Island("H++1+M\n......"), Herd([Tortoise("Agatha", at("D2"))]), [:mill])
  race.act(:toss(at("D1")))
  race.act(:move(:drive(:east)))
  expect show(race).join("\n") == """
        A  B  C  D  E  F
     1 YOURIV═══*1*═══[M]
     2  .  .  . (A) .  .

    You    Mill > Harbour  2 leaves  home on turn 22
    Rival  Mill > Harbour  3 leaves  home on turn 18

    Gate       1
    You due    15,19
    Rival due  3,15
    Shut       4-14

    Agatha reaches gate 1 on turn 5.
    To the Mill by turn 17: east 2, wait 11, east 3.
    """
  expect full_route(race, :rival)
    == ["To the Mill by turn 5: east 4.", "To the Harbour by turn 18: west 1, wait 8, west 4."]
}

test "a gate that will shut twice has two rows" {
  var race = Race(Island("~.~\nH1M\n~.~"), herd_at(["B3"]), [:mill])
  race.act(:toss(at("B1")))
  expect timetable(race)[3..] == ["Shut       4-7", "Shut       17-20"]
}

test "a gate has as many rows as it needs" {
  var race = Race(Island(".~.\n...\nH1M\n..."), herd_at(["B4"]), [:mill])
  for leaf in ["A1", "A4", "C1", "C4", "A2"] { race.act(:toss(at(leaf))) }
  gate = race.island.gates()[0]
  expect timetable(race).count(row => row.starts_with("Shut")) == 4
  expect printed_turns(timetable(race), "Shut", gate) == barred_turns(race, gate)
}

test "a tortoise's plan is told from its first leaf until it's home" {
  var race = Race(Island("H+M\n..."), Herd([Tortoise("Basil", at("A2"))]), [:mill])
  race.act(:toss(at("B2")))
  race.act(:toss(at("C2")))
  turn = each(5, 22, 28)
  while race.turn() < turn { race.act(:move(:wait)) }
  expected: Text? = match turn {
    5 => "Basil is eating at B2 until turn 12, then reaches C2 on turn 15."
    22 => "Basil is plodding home to A2."
    else => none
  }

  expect tortoise_plan(race, race.herd.tortoises[0]) == expected
}

// Reads the turns in one gate's column of the printed timetable, from each row with this heading.
fn printed_turns(screen: [Text], heading: Str, gate: Gate) -> List<Int> {
  rows = screen.filter_map(line => line.strip_prefix("{heading} "))
  cells = rows.map(row => row.words().list()[gate.number - 1]).filter(cell => cell != "-")
  cells.flat_map(cell => read_turns(cell, ","))
}

test "a gate refuses a courier on just the turns that are printed" (number: Int) {
  race = race_under_way(number)
  screen = show(race)
  map_text = map.draw(race).join("")
  for gate in race.island.gates() {
    barred = barred_turns(race, gate)
    expect printed_turns(screen, "Shut", gate) == barred
    is_covered = race.herd.has_tortoise_on(gate.square, race.turn())
      or Side.all.any(side => race.courier(side).position.square == gate.square)
    expect map_text.contains("#{gate.number}#") == (barred.has(race.turn()) and not is_covered)
  }
}

test "a courier who drives the route is at each gate when the timetable says" (number: Int) {
  race = race_under_way(number)
  screen = show(race)
  for side in Side.all {
    var position = race.courier(side).position, visits = List<(Square, Int)>()
    for index, move in race.route(side) {
      position = race.course(side).move(position, race.turn() + index, move)
      visits.push((position.square, race.turn() + index))
    }

    for gate in race.island.gates() {
      expect printed_turns(screen, "{title(side)} due", gate)
        == visits.filter(visit => visit.0 == gate.square).map(visit => visit.1)
    }
  }
}
