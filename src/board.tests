import ./helpers { at, herd_at }
import ./tortoises { Herd }

test "the board gives the standings, each closure and a route that waits" {
  var race = Race(Island("H++1+M\n......"), Herd([Tortoise("Agatha", at("D2"))]), [:mill])
  race.act(:toss(at("D1")))
  race.act(:move(:drive(:east)))
  expect show(race).join("\n") == """
        A  B  C  D  E  F
     1 YOURIV═══*1*═══[M]
     2  .  .  . (A) .  .

    You    Mill > Harbour  2 leaves  home on turn 22
    Rival  Mill > Harbour  3 leaves  home on turn 18

    Gate       1
    You due    15,19
    Rival due  3,15
    Shut       4-14

    Agatha reaches gate 1 on turn 5.
    To the Mill by turn 17: east 2, wait 11, east 3.
    """
  expect full_route(race, :rival)
    == ["To the Mill by turn 5: east 4.", "To the Harbour by turn 18: west 1, wait 8, west 4."]
}

test "a gate that will shut twice has two rows" {
  var race = Race(Island("~.~\nH1M\n~.~"), herd_at(["B3"]), [:mill])
  race.act(:toss(at("B1")))
  expect timetable(race)[3..] == ["Shut       4-7", "Shut       17-20"]
}

test "a tortoise's plan is told from its first leaf until it's home" {
  var race = Race(Island("H+M\n..."), Herd([Tortoise("Basil", at("A2"))]), [:mill])
  race.act(:toss(at("B2")))
  race.act(:toss(at("C2")))
  turn = each(5, 22, 28)
  while race.turn() < turn { race.act(:move(:wait)) }
  expected: Text? = match turn {
    5 => "Basil is eating at B2 until turn 12, then reaches C2 on turn 15."
    22 => "Basil is plodding home to A2."
    else => none
  }

  expect tortoise_plan(race, race.herd.tortoises[0]) == expected
}
