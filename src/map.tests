import ./helpers { at, herd_at }

fn two_gate_race() -> Race {
  Race(Island("H+1+M\n+...+\n++2++\n~...."), herd_at(["E4"]), [:mill])
}

test "roads join up, and the route to the next stop is doubled" {
  expect draw(two_gate_race()) == [
    "    A  B  C  D  E",
    " 1 Y+R════1════[M]",
    " 2  │  .  .  .  │",
    " 3  └─────2─────┘",
    " 4 ~~~ .  .  . (E)",
  ]
}

test "leaves, a tortoise's way to them and a shut gate are shown" {
  var race = two_gate_race()
  race.act(:toss(at("C1")))
  race.act(:toss(at("B2")))
  race.act(:move(:drive(:south)))
  race.act(:move(:drive(:east)))
  expect draw(race) == [
    "    A  B  C  D  E",
    " 1 [H]RIV*1*═══[M]",
    " 2 YOU *  e  .  │",
    " 3  └─────2─────┘",
    " 4 ~~~ .  e  e (E)",
  ]

  while race.turn() < 10 { race.act(:move(:wait)) }
  expect draw(race)[3] == " 3  └────#2#────┘"
}

test "a side road isn't doubled" {
  race = Race(Island("H..\n++F\nM.."), herd_at(["C1"]), [:mill])
  expect draw(race)[2] == " 2  ╠────[F]"
}
