import ./helpers { at, herd_at }
import ./trails { Trails }

fn position(name: Str, stops_made: Size = 0) -> Position {
  Position { square: at(name), stops_made }
}

test "a courier keeps to the road, and makes its stops in order" {
  island = Island("F+M\n...")
  herd = herd_at(["A2"])
  stops: List<Place> = [:mill, :fort]
  course = Course { island, herd, stops }
  expect course.move(position("B1"), 1, :drive(:north)) fails :no_road
  expect course.move(position("B1"), 1, :drive(:south)) fails :no_road
  expect course.move(position("B1"), 1, :drive(:west)) == position("A1", 0)
  expect course.move(position("B1"), 1, :drive(:east)) == position("C1", 1)
  expect course.move(position("B1", 1), 1, :drive(:west)) == position("A1", 2)
  expect course.is_finished(position("A1", 2)) and not course.is_finished(position("A1", 1))
}

test "a shut gate can be left, but not entered or waited on" {
  island = Island("H1M\n...")
  var herd = herd_at(["B2"])
  herd.lure(Trails(island), at("B1"), 1)
  stops: List<Place> = [:mill]
  course = Course { island, herd, stops }

  turn = each(1..20)
  expect course.move(position("B1"), turn, :drive(:east)) == position("C1", 1)
  if 4 <= turn <= 14 {
    expect course.move(position("A1"), turn, :drive(:east)) fails :shut_gate(_)
    expect course.move(position("B1"), turn, :wait) fails :shut_gate(_)
  } else {
    expect course.move(position("A1"), turn, :drive(:east)) == position("B1")
    expect course.move(position("B1"), turn, :wait) == position("B1")
  }
}
