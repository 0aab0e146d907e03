fn leg(x: field.X, y: field.Y, to_x: field.X, to_y: field.Y) -> Leg {
  Leg { from: Point { x, y }, to: Point { x: to_x, y: to_y } }
}

fn hit_times(legs: [Leg]) -> List<F64> { collisions(legs, 4).map(hit => hit.when.to_float()) }

test "two marchers who are far apart at both ends of a move can meet in the middle" {
  expect hit_times([leg(-40, 40, 40, 40), leg(0, 0, 0, 80)]) == [0.5]
}

test "paths may cross if the marchers get there at different times" {
  expect hit_times([leg(-8, 40, 72, 40), leg(0, 0, 0, 44)]).is_empty()
}

test "exactly the clearance is far enough" {
  expect hit_times([leg(-40, 4, 40, 4), leg(0, 0, 0, 0)]).is_empty()
  expect hit_times([leg(-40, 3, 40, 3), leg(0, 0, 0, 0)]) == [0.5]
}

test "standing, starting and ending too close all count" {
  expect hit_times([leg(0, 0, 0, 0), leg(0, 0, 0, 0)]) == [0.0]
  expect hit_times([leg(0, 0, 0, 0), leg(2, 0, 50, 0)]) == [0.0]
  expect hit_times([leg(0, 0, 0, 0), leg(50, 0, 2, 0)]) == [1.0]
}

test "the field's longest paths don't overflow" {
  expect hit_times([leg(-384, 0, 384, 336), leg(384, 336, -384, 0)]) == [0.5]
  expect not leg(-384, 0, 384, 336).is_too_long(9999, 99)
}

test "6 to 5 can be marched, and anything longer can't" {
  expect long_strides([leg(0, 0, 32, 0), leg(0, 0, 32, 1), leg(0, 0, 0, 0)], 6, 30) == [1]
  expect leg(0, 0, 32, 0).stride_inches(8) == 22.5
}
