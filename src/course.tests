import ./route { Bend }

const left = Point { x: -16, y: 0 }
const right = Point { x: 16, y: 0 }
const aside = Point { x: 0, y: 12 }

test "a marcher waits, goes by the bend at each leg's own pace, and then stands" {
  way = Course(left, right, 16, Route { wait: 2, bend: Bend { at: aside, count: 6 }, arrival: 14 })
  expect [0.0, 2.0, 4.0, 6.0, 10.0, 14.0, 16.0].map(count => way.at(count))
    == [(-16.0, 0.0), (-16.0, 0.0), (-8.0, 6.0), (0.0, 12.0), (8.0, 6.0), (16.0, 0.0), (16.0, 0.0)]
  expect way.legs.map(leg => leg.stride_inches()) == [0.0, 28.125, 14.0625, 0.0]
  expect way.has_route() and not Course.straight(left, right, 16).has_route()
}

test "someone whose spot doesn't change can step aside and back" {
  way = Course(left, left, 2, Route { bend: Bend { at: aside, count: 1 }, arrival: 2 })
  expect way.trace() == [(-16.0, 0.0), (0.0, 12.0), (-16.0, 0.0)]
}

test "a route's counts have to come in order, within the move" {
  expect Route { wait: 15, arrival: 16 }.fits(16)
  expect not Route { wait: 8, arrival: each(7, 8, 17) }.fits(16)
  expect Route { wait: 2, bend: Bend { at: aside, count: each(3, 13) }, arrival: 14 }.fits(16)
  expect not Route { wait: 2, bend: Bend { at: aside, count: each(2, 14) }, arrival: 14 }.fits(16)
}
