import ./route { Bend, Counts, Route }
import ./samples { point }

// In quarter steps.
fn path(x: field.X, y: field.Y, to_x: field.X, to_y: field.Y, counts: Counts = 1) -> Course {
  Course.straight(point(x, y), point(to_x, to_y), counts)
}

fn hit_times(courses: [Course]) -> List<F64> {
  collisions(courses, 4).map(hit => hit.when.to_float())
}

test "two marchers who are far apart at both ends of a move can meet in the middle" {
  expect hit_times([path(-40, 40, 40, 40), path(0, 0, 0, 80)]) == [0.5]
}

test "paths may cross if the marchers get there at different times" {
  expect hit_times([path(-8, 40, 72, 40), path(0, 0, 0, 44)]).is_empty()
}

test "exactly the clearance is far enough" {
  expect hit_times([path(-40, 4, 40, 4), path(0, 0, 0, 0)]).is_empty()
  expect hit_times([path(-40, 3, 40, 3), path(0, 0, 0, 0)]) == [0.5]
}

test "standing, starting and ending too close all count" {
  expect hit_times([path(0, 0, 0, 0), path(0, 0, 0, 0)]) == [0.0]
  expect hit_times([path(0, 0, 0, 0), path(2, 0, 50, 0)]) == [0.0]
  expect hit_times([path(0, 0, 0, 0), path(50, 0, 2, 0)]) == [1.0]
}

test "the field's longest paths don't overflow" {
  expect hit_times([path(-384, 0, 384, 336), path(384, 336, -384, 0)]) == [0.5]
  expect worst_leg(path(-384, 0, 384, 336, 9999), 99) is none
}

test "6 to 5 can be marched, and anything longer can't" {
  courses = [path(0, 0, 32, 0, 6), path(0, 0, 32, 1, 6), path(0, 0, 0, 0, 6)]
  expect long_strides(courses, 30).map(stride => stride.marcher) == [1]
  expect path(0, 0, 32, 0, 8).legs[0].stride_inches() == 22.5
}

test "a marcher can be hit while they wait, or once they've arrived" {
  across = path(-16, 0, 16, 0, 16)
  expect hit_times([across, path(0, 0, 0, 32, 16)]).is_empty()
  expect hit_times([across, path(0, 0, 0, 32, 16).with_route(Route { wait: 9, arrival: 16 })])
    == [8.0]
  expect hit_times([across, path(0, 32, 0, 0, 16).with_route(Route { arrival: 7 })]) == [8.0]
}

test "a pair who meet twice are listed where they're closest, and the earlier time if that's a tie" {
  standing = path(0, 2, 0, 2, 16)
  out_and_back = Route { bend: Bend { at: point(16, 0), count: 6 }, arrival: 16 }
  expect hit_times([standing, path(-16, 0, -16, 0, 16).with_route(out_and_back)]) == [3.0]
  expect hit_times([standing, path(-16, 0, -16, 4, 16).with_route(out_and_back)]) == [11.0]
}

test "the longest routes don't overflow, even in the longest move" {
  there = path(-384, 0, 384, 336, 9999)
    .with_route(Route { bend: Bend { at: point(383, 336), count: 9998 }, arrival: 9999 })
  back = path(384, 336, -384, 9, 9999).with_route(Route { wait: 2, arrival: 9999 })
  (wait, count) = each((1, 9822), (9998, 9998))
  late = path(-384, 336, 384, 330, 9999).with_route(Route { wait, arrival: 9999 })
  expect close_pass(there, back, 32) is some(when) and 4990.0 < when.to_float() < 5020.0
  expect close_pass(there, late, 32) is some(last) and last.part / last.whole == count
}

test "each leg is judged by its own counts, and a marcher is listed once, for the worst" {
  (count, start) = each((1, 0), (2, 0), (3, 3))
  way = path(-16, 0, 16, 0, 16)
    .with_route(Route { bend: Bend { at: point(0, 12), count }, arrival: 4 })
  expect long_strides([way], 30).map(stride => stride.leg.start) == [start]
}
