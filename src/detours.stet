// The courses that untangling may try for one marcher, gentlest first. None has too long a stride,
// and there are no more of them in a long move than in one of 16 counts or so.
import ./course { Course }
import ./field { Point }
import ./route { Bend, Counts, Route }
import ./trouble { Limits }

// A marcher's spare counts are divided into at most this many parts.
const timing_parts = 16

const directions = [(0, 1), (0, -1), (1, 0), (-1, 0), (1, 1), (-1, -1), (1, -1), (-1, 1)]

// Waits and early arrivals. They're no help to someone whose spot doesn't change.
pub fn timings(way: Course, limits: Limits) -> List<Course> {
  spare = if way.from == way.to { 0 } else { spare_counts(way, limits) }
  parts = min(spare, timing_parts)
  var routes = List<Route>()
  for used in 1..=parts {
    for early in 0..=used {
      routes.push(Route {
        wait: (used - early) * spare / parts,
        arrival: way.counts - early * spare / parts,
      })
    }
  }

  routes.map(route => way.with_route(route))
}

// Those that need a wait or an early arrival as well come last.
pub fn bends(way: Course, limits: Limits) -> List<Course> {
  half = spare_counts(way, limits) / 2
  var spans: List<(Int, Int)> = [(0, way.counts), (half, way.counts), (0, way.counts - half)]
  spans.dedup()
  places = bend_places(way, limits)
  spans.flat_map(((wait, arrival)) => {
    routes = counts_between(wait, arrival).flat_map(count => {
      places.map(at => Route { wait, bend: Bend { at, count }, arrival })
    })

    var courses = routes.map(route => way.with_route(route))
    courses.retain(bent => is_marchable(bent, limits))
    courses.sort_by_int(effort)
    courses
  })
}

fn is_marchable(way: Course, limits: Limits) -> Bool {
  trouble.worst_leg(way, limits.longest_stride) is none
}

// How many counts the marcher could stand for, and still get there.
fn spare_counts(way: Course, limits: Limits) -> Int {
  for needed in 1..way.counts {
    if is_marchable(Course.straight(way.from, way.to, needed), limits) {
      return way.counts - needed
    }
  }

  0
}

// At each eighth of the time, but at neither end.
fn counts_between(wait: Int, arrival: Int) -> List<Int> {
  var counts = List.filled_by(7, i => wait + (arrival - wait) * (i + 1) / 8)
  counts.dedup()
  counts.filter(count => count > wait)
}

// Around each quarter of the way. They're on whole steps, which are the easiest to find.
fn bend_places(way: Course, limits: Limits) -> List<Point> {
  var places = Set<Point>()
  for quarter in 0..=4 {
    x = nearest_step(way.from.x + (way.to.x - way.from.x) * quarter / 4)
    y = nearest_step(way.from.y + (way.to.y - way.from.y) * quarter / 4)
    for clearances in [1, 2, 3, 5] {
      out = clearances * limits.clearance.round_up(field.step)
      for (right, back) in directions {
        if field.point_at(x + right * out, y + back * out) is some(at) { places.add(at) }
      }
    }
  }

  // A bend on either spot would only be a wait or an early arrival.
  places.keys().filter(at => at != way.from and at != way.to)
}

fn nearest_step(length: Int) -> Int { (length + field.step / 2).floor_div(field.step) * field.step }

// This is least for a course that's short, and even in its pace.
fn effort(way: Course) -> Int {
  way.legs.sum(leg => leg.from.squared_distance(leg.to) * way.counts / leg.counts())
}

test "every detour is a route that can be marched" (
  from: Point,
  to: Point,
  counts: Counts,
  limits: Limits,
) {
  way = Course.straight(from, to, counts)
  for detour in timings(way, limits) + bends(way, limits) {
    expect detour.has_route() and detour.from == from and detour.to == to
    expect detour.legs.all(leg => leg.stride_inches() <= F64(limits.longest_stride) + 1e-9)
  }
}
