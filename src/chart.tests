import graph
import random
import ./demo
import ./director { Director }
import ./route { Route }
import ./samples { at, duet, line, one_line, three_lines }

fn places(chart: Chart, set: Size) -> List<Int> { chart.moves[set].courses.map(way => way.to.x) }

fn pin_first_to_far_end(show: Show, set: Size) -> Show {
  show.after(:in_set(set, :pin(show.sets[set].seats()[1], Label { section: 'T', number: 1 })))
}

test "the opening set is in number order, and then everyone takes the short way" {
  chart = Chart.of(duet([line(0, 0, 20, 0), line(20, 24, 0, 24)]))
  expect places(chart, 0) == [0, 20] and places(chart, 1) == [0, 20]
  expect chart.moves[1].total_travel() == 12.0 and chart.moves[1].troubles.is_empty()
}

test "of two matchings that total 10√2 steps, the even one is chosen, and has no trouble" {
  var tied = three_lines().after(:remove_set(2))
  tied.sets[0].shapes[0].outline = line(0, 80, 4, 116)
  tied.sets[1].shapes[0].outline = each(line(32, 112, -4, 108), line(-4, 108, 32, 112))
  var director = Director(tied)
  director.press(">")
  expect director.places(1) == [at(-1, 27), at(8, 28)]
  expect director.screen.contains("travel 14.1 steps") and director.troubles() == 0
}

test "a pin that makes two paths cross is honored, flagged, and rematches the later sets" {
  plain = duet([line(0, 0, 20, 0), line(0, 24, 20, 24), line(0, 48, 20, 48)])
  chart = Chart.of(pin_first_to_far_end(plain, 1))
  expect places(chart, 1) == [20, 0]
  expect chart.moves[1].troubles.map(found => found.count()) == [4.0]
  expect places(Chart.of(plain), 2) == [0, 20] and places(chart, 2) == [20, 0]
}

test "a pin in the opening set isn't a move" {
  chart = Chart.of(pin_first_to_far_end(duet([line(0, 0, 20, 0)]), 0))
  expect places(chart, 0) == [20, 0] and chart.moves[0].troubles.is_empty()
}

test "marchers who stand too close in the opening set are flagged" {
  expect Chart.of(duet([line(0, 0, 3, 0)])).moves[0].troubles.size == 1
}

test "after any edits, reusing the last chart changes nothing" (seed: u32) {
  var chart = Chart {}
  samples.edit_at_random(one_line(), seed, (_, _, show) => {
    chart = Chart.of(show, chart)
    expect chart == Chart.of(show)
  })
}

// The rest is a plain model of rules 1 to 3. It reads the show itself, and not the seats, counts or
// limits that the chart took from it.

data Place { at: Point, pinned: Int? }

fn places_for(set: Formation, section: Char) -> List<Place> {
  var found = List<Place>()
  for shape in set.shapes {
    var spots = shape.outline.spots(shape.parts.sum(part => part.count))
    for part in shape.parts {
      var own = List.filled_by(part.count, _ => Place { at: spots.remove(0), pinned: none })
      for pin in part.pins { own[pin.spot].pinned = pin.marcher }
      if part.section == section { found.append(own) }
    }
  }

  found
}

fn length(from: Point, to: Point) -> F64 { F64(to.x - from.x).hypot(F64(to.y - from.y)) }

// By the graph library's solver, on those who aren't pinned. `starts` is in number order.
fn shortest_travel(starts: [Point], ends: [Place]) -> F64 {
  var total = 0.0, free = List<Point>()
  for index, start in starts {
    match ends.first_where(end => end.pinned == index + 1) {
      some(end) => total += length(start, end.at)
      none => free.push(start)
    }
  }

  open = ends.filter(end => end.pinned is none)
  costs = free.flat_map(start => open.map(end => {
    u32((length(start, end.at) * 1e6).to_int() else panic("a length is finite"))
  }))

  for row, column in graph.min_cost_assignment(free.size, open.size, costs) {
    total += length(free[row], open[Int(column else panic("the table is square"))].at)
  }

  total
}

fn expect_best_places(starts: [Point], ends: [Point], wanted: [Place]) {
  expect ends.map(at => (at.x, at.y)).sorted() == wanted.map(end => (end.at.x, end.at.y)).sorted()
  for place in wanted {
    if place.pinned is some(number) { expect ends[number - 1] == place.at }
  }

  // Each distance may be measured 0.002 inches short, which is under 0.0004 quarter steps.
  var travel = 0.0
  for index, start in starts { travel += length(start, ends[index]) }
  expect (travel - shortest_travel(starts, wanted)).abs() < 0.0004 * F64(starts.size)
}

// The counts on which a route has its marcher at a known place, in order.
fn stops(way: Course) -> List<(Int, Point)> {
  var known: List<(Int, Point)> = [(0, way.from), (way.route.wait, way.from)]
  if way.route.bend is some(turn) { known.push((turn.count, turn.at)) }
  known.append([(way.route.arrival, way.to), (way.counts, way.to)])
  known.dedup()
  known
}

fn places_by_count(way: Course) -> List<(F64, F64)> {
  known = stops(way)
  List.filled_by(way.counts + 1, count => {
    next = known.find_where(stop => stop.0 >= max(count, 1)) else panic("it's within the move")
    ((start, from), (end, to)) = (known[next - 1], known[next])
    share = F64(count - start) / F64(end - start)
    (F64(from.x) + F64(to.x - from.x) * share, F64(from.y) + F64(to.y - from.y) * share)
  })
}

// Returns the least gap, and when it first comes. Within one count, everyone goes straight.
fn closest(a: [(F64, F64)], b: [(F64, F64)]) -> (F64, F64) {
  var best = (F64.infinity(), 0.0)
  for count in 0..a.size - 1 {
    (x, y) = (a[count].0 - b[count].0, a[count].1 - b[count].1)
    (dx, dy) = (a[count + 1].0 - b[count + 1].0 - x, a[count + 1].1 - b[count + 1].1 - y)
    speed = dx * dx + dy * dy
    when = if speed < 1e-18 { 0.0 } else { (-(x * dx + y * dy) / speed).clamp(0.0, 1.0) }
    gap = ((x + dx * when).powi(2) + (y + dy * when).powi(2)).sqrt()
    if gap < best.0 - 1e-11 { best = (gap, F64(count) + when) }
  }

  best
}

// In inches.
fn longest_stride(walk: [(F64, F64)]) -> F64 {
  strides =
    List.filled_by(walk.size - 1, i => (walk[i + 1].0 - walk[i].0).hypot(walk[i + 1].1 - walk[i].1))
  (strides.max() else panic("a move has a count")) / 4.0 * 22.5
}

// Each pair and each stride is flagged once if it's over its limit, and otherwise not at all. The
// 1e-9 is for rounding: on quarter steps, nothing is that near a limit without being on it.
fn expect_exact_troubles(move: Move, limits: Limits) {
  walks = move.courses.map(places_by_count)
  var wanted = List<List<Size>>()
  for b, walk in walks {
    if longest_stride(walk) > F64(limits.longest_stride) + 1e-9 { wanted.push([b]) }
    for a in 0..b {
      if closest(walks[a], walk).0 < F64(limits.clearance) - 1e-9 { wanted.push([a, b]) }
    }
  }

  expect move.troubles.map(found => found.marchers()).sorted() == wanted.sorted()
  expect move.troubles.map(found => found.count()).is_sorted()
  for found in move.troubles {
    error = match found {
      :collision(hit) => found.count() - closest(walks[hit.first], walks[hit.second]).1
      :long_stride(stride) => stride.leg.stride_inches() - longest_stride(walks[stride.marcher])
    }

    expect error.abs() < 1e-9
  }
}

fn expect_routes_followed(move: Move, set: Formation, roster: [Label]) {
  routes = Map.of(set.routes, given => (given.marcher, given.route))
  for m, way in move.courses {
    expect way.counts == set.counts
    expect way.route == (routes.get(roster[m]) else Route { arrival: set.counts })
  }
}

// The screen and the sheets go by a course's own places and strides, so those have to be the
// model's too, even between counts.
fn expect_course_like_walk(way: Course) {
  walk = places_by_count(way)
  for instant in 0..=23 {
    done = min(instant * way.counts / 23, way.counts - 1)
    count = F64(instant * way.counts) / 23.0
    (from, to, share) = (walk[done], walk[done + 1], count - F64(done))
    (x, y) = way.at(count)
    expect (x - from.0 - (to.0 - from.0) * share).hypot(y - from.1 - (to.1 - from.1) * share)
      < 1e-10
  }

  longest = way.legs.map(leg => leg.stride_inches()).max() else panic("a course has a leg")
  expect (longest - longest_stride(walk)).abs() < 1e-10
}

// Keys go by the move's seats, so each marcher's has to be where they stop, with any pin of theirs.
fn expect_seats_taken(move: Move, set: Formation, roster: [Label]) {
  expect move.courses.map(way => (way.to.x, way.to.y)).sorted()
    == set.seats().map(seat => (seat.at.x, seat.at.y)).sorted()
  for m, label in roster {
    seat = move.seat_of(m)
    expect seat.section == label.section and seat.at == move.courses[m].to
    expect (seat.pinned == label) == set.pinned().has(label)
  }
}

fn expect_like_model(show: Show, chart: Chart) {
  expect chart.moves.size == show.sets.size
  var first = 0
  for section in show.sections {
    // The opening set is matched from the section's spots, in number order.
    var starts = places_for(show.sets[0], section.letter).map(place => place.at)
    for index, set in show.sets {
      courses = chart.moves[index].courses[first..first + section.size]
      ends = courses.map(way => way.to)
      expect courses.map(way => way.from) == if index == 0 { ends } else { starts }
      expect_best_places(starts, ends, places_for(set, section.letter))
      starts = ends
    }

    for number in 1..=section.size {
      expect chart.roster[first + number - 1] == Label { section: section.letter, number }
    }

    first += section.size
  }

  expect chart.roster.size == first
  for index, set in show.sets {
    move = chart.moves[index].value
    expect move.counts == set.counts and move.limits == show.settings.limits
    expect_seats_taken(move, set, chart.roster)
    expect_routes_followed(move, set, chart.roster)
    expect_exact_troubles(move, show.settings.limits)
    for way in move.courses { expect_course_like_walk(way) }
  }
}

test "after any edits, every move is the shortest, and just its troubles are flagged" (seed: u32) {
  var chart = Chart {}
  samples.edit_at_random(one_line(), seed, (_, _, show) => {
    chart = Chart.of(show, chart)
    expect_like_model(show, chart)
  })
}

test "the demo's moves are the shortest, and just their troubles are flagged" {
  expect_like_model(demo.demo_show(), Chart.of(demo.demo_show()))
}

test "on a crowded field, routes change nobody's spot, and just their troubles are flagged" (
  seed: u32,
) {
  var rng = random.new(seed)
  plain = samples.crowded_show(edit rng)
  routed = samples.with_routes(edit rng, plain)
  chart = Chart.of(routed)
  expect_like_model(routed, chart)
  expect samples.stops(chart) == samples.stops(Chart.of(plain))
}
