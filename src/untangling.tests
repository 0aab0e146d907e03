import random
import ./band { Section }
import ./chart { Chart, Move }
import ./formation { Formation, Part, Shape }
import ./outline { Kind, Outline }
import ./field { Point }
import ./samples { at }
import ./show { Show }

fn pairs(courses: [Course], limits: Limits = Limits {}) -> Set<(Size, Size)> {
  Set.of(trouble.collisions(courses, limits.clearance).map(hit => (hit.first, hit.second)))
}

fn bends_in(courses: [Course]) -> Size { courses.count(way => way.route.bend is not none) }

test "two who cross at full stride are cured by timing, though neither could do it alone" {
  after = untangle(
    [Course.straight(at(-4, 28), at(4, 28), 8), Course.straight(at(0, 24), at(0, 32), 8)],
    Limits {},
  )
  expect pairs(after).is_empty() and bends_in(after) == 0 and after.all(way => way.has_route())
}

test "it takes one bend to pass someone who stands, or who comes the other way, even on a sideline" {
  (x, y, counts) = (each(0, 4), each(0, 28, 84), each(8, 16, 9999))
  after = untangle(
    [Course.straight(at(-4, y), at(4, y), counts), Course.straight(at(x, y), at(-x, y), counts)],
    Limits {},
  )
  expect pairs(after).is_empty() and bends_in(after) == 1
}

fn hits_on(way: Course, m: Size, courses: [Course], clearance: Clearance) -> Size {
  (courses[..m] + courses[m + 1..]).count(other => collide(way, other, clearance))
}

fn expect_rules_kept(before: [Course], after: [Course], limits: Limits) {
  (had, has) = (pairs(before, limits), pairs(after, limits))
  expect had.has_all(has) and (has.size < had.size or after == before)
  for m, way in after {
    if way == before[m] { continue }
    expect not before[m].has_route() and way == before[m].with_route(way.route)
    expect way.legs.all(leg => leg.stride_inches() <= F64(limits.longest_stride) + 1e-9)
    expect hits_on(before[m], m, after, limits.clearance) > hits_on(way, m, after, limits.clearance)
  }
}

test "in any crowd, nothing gets worse and every route is needed, wherever the work runs out" (
  seed: u32,
) {
  var rng = random.new(seed), show = samples.crowded_show(edit rng)
  show.sets[1].counts = 1 + rng.below(48)
  show.settings.limits = Limits { clearance: 1 + rng.below(8), longest_stride: 20 + rng.below(60) }
  if rng.below(2) == 0 { show = samples.with_routes(edit rng, show) }

  move = copy Chart.of(show).moves[1].value
  work = 1 << (8 + rng.below(15))
  after = untangle(move.courses, move.limits, work)
  expect_rules_kept(move.courses, after, move.limits)
  expect untangle(move.courses, move.limits, work) == after
}

// The rest is four ordinary moves, for a band of 96.

const parts = [
  Part { section: 'F', count: 16 },
  Part { section: 'C', count: 16 },
  Part { section: 'S', count: 12 },
  Part { section: 'T', count: 20 },
  Part { section: 'L', count: 20 },
  Part { section: 'D', count: 12 },
]

fn shape(kind: Kind, start: Point, end: Point, sharing: [Part]) -> Shape {
  Shape { outline: Outline { kind, start, end }, parts: sharing }
}

fn move_between(from: [Shape], to: [Shape], counts: Int) -> Move {
  sections = parts.map(part => Section { letter: part.section, name: "Some", size: part.count })
  show = Show { sections, sets: [Formation { shapes: from }, Formation { counts, shapes: to }] }

  Chart.of(show).moves[1].value
}

fn ordinary_moves() -> List<Move> {
  block = [shape(:block(8), at(-14, 16), at(14, 38), parts)]
  rows =
    List.filled_by(6, i => shape(:line, at(-24, 12 + 6 * i), at(24, 12 + 6 * i), parts[i..i + 1]))
  arcs = List.filled_by(6, i => {
    (x, y) = (22 + 2 * i, 10 + 6 * i)
    shape(:arc(at(0, y + 8)), at(-x, y), at(x, y), parts[i..i + 1])
  })

  rings = List.filled_by(
    3,
    i => shape(:circle, at(0, 32), at([20, 14, 9][i], 32), parts[2 * i..2 * i + 2]),
  )
  front = [shape(:line, at(-70, 20), at(70, 20), parts)]
  [
    move_between(block, rows, 16),
    move_between(rows, arcs, 16),
    move_between(arcs, rings, 32),
    move_between(rows, front, 64),
  ]
}

test "of 146 collisions in four ordinary moves, at most 10 are left" {
  moves = ordinary_moves()
  expect moves.map(move => pairs(move.courses).size) == [15, 4, 68, 59]

  cured = moves.map(move => untangle(move.courses, move.limits))
  expect cured.sum(courses => pairs(courses).size) <= 10
  expect cured.map(courses => trouble.long_strides(courses, 30).size) == [2, 0, 0, 0]
  for index, move in moves { expect_rules_kept(move.courses, cured[index], move.limits) }
}
