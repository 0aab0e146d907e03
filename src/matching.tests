import random

fn trumpet(x: field.X, y: field.Y = 0) -> Marcher { Marcher { section: 'T', at: Point { x, y } } }

fn spot(x: field.X, y: field.Y = 0) -> Spot { Spot { section: 'T', at: Point { x, y } } }

test "travel is the sum of distances, and not of their squares" {
  // Staying put and going 10 is shorter than two moves of 6.4.
  expect best_matching([trumpet(0), trumpet(5, 4)], [spot(5, 4), spot(10)]) == [1, 0]
}

test "a line that slides along itself keeps its order, at any angle" {
  (right, back) = each((8, 0), (3, 3), (5, 2), (1, 7))
  marchers = List.filled_by(12, i => trumpet(right * i, back * i))
  spots = List.filled_by(12, i => spot(right * (i + 3), back * (i + 3)))
  expect best_matching(marchers, spots) == List.filled_by(12, i => i)
}

test "a pin or a section wins over a shorter walk" {
  band = [trumpet(0), trumpet(100)]
  expect best_matching(band, [spot(0), Spot { ..spot(100), pinned: 0 }]) == [1, 0]

  mixed = [trumpet(0), Marcher { ..trumpet(100), section: 'F' }]
  expect best_matching(mixed, [Spot { ..spot(0), section: 'F' }, spot(100)]) == [1, 0]
}

test "the check rejects a longer matching, and a shared spot" {
  marchers = [trumpet(0), trumpet(100)]
  spots = [spot(0, 8), spot(100, 8)]
  found = propose(marchers, spots)
  expect is_certified(marchers, spots, found)
  expect not is_certified(marchers, spots, Solution { ..found, columns: each([1, 0], [0, 0]) })
}

fn straight_line(a: Point, b: Point) -> F64 { F64(a.x - b.x).hypot(F64(a.y - b.y)) }

// Tries every way to give the rest of the marchers a spot.
fn shortest_by_trial(marchers: [Marcher], spots: [Spot], taken: [Size]) -> F64 {
  m = taken.size
  if m == marchers.size { return 0.0 }

  var best = F64.infinity()
  for s, place in spots {
    is_reserved = place.pinned is some(owner) and owner != m
    if taken.has(s) or is_reserved or place.section != marchers[m].section { continue }
    rest = shortest_by_trial(marchers, spots, taken + [s])
    best = min(best, straight_line(marchers[m].at, place.at) + rest)
  }

  best
}

test "no way of filling the spots is shorter" (seed: u32) {
  var rng = random.new(seed), marchers = List<Marcher>(), spots = List<Spot>()
  span = [3, 20, 336][rng.below(3)]
  for m in 0..rng.below(8) {
    section = if rng.below(4) == 0 { 'F' } else { 'T' }
    marchers.push(Marcher { ..trumpet(rng.below(span), rng.below(span)), section })
    pinned: Size? = if rng.below(5) == 0 { m } else { none }
    spots.push(Spot { ..spot(rng.below(span), rng.below(span)), section, pinned })
  }

  rng.shuffle(edit spots)
  var total = 0.0
  for m, s in best_matching(marchers, spots) { total += straight_line(marchers[m].at, spots[s].at) }
  expect (total - shortest_by_trial(marchers, spots, [])).abs() < 0.001
}

test "of two ways that are exactly as short, the more even is chosen, however the paths run" {
  // Ties come of lengths that are multiples of one square root.
  (root, a) = (F64(each(1, 2, 5, 10, 13)).sqrt(), Point { x: 0, y: 16 })
  grid = List.filled_by(33 * 33, i => Point { x: i % 33 - 16, y: i / 33 })
  ends = grid.filter(end => (straight_line(a, end) / root + 1e-10) % 1.0 < 1e-9)
  var ties = 0
  for b in grid {
    for p in ends {
      for q in ends {
        (kept, crossed) =
          (straight_line(a, p) + straight_line(b, q), straight_line(a, q) + straight_line(b, p))
        is_more_even = a.squared_distance(p) + b.squared_distance(q)
          < a.squared_distance(q) + b.squared_distance(p)
        if (kept - crossed).abs() > 1e-11 or not is_more_even { continue }
        ties += 1
        expect best_matching(
          [trumpet(a.x, a.y), trumpet(b.x, b.y)],
          [spot(p.x, p.y), spot(q.x, q.y)],
        ) == [0, 1]
      }
    }
  }

  expect ties > 100
}
