// Finds the collisions and the strides that are too long in one move. It works on the paths
// themselves, in whole numbers, so neither the counts nor the screen can hide one.
import json { Json }
import ./field { Point }
import ./route { Counts }

pub type Clearance = Int where 1 <= it <= 8 * field.step
pub type Inches = Int where 1 <= it <= 99

pub data Limits is Json { clearance: Clearance = field.step, longest_stride: Inches = 30 }

// One marcher's path through a move: a straight line, at an even pace.
pub data Leg { from: Point, to: Point }

// How far through a move something happens.
pub data Fraction { part: Int, whole: Int } where 0 <= part <= whole and whole > 0

// `first` and `second` are positions in the list of legs, and `when` is when they're closest.
pub data Collision { first: Size, second: Size, when: Fraction }

// These two give a marcher's place at the time part/whole, multiplied by `whole`.
spec fn x_at(leg: Leg, part: Int, whole: Int) -> Int {
  leg.from.x * (whole - part) + leg.to.x * part
}

spec fn y_at(leg: Leg, part: Int, whole: Int) -> Int {
  leg.from.y * (whole - part) + leg.to.y * part
}

spec fn square(n: Int) -> Int { n * n }

pub spec fn is_close_at(a: Leg, b: Leg, clearance: Int, part: Int, whole: Int) -> Bool {
  square(x_at(a, part, whole) - x_at(b, part, whole))
      + square(y_at(a, part, whole) - y_at(b, part, whole))
    < square(clearance * whole)
}

// Returns when the two are closest, if that's too close.
fn close_pass(a: Leg, b: Leg, clearance: Clearance) -> Fraction? {
  claim if result is some(when) { is_close_at(a, b, clearance, when.part, when.whole) }
  claim if result is none {
    every t: Fraction { not is_close_at(a, b, clearance, t.part, t.whole) }
  }

  // Seen from b, a starts at (x, y) and moves by (dx, dy).
  x = a.from.x - b.from.x
  y = a.from.y - b.from.y
  dx = a.to.x - b.to.x - x
  dy = a.to.y - b.to.y - y
  nearest_within(x, y, dx, dy, clearance)
}

spec fn is_within(x: Int, y: Int, dx: Int, dy: Int, radius: Int, part: Int, whole: Int) -> Bool {
  square(x * whole + dx * part) + square(y * whole + dy * part) < square(radius * whole)
}

fn nearest_within(x: Int, y: Int, dx: Int, dy: Int, radius: Clearance) -> Fraction? {
  claim if result is some(when) { is_within(x, y, dx, dy, radius, when.part, when.whole) }
  claim if result is none {
    every t: Fraction { not is_within(x, y, dx, dy, radius, t.part, t.whole) }
  }

  closing = -(x * dx + y * dy)
  speed = dx * dx + dy * dy
  reach = radius * radius
  if closing <= 0 {
    if x * x + y * y < reach { return Fraction { part: 0, whole: 1 } }

    // They start far enough apart, and the gap only grows.
    prove every t: Fraction { not is_within(x, y, dx, dy, radius, t.part, t.whole) } by {
      clear_if_parting(x, y, dx, dy, radius, t.part, t.whole)
    }
  } else if closing >= speed {
    if (x + dx) * (x + dx) + (y + dy) * (y + dy) < reach { return Fraction { part: 1, whole: 1 } }

    // Played backward, they're parting.
    prove every t: Fraction { not is_within(x, y, dx, dy, radius, t.part, t.whole) } by {
      clear_if_parting(x + dx, y + dy, -dx, -dy, radius, t.whole - t.part, t.whole)
    }
  } else {
    miss = x * dy - y * dx
    if miss * miss < reach * speed { return Fraction { part: closing, whole: speed } }
    prove every t: Fraction { not is_within(x, y, dx, dy, radius, t.part, t.whole) } by {
      clear_if_line_misses(x, y, dx, dy, radius, t.part, t.whole)
    }
  }

  none
}

proof fn clear_if_parting(x: Int, y: Int, dx: Int, dy: Int, radius: Int, part: Int, whole: Int) {
  require x * dx + y * dy >= 0, x * x + y * y >= radius * radius, part >= 0, whole >= 0
  claim not is_within(x, y, dx, dy, radius, part, whole)
}

proof fn clear_if_line_misses(
  x: Int,
  y: Int,
  dx: Int,
  dy: Int,
  radius: Int,
  part: Int,
  whole: Int,
) {
  require dx * dx + dy * dy > 0, square(x * dy - y * dx) >= radius * radius * (dx * dx + dy * dy)
  claim not is_within(x, y, dx, dy, radius, part, whole)

  // The gap has one part across the line of travel, which never changes, and one along it.
  spec speed = dx * dx + dy * dy
  spec gap = square(x * whole + dx * part) + square(y * whole + dy * part)
  spec along = (x * dx + y * dy) * whole + speed * part
  prove gap * speed == square(x * dy - y * dx) * square(whole) + square(along)
  prove square(x * dy - y * dx) * square(whole) >= radius * radius * speed * square(whole)
  prove gap * speed >= square(radius * whole) * speed
}

pub spec fn is_listed(found: [Collision], first: Int, second: Int) -> Bool {
  any hit in found { hit.first == first and hit.second == second }
}

pub spec fn stay_clear(a: Leg, b: Leg, clearance: Int) -> Bool {
  every t: Fraction { not is_close_at(a, b, clearance, t.part, t.whole) }
}

pub spec fn is_real(hit: Collision, legs: [Leg], clearance: Int) -> Bool {
  hit.first < hit.second < legs.size
    and is_close_at(legs[hit.first], legs[hit.second], clearance, hit.when.part, hit.when.whole)
}

pub fn collisions(legs: [Leg], clearance: Clearance) -> List<Collision> {
  // A pair that isn't flagged is never too close, at any instant of the move.
  claim every b in 0..legs.size {
    every a in 0..b {
      is_listed(result, a, b) or stay_clear(legs[a], legs[b], clearance)
    }
  }

  claim every hit in result { is_real(hit, legs, clearance) }

  var found = List<Collision>()
  for second in 0..legs.size {
    found.append(collisions_with_earlier(legs, second, clearance))
  }

  found
}

fn collisions_with_earlier(legs: [Leg], second: Size, clearance: Clearance) -> List<Collision> {
  require second < legs.size
  claim every a in 0..second {
    is_listed(result, a, second) or stay_clear(legs[a], legs[second], clearance)
  }

  claim every hit in result { is_real(hit, legs, clearance) }

  var found = List<Collision>()
  for first in 0..second {
    if close_pass(legs[first], legs[second], clearance) is some(when) {
      found.push(Collision { first, second, when })
    }
  }

  found
}

// Five yards are 180 inches, and 32 quarter steps.
pub spec fn overstrides(leg: Leg, counts: Int, longest_stride: Int) -> Bool {
  square(180 * (leg.to.x - leg.from.x)) + square(180 * (leg.to.y - leg.from.y))
    > square(32 * longest_stride * counts)
}

pub fn Leg.is_too_long(self, counts: Counts, longest_stride: Inches) -> Bool {
  claim result == overstrides(self, counts, longest_stride)

  // A quarter step is 45 eighths of an inch.
  @from.squared_distance(@to) * 45 * 45 > (8 * longest_stride * counts).pow(2)
}

// Returns the position of each leg that can't be marched in this many counts.
pub fn long_strides(legs: [Leg], counts: Counts, longest_stride: Inches) -> List<Size> {
  claim every m in 0..legs.size {
    result.has(m) == overstrides(legs[m], counts, longest_stride)
  }

  claim every m in result { m < legs.size }

  var found = List<Size>()
  for m, leg in legs {
    invariant every done in 0..legs.size {
      found.has(done) == (done < m and overstrides(legs[done], counts, longest_stride))
    }

    if leg.is_too_long(counts, longest_stride) { found.push(m) }
  }

  found
}

// The rest is for display, and decides nothing.

pub fn Fraction.to_float(self) -> F64 { F64(@part) / F64(@whole) }

pub fn Leg.at(self, progress: F64) -> (F64, F64) {
  (F64(@from.x) + F64(@to.x - @from.x) * progress, F64(@from.y) + F64(@to.y - @from.y) * progress)
}

pub fn Leg.ends(self) -> List<(F64, F64)> { [@at(0.0), @at(1.0)] }

pub fn Leg.stride_inches(self, counts: Counts) -> F64 {
  F64(@from.squared_distance(@to)).sqrt() * 22.5 / F64(field.step * counts)
}
