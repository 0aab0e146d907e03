// Finds the collisions and the strides that are too long in one move. It works on the paths
// themselves, in whole numbers, so neither the counts nor the screen can hide one.
import json { Json }
import ./course { Course, Leg }
import ./field
import ./route { Count }

pub type Clearance = Int where 1 <= it <= 8 * field.step
pub type Inches = Int where 1 <= it <= 99

pub data Limits is Json { clearance: Clearance = field.step, longest_stride: Inches = 30 }

// A moment that's part/whole counts into a move.
pub data Instant { part: Int, whole: Int } where 0 <= part and whole > 0

// `first` and `second` are positions in the list of courses, and `when` is when they're closest.
pub data Collision { first: Size, second: Size, when: Instant }

// `leg` is the marcher's worst.
pub data LongStride { marcher: Size, leg: Leg }

// Two legs at their closest. The squared distance is gap/reach of the squared clearance.
data Pass { when: Instant, gap: i128, reach: i128 }

// Seen from one marcher, another is at (x, y) on count 0, and moves by (dx, dy) with each count.
data Drift { x: Int, y: Int, dx: Int, dy: Int }

spec fn is_between(t: Instant, first: Int, last: Int) -> Bool {
  first * t.whole <= t.part <= last * t.whole
}

spec fn length(leg: Leg) -> Int { leg.end - leg.start }

// These two give a marcher's place, multiplied by `t.whole` and by the leg's counts.
spec fn x_at(leg: Leg, t: Instant) -> Int {
  leg.from.x * (leg.end * t.whole - t.part) + leg.to.x * (t.part - leg.start * t.whole)
}

spec fn y_at(leg: Leg, t: Instant) -> Int {
  leg.from.y * (leg.end * t.whole - t.part) + leg.to.y * (t.part - leg.start * t.whole)
}

spec fn square(n: Int) -> Int { n * n }

spec fn is_shorter(x: Int, y: Int, limit: Int) -> Bool {
  opaque
  square(x) + square(y) < square(limit)
}

spec fn are_legs_close_at(a: Leg, b: Leg, clearance: Int, t: Instant) -> Bool {
  is_between(t, a.start, a.end)
    and is_between(t, b.start, b.end)
    and is_shorter(
      x_at(a, t) * length(b) - x_at(b, t) * length(a),
      y_at(a, t) * length(b) - y_at(b, t) * length(a),
      clearance * length(a) * length(b) * t.whole,
    )
}

pub spec fn is_close_at(a: Course, b: Course, clearance: Int, t: Instant) -> Bool {
  opaque
  any one in a.legs {
    any other in b.legs { are_legs_close_at(one, other, clearance, t) }
  }
}

pub spec fn stay_clear(a: Course, b: Course, clearance: Int) -> Bool {
  every t: Instant { not is_close_at(a, b, clearance, t) }
}

spec fn legs_stay_clear(a: Leg, b: Leg, clearance: Int) -> Bool {
  every t: Instant { not are_legs_close_at(a, b, clearance, t) }
}

// Returns the first moment at which the two are closest, if that's too close.
fn close_pass(a: Course, b: Course, clearance: Clearance) -> Instant? {
  claim if result is some(when) { is_close_at(a, b, clearance, when) }
  claim (result is none) == stay_clear(a, b, clearance)

  var closest: Pass? = none
  for one in a.legs {
    for other in b.legs {
      pass = pass_between(one, other, clearance) else continue
      if closest is some(known) and not pass.is_closer_than(known) { continue }
      closest = pass
    }
  }

  closest?.when
}

pub fn collide(a: Course, b: Course, clearance: Clearance) -> Bool {
  claim result == not stay_clear(a, b, clearance)

  close_pass(a, b, clearance) is not none
}

// Whether they're too close in the set at either end of the move, which no route can cure.
pub fn stand_too_close(a: Course, b: Course, clearance: Clearance) -> Bool {
  min(a.from.squared_distance(b.from), a.to.squared_distance(b.to)) < clearance * clearance
}

// The cross products wouldn't fit in an i128.
fn Pass.is_closer_than(self, other: Pass) -> Bool {
  scaled = @gap.mul_div(other.reach, @reach, :floor) else panic("a gap is less than its reach")
  scaled < other.gap
}

fn pass_between(a: Leg, b: Leg, clearance: Clearance) -> Pass? {
  claim if result is some(pass) { are_legs_close_at(a, b, clearance, pass.when) }
  claim if result is none { legs_stay_clear(a, b, clearance) }

  (first, last) = (max(a.start, b.start), min(a.end, b.end))
  if first > last { return none }
  (drift, radius) = (drift_between(a, b), clearance * a.counts() * b.counts())
  prove every t: Instant {
    are_legs_close_at(a, b, clearance, t)
      == (is_between(t, first, last) and drift.is_within(radius, t))
  } by {
    drift_gives_gap(a, b, clearance, drift, radius, t)
  }

  drift.nearest_within(radius, first, last)
}

proof fn drift_gives_gap(a: Leg, b: Leg, clearance: Int, drift: Drift, radius: Int, t: Instant) {
  require drift == drift_between(a, b), radius == clearance * length(a) * length(b)
  claim are_legs_close_at(a, b, clearance, t)
    == (is_between(t, max(a.start, b.start), min(a.end, b.end)) and drift.is_within(radius, t))

  spec across = x_at(a, t) * length(b) - x_at(b, t) * length(a)
  spec back = y_at(a, t) * length(b) - y_at(b, t) * length(a)
  prove drift.x * t.whole + drift.dx * t.part == across
  prove drift.y * t.whole + drift.dy * t.part == back
}

// To keep them whole, lengths are multiplied by the counts of both legs.
fn drift_between(a: Leg, b: Leg) -> Drift {
  Drift {
    x: (a.from.x * a.end - a.to.x * a.start) * b.counts()
      - (b.from.x * b.end - b.to.x * b.start) * a.counts(),
    y: (a.from.y * a.end - a.to.y * a.start) * b.counts()
      - (b.from.y * b.end - b.to.y * b.start) * a.counts(),
    dx: (a.to.x - a.from.x) * b.counts() - (b.to.x - b.from.x) * a.counts(),
    dy: (a.to.y - a.from.y) * b.counts() - (b.to.y - b.from.y) * a.counts(),
  }
}

spec fn Drift.is_within(self, radius: Int, t: Instant) -> Bool {
  is_within(@x, @y, @dx, @dy, radius, t.part, t.whole)
}

spec fn is_within(x: Int, y: Int, dx: Int, dy: Int, radius: Int, part: Int, whole: Int) -> Bool {
  is_shorter(x * whole + dx * part, y * whole + dy * part, radius * whole)
}

fn Drift.nearest_within(self, radius: Int, first: Count, last: Count) -> Pass? {
  require first <= last
  claim if result is some(pass) {
    is_between(pass.when, first, last) and @is_within(radius, pass.when)
  }

  claim if result is none {
    every t: Instant { not (is_between(t, first, last) and @is_within(radius, t)) }
  }

  Drift { x, y, dx, dy } = self
  closing = -(x * dx + y * dy)
  speed = dx * dx + dy * dy
  if closing <= speed * first {
    pass = @pass_on(first, radius)
    if pass.gap < pass.reach { return pass }

    // They start far enough apart, and the gap only grows.
    prove every t: Instant {
      if is_between(t, first, last) { not @is_within(radius, t) }
    } by {
      clear_if_parting(
        x + dx * first,
        y + dy * first,
        dx,
        dy,
        radius,
        t.part - first * t.whole,
        t.whole,
      )
    }
  } else if closing >= speed * last {
    pass = @pass_on(last, radius)
    if pass.gap < pass.reach { return pass }

    // Played backward, they're parting.
    prove every t: Instant {
      if is_between(t, first, last) { not @is_within(radius, t) }
    } by {
      clear_if_parting(
        x + dx * last,
        y + dy * last,
        -dx,
        -dy,
        radius,
        last * t.whole - t.part,
        t.whole,
      )
    }
  } else {
    (gap, reach) = (wide_square(x * dy - y * dx), wide_square(radius) * speed)
    if gap < reach {
      return Pass { when: Instant { part: closing, whole: speed }, gap, reach }
    }

    prove every t: Instant { not @is_within(radius, t) } by {
      clear_if_line_misses(x, y, dx, dy, radius, t.part, t.whole)
    }
  }

  none
}

fn Drift.pass_on(self, count: Count, radius: Int) -> Pass {
  Pass {
    when: Instant { part: count, whole: 1 },
    gap: wide_square(@x + @dx * count) + wide_square(@y + @dy * count),
    reach: wide_square(radius),
  }
}

fn wide_square(n: Int) -> i128 { i128(n) * n }

proof fn clear_if_parting(x: Int, y: Int, dx: Int, dy: Int, radius: Int, part: Int, whole: Int) {
  require x * dx + y * dy >= 0, x * x + y * y >= radius * radius, part >= 0, whole >= 0
  claim not is_within(x, y, dx, dy, radius, part, whole)
}

proof fn clear_if_line_misses(
  x: Int,
  y: Int,
  dx: Int,
  dy: Int,
  radius: Int,
  part: Int,
  whole: Int,
) {
  require dx * dx + dy * dy > 0, square(x * dy - y * dx) >= radius * radius * (dx * dx + dy * dy)
  claim not is_within(x, y, dx, dy, radius, part, whole)

  // The gap has one part across the line of travel, which never changes, and one along it.
  spec speed = dx * dx + dy * dy
  spec gap = square(x * whole + dx * part) + square(y * whole + dy * part)
  spec along = (x * dx + y * dy) * whole + speed * part
  prove gap * speed == square(x * dy - y * dx) * square(whole) + square(along)
  prove square(x * dy - y * dx) * square(whole) >= radius * radius * speed * square(whole)
  prove gap * speed >= square(radius * whole) * speed
}

pub spec fn is_listed(found: [Collision], first: Int, second: Int) -> Bool {
  any hit in found { hit.first == first and hit.second == second }
}

pub spec fn is_real(hit: Collision, courses: [Course], clearance: Int) -> Bool {
  hit.first < hit.second < courses.size
    and is_close_at(courses[hit.first], courses[hit.second], clearance, hit.when)
}

pub fn collisions(courses: [Course], clearance: Clearance) -> List<Collision> {
  // A pair that isn't flagged is never too close, at any instant of the move.
  claim every b in 0..courses.size {
    every a in 0..b {
      is_listed(result, a, b) or stay_clear(courses[a], courses[b], clearance)
    }
  }

  claim every hit in result { is_real(hit, courses, clearance) }

  var found = List<Collision>()
  for second in 0..courses.size {
    found.append(collisions_with_earlier(courses, second, clearance))
  }

  found
}

fn collisions_with_earlier(
  courses: [Course],
  second: Size,
  clearance: Clearance,
) -> List<Collision> {
  require second < courses.size
  claim every a in 0..second {
    is_listed(result, a, second) or stay_clear(courses[a], courses[second], clearance)
  }

  claim every hit in result { is_real(hit, courses, clearance) }

  var found = List<Collision>()
  for first in 0..second {
    if close_pass(courses[first], courses[second], clearance) is some(when) {
      found.push(Collision { first, second, when })
    }
  }

  found
}

// Five yards are 180 inches, and 32 quarter steps.
pub spec fn overstrides(leg: Leg, longest_stride: Int) -> Bool {
  square(180 * (leg.to.x - leg.from.x)) + square(180 * (leg.to.y - leg.from.y))
    > square(32 * longest_stride * length(leg))
}

pub spec fn is_marchable(way: Course, longest_stride: Int) -> Bool {
  every leg in way.legs { not overstrides(leg, longest_stride) }
}

pub fn is_too_long(leg: Leg, longest_stride: Inches) -> Bool {
  claim result == overstrides(leg, longest_stride)

  // A quarter step is 45 eighths of an inch.
  leg.from.squared_distance(leg.to) * 45 * 45 > (8 * longest_stride * leg.counts()).pow(2)
}

// Returns the first leg that has the course's longest stride, if that's too long.
pub fn worst_leg(way: Course, longest_stride: Inches) -> Leg? {
  claim if result is some(leg) { way.legs.has(leg) and overstrides(leg, longest_stride) }
  claim (result is none) == is_marchable(way, longest_stride)

  var worst: Leg? = none
  for leg in way.legs {
    if not is_too_long(leg, longest_stride) { continue }
    if worst is some(known) and not leg.is_faster_than(known) { continue }
    worst = leg
  }

  worst
}

pub spec fn is_real_stride(stride: LongStride, courses: [Course], longest_stride: Int) -> Bool {
  stride.marcher < courses.size
    and courses[stride.marcher].legs.has(stride.leg)
    and overstrides(stride.leg, longest_stride)
}

pub fn long_strides(courses: [Course], longest_stride: Inches) -> List<LongStride> {
  claim every m in 0..courses.size {
    is_marchable(courses[m], longest_stride) or any stride in result { stride.marcher == m }
  }

  claim every stride in result { is_real_stride(stride, courses, longest_stride) }

  var found = List<LongStride>()
  for marcher, way in courses {
    if worst_leg(way, longest_stride) is some(leg) { found.push(LongStride { marcher, leg }) }
  }

  found
}

// Equal instants give the same float, however large their parts are, so ties keep their order.
pub fn Instant.to_float(self) -> F64 { F64(@part / @whole) + F64(@part % @whole) / F64(@whole) }
