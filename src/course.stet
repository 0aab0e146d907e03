// How one marcher really moves, from a move's first count to its last.
import ./field { Point }
import ./route { Count, Counts, Route }

// A straight line at an even pace, from the count `start` to the count `end`. It may go nowhere.
pub data Leg { from: Point, to: Point, start: Count, end: Count } where start < end

pub type Course {
  pub readonly from: Point,
  pub readonly to: Point,
  pub readonly counts: Counts,
  pub readonly route: Route,
  pub readonly legs: List<Leg>,
}
  claim @route.fits(@counts) and @legs == legs_of(@from, @to, @counts, @route)

pub fn Course.new(from: Point, to: Point, counts: Counts, route: Route) -> Course {
  require route.fits(counts)

  Course { from, to, counts, route, legs: legs_of(from, to, counts, route) }
}

pub fn Course.straight(from: Point, to: Point, counts: Counts) -> Course {
  Course(from, to, counts, Route.plain(counts))
}

fn legs_of(from: Point, to: Point, counts: Counts, route: Route) -> List<Leg> {
  require route.fits(counts)

  // The legs fill the whole move, and lead from one spot to the other with no jump.
  claim result.first() is some(first) and first.start == 0 and first.from == from
  claim result.last() is some(last) and last.end == counts and last.to == to
  claim every i in 1..result.size {
    result[i].start == result[i - 1].end and result[i].from == result[i - 1].to
  }

  // They stand still until the wait is over and once they've arrived, and reach the bend on time.
  claim every leg in result {
    if leg.start < route.wait or leg.end > route.arrival { leg.from == leg.to }
  }

  claim if route.bend is some(bend) {
    any leg in result { leg.end == bend.count and leg.to == bend.at }
  }

  // They turn or change their pace on no other count.
  claim every leg in result {
    leg.end == route.wait
      or route.bend?.count == leg.end
      or leg.end == route.arrival
      or leg.end == counts
  }

  var legs = List<Leg>()
  if route.wait > 0 { legs.push(Leg { from, to: from, start: 0, end: route.wait }) }
  if route.bend is some(bend) {
    legs.push(Leg { from, to: bend.at, start: route.wait, end: bend.count })
    legs.push(Leg { from: bend.at, to, start: bend.count, end: route.arrival })
  } else {
    legs.push(Leg { from, to, start: route.wait, end: route.arrival })
  }

  if route.arrival < counts {
    legs.push(Leg { from: to, to, start: route.arrival, end: counts })
  }

  legs
}

pub fn Course.with_route(self, route: Route) -> Course { Course(@from, @to, @counts, route) }

pub fn Course.has_route(self) -> Bool { @route != Route.plain(@counts) }

pub fn Leg.counts(self) -> Counts { @end - @start }

pub fn Leg.is_hold(self) -> Bool { @from == @to }

pub fn Leg.is_faster_than(self, other: Leg) -> Bool {
  @from.squared_distance(@to) * other.counts().pow(2)
    > other.from.squared_distance(other.to) * @counts().pow(2)
}

// The rest is in floating point, so the chart's matchings and troubles never depend on it. It's for
// the screen and the sheets, and for finding the nearest marcher, who is the one that keys act on.

// `count` must be within the move, and needn't be whole.
pub fn Course.at(self, count: F64) -> (F64, F64) {
  leg = @legs.first_where(each => count <= F64(each.end)) else panic("the legs fill the move")
  progress = (count - F64(leg.start)) / F64(leg.counts())
  (
    F64(leg.from.x) + F64(leg.to.x - leg.from.x) * progress,
    F64(leg.from.y) + F64(leg.to.y - leg.from.y) * progress,
  )
}

// The places to join with straight lines.
pub fn Course.trace(self) -> List<(F64, F64)> { [@at(0.0)] + @legs.map(leg => @at(F64(leg.end))) }

pub fn Leg.stride_inches(self) -> F64 {
  F64(@from.squared_distance(@to)).sqrt() * 22.5 / F64(field.step * @counts())
}
