// The search for routes that cure a move's collisions. It reroutes one or two marchers at a time,
// and each such step leaves fewer collisions.
//
// A marcher who is given a route may go on hitting only those whom they hit before, and who haven't
// been given one. So taking that route back can add collisions but can't cure one, and a route is
// either needed or harmless to take back.
import ./course { Course }
import ./detours
import ./trouble { Limits }

// Work is counted in pairs of legs that are compared. Listing a marcher's detours of one kind costs
// about as much as this many.
table Cure | listing_work: Int {
  timing   | 2_000
  bend     | 50_000
}

// A hit takes longer to deal with than a miss.
const hit_work = 16

// When two marchers are rerouted together, each one tries this many courses.
const shortlist_size = 150

// `rivals` has, for each marcher, those whom they hit before. `suspects` has everyone, with those
// who were last in somebody's way first, since they're likely to be in the way of the next try too.
type Tangle {
  before: [Course],
  limits: Limits,
  rivals: List<List<Size>>,
  courses: List<Course>,
  suspects: List<Size>,
  work_left: Int,
}

// Returns everyone's course. Once `work` is used up, it settles for what it has.
pub fn propose(before: [Course], limits: Limits, work: Int) -> List<Course> {
  var tangle = Tangle {
    before,
    limits,
    rivals: rivals_in(before, limits),
    courses: copy before,
    suspects: List.filled_by(before.size, m => m),
    work_left: 0,
  }

  // Timing goes first, but has only its share of the work, or in a bad tangle it would use it all.
  for (cure, tenths) in [(Cure.timing, 2), (:bend, 4), (:timing, 1), (:bend, 2)] {
    tangle.work_left += work / 10 * tenths
    while tangle.cure_by(cure) or tangle.take_back_unneeded() {}
  }

  tangle.work_left += work / 10
  while tangle.take_back_unneeded() or tangle.replace_bends() {}
  tangle.courses
}

// Pairs who stand too close are left out, here and throughout the search.
fn rivals_in(courses: [Course], limits: Limits) -> List<List<Size>> {
  var rivals = List.filled(courses.size, List<Size>())
  for hit in trouble.collisions(courses, limits.clearance) {
    if trouble.stand_too_close(courses[hit.first], courses[hit.second], limits.clearance) {
      continue
    }

    rivals[hit.first].push(hit.second)
    rivals[hit.second].push(hit.first)
  }

  rivals
}

// This and the other steps return whether they changed anything.
fn Tangle.cure_by(edit self, cure: Cure) -> Bool {
  var has_cured = false
  for m in 0..@courses.size {
    if @reroute(m, cure) { has_cured = true }
  }

  if has_cured { return true }
  for m in 0..@courses.size {
    for rival in copy @rivals[m] {
      if m < rival and @reroute_pair(m, rival, cure) { has_cured = true }
    }
  }

  has_cured
}

// Gives the marcher the first detour that has the fewest collisions, if that's fewer than now.
fn Tangle.reroute(edit self, m: Size, cure: Cure) -> Bool {
  if not @may_reroute(m) { return false }
  at_first = @hits_now(m)
  if at_first == 0 { return false }

  var fewest = at_first
  for way in @detours(m, cure) {
    if fewest == 0 or @work_left <= 0 { break }
    fewest = @hits_on(m, way, at_most: fewest - 1) else continue
    @courses[m] = way
  }

  fewest < at_first
}

// Often neither can spare enough counts alone, but one can wait while the other arrives early.
fn Tangle.reroute_pair(edit self, a: Size, b: Size, cure: Cure) -> Bool {
  if not (@may_reroute(a) and @may_reroute(b) and @hits(copy @courses[a], b)) { return false }
  (ways_for_a, ways_for_b) = (@shortlist(a, b, cure), @shortlist(b, a, cure))
  for one in ways_for_a {
    for other in ways_for_b {
      if collide(one, other, @limits, edit @work_left) { continue }
      (@courses[a], @courses[b]) = (one, other)
      return true
    }
  }

  false
}

// The detours that are no worse than the marcher's course, leaving aside a rival whom they now hit.
fn Tangle.shortlist(edit self, m: Size, rival: Size, cure: Cure) -> List<Course> {
  at_most = @hits_now(m) - 1
  var ways = List<Course>()
  for way in @detours(m, cure) {
    if ways.size == shortlist_size or @work_left <= 0 { break }
    if @hits_on(m, way, at_most, ignoring: rival) is not none { ways.push(way) }
  }

  ways
}

// Later routes may have made an earlier one needless. This runs even if there's no work left.
fn Tangle.take_back_unneeded(edit self) -> Bool {
  var has_changed = false
  for m in 0..@courses.size {
    if @is_rerouted(m) and @switch_if_no_worse(m, copy @before[m]) { has_changed = true }
  }

  has_changed
}

// They may also have made room for timing to do a bend's job.
fn Tangle.replace_bends(edit self) -> Bool {
  var has_changed = false
  for m in 0..@courses.size {
    if not @may_reroute(m) or @courses[m].route.bend is none { continue }
    if @detours(m, :timing).any(way => @switch_if_no_worse(m, way)) { has_changed = true }
  }

  has_changed
}

fn Tangle.switch_if_no_worse(edit self, m: Size, way: Course) -> Bool {
  at_most = @hits_now(m)
  if @hits_on(m, way, at_most) is none { return false }
  @courses[m] = way
  true
}

fn Tangle.may_reroute(self, m: Size) -> Bool { @work_left > 0 and not @before[m].has_route() }

fn Tangle.is_rerouted(self, m: Size) -> Bool { @courses[m].route != @before[m].route }

fn Tangle.detours(edit self, m: Size, cure: Cure) -> List<Course> {
  @work_left -= cure.listing_work
  match cure {
    :timing => detours.timings(@before[m], @limits)
    :bend => detours.bends(@before[m], @limits)
  }
}

fn Tangle.hits_now(edit self, m: Size) -> Int {
  (way, rivals) = (copy @courses[m], copy @rivals[m])
  rivals.count(rival => @hits(way, rival))
}

// How many the marcher would hit on this course. It's none if that's too many, or takes in someone
// whom they mustn't hit.
fn Tangle.hits_on(edit self, m: Size, way: Course, at_most: Int, ignoring: Size? = none) -> Int? {
  var count = 0
  for position in 0..@suspects.size {
    other = @suspects[position]
    @work_left -= 1
    if other == m or ignoring == other { continue }
    if trouble.stand_too_close(way, @courses[other], @limits.clearance) or not @hits(way, other) {
      continue
    }

    _ = @suspects.remove(position)
    @suspects.insert(0, other)
    count += 1
    if count > at_most or @is_rerouted(other) or not @rivals[m].has(other) { return none }
  }

  count
}

fn Tangle.hits(edit self, way: Course, other: Size) -> Bool {
  collide(way, @courses[other], @limits, edit @work_left)
}

fn collide(a: Course, b: Course, limits: Limits, edit work_left: Int) -> Bool {
  is_hit = trouble.collide(a, b, limits.clearance)
  work_left -= a.legs.size + b.legs.size - 1
  if is_hit { work_left -= hit_work }
  is_hit
}
