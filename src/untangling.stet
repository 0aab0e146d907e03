// Cures a move's collisions, by giving routes to marchers who have none.
//
// The search only proposes. Its answer is checked on every call, and the check is proved to pass
// nothing that makes the move worse.
import ./course { Course }
import ./tangle
import ./trouble { Clearance, Limits, collide, stay_clear }

// The search counts its work, and doesn't watch the clock, so that a show always gets the same
// answer. With 300 marchers, this much takes up to three seconds.
const usual_work = 200_000_000

// Rule 10 of NOTES.md.
spec fn is_no_worse(before: [Course], after: [Course], limits: Limits) -> Bool {
  after.size == before.size and every m in 0..before.size {
    is_fair_change(before[m], after[m], limits)
      and adds_no_collision(before, after, m, limits.clearance)
  }
}

spec fn is_fair_change(before: Course, after: Course, limits: Limits) -> Bool {
  after == before
    or (not before.has_route()
      and (after.from, after.to, after.counts) == (before.from, before.to, before.counts)
      and trouble.is_marchable(after, limits.longest_stride))
}

// Between this marcher and those before them in the list.
spec fn adds_no_collision(before: [Course], after: [Course], m: Int, clearance: Int) -> Bool {
  m < before.size and m < after.size and every other in 0..m {
    if stay_clear(before[other], before[m], clearance) {
      stay_clear(after[other], after[m], clearance)
    }
  }
}

// Going back to `straight`, this marcher would hit someone whom they now miss.
spec fn is_needed(straight: Course, after: [Course], m: Int, clearance: Int) -> Bool {
  0 <= m < after.size and any other in 0..after.size {
    other != m
      and stay_clear(after[m], after[other], clearance)
      and not stay_clear(straight, after[other], clearance)
  }
}

// Returns everyone's course.
pub fn untangle(before: [Course], limits: Limits, work: Int = usual_work) -> List<Course> {
  claim is_no_worse(before, result, limits)
  claim every m in 0..before.size {
    result[m] == before[m] or is_needed(before[m], result, m, limits.clearance)
  }

  after = tangle.propose(before, limits, work)
  if after.size != before.size { panic("untangling lost a marcher") }
  for m in 0..before.size {
    if not passes_check(before, after, m, limits) { panic("untangling failed its check") }
  }

  after
}

fn passes_check(before: [Course], after: [Course], m: Size, limits: Limits) -> Bool {
  require m < before.size, after.size == before.size
  claim if result {
    is_fair_change(before[m], after[m], limits)
      and adds_no_collision(before, after, m, limits.clearance)
      and (after[m] == before[m] or is_needed(before[m], after, m, limits.clearance))
  }

  (was, now) = (before[m], after[m])
  for other in 0..m {
    if collide(after[other], now, limits.clearance)
        and not collide(before[other], was, limits.clearance) {
      return false
    }
  }

  if now == was { return true }
  not was.has_route()
    and (now.from, now.to, now.counts) == (was.from, was.to, was.counts)
    and trouble.worst_leg(now, limits.longest_stride) is none
    and spares_someone(was, after, m, limits.clearance)
}

fn spares_someone(straight: Course, after: [Course], m: Size, clearance: Clearance) -> Bool {
  require m < after.size
  claim if result { is_needed(straight, after, m, clearance) }

  for other, way in after {
    if other != m and collide(straight, way, clearance) and not collide(after[m], way, clearance) {
      return true
    }
  }

  false
}
