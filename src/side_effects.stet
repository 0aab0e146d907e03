// What an edit, an undo or a redo did besides what the director asked for, and how they're told.
import ./band
import ./rematching { Snapshot }
import ./show { Edit, Show }

// Sets are given by their positions in the show as it is afterward.
pub type SideEffects {
  rematched_sets: List<Size>,
  released_pins: Int = 0,
  lost: LostRoutes = LostRoutes {},
}

// Each list has an item for each bend or route that went, which is the set that it was in.
data LostRoutes {
  with_removed_set: Size = 0,
  dropped_bends: List<Size> = [],
  cleared: List<Size> = [],
}

pub fn SideEffects.of_edit(change: Edit, before: Snapshot, after: Snapshot) -> SideEffects {
  SideEffects {
    rematched_sets: rematching.rematched_sets(before, after),
    released_pins: released_pins(change, before.show.value, after.show.value),
    lost: LostRoutes.of(change, before.show.value, after.show.value),
  }
}

// An undo gives back the pins and routes that its edit took, so it has only rematching to report.
pub fn SideEffects.of_undo(before: Snapshot, after: Snapshot) -> SideEffects {
  SideEffects { rematched_sets: rematching.rematched_sets(before, after) }
}

// A redo releases the same pins as its edit did, but doesn't say so. README.md warns of that.
pub fn SideEffects.of_redo(change: Edit, before: Snapshot, after: Snapshot) -> SideEffects {
  SideEffects {
    rematched_sets: rematching.rematched_sets(before, after),
    lost: LostRoutes.of(change, before.show.value, after.show.value),
  }
}

pub fn SideEffects.is_empty(self) -> Bool { self == SideEffects { rematched_sets: [] } }

// Counts the pins that went with their spots, and not those that the director asked to remove.
fn released_pins(change: Edit, before: Show, after: Show) -> Int {
  if change is :insert_set(_, _)
      | :remove_set(_)
      | :restore(_)
      | :in_set(_, :unpin(_) | :pin(_, _)) {
    return 0
  }

  before.sets.sum(set => set.pinned().size) - after.sets.sum(set => set.pinned().size)
}

// Leaves out the routes that the director set or cleared, and those that a restore replaced.
fn LostRoutes.of(change: Edit, before: Show, after: Show) -> LostRoutes {
  var lost = LostRoutes {}
  if change is :in_set(_, :set_routes(_)) { return lost }
  if change is :remove_set(set) { lost.with_removed_set = before.sets[set].routes.size }

  members = Set.of(band.roster(after.sections))
  for set, now in after.sets {
    was = before.sets[change.earlier_position(set) else continue]
    if now.routes == was.routes { continue }
    for given in was.routes {
      // A route that was only a bend also leaves the list when that's dropped, so the cause has to
      // tell the two apart. New counts move nobody, so what goes with them is never just a bend.
      no_longer_fits = change is :in_set(_, :set_counts(_))
        and not now.routes.any(kept => kept.marcher == given.marcher)
      is_now_opening = set == 0
      has_left = not members.has(given.marcher)

      if no_longer_fits or is_now_opening or has_left {
        lost.cleared.push(set)
      } else if given.route.bend != now.route_of(given.marcher).bend {
        lost.dropped_bends.push(set)
      }
    }
  }

  lost
}

// A sentence for each kind of effect that there was.
pub fn SideEffects.describe(self) -> Text {
  var sentences = List<Text>()
  if not @rematched_sets.is_empty() {
    sentences.push("Rematched {sets_text(@rematched_sets)} (same spots, other marchers).")
  }

  if @released_pins > 0 {
    sentences.push("Released {@released_pins.with_noun("pin", "pins")}.")
  }

  if @lost.with_removed_set > 0 {
    sentences.push("Its {@lost.with_removed_set.with_noun("route", "routes")} went with it.")
  }

  (bends, routes) = (@lost.dropped_bends, @lost.cleared)
  if not bends.is_empty() {
    sentences.push("Dropped {bends.size.with_noun("bend", "bends")} in {sets_text(bends)}.")
  }

  if not routes.is_empty() {
    sentences.push("Cleared {routes.size.with_noun("route", "routes")} in {sets_text(routes)}.")
  }

  sentences.join(" ")
}

// As in "set 3" or "sets 2, 4-7". The sets are in order, and may repeat.
fn sets_text(sets: [Size]) -> Text {
  var runs = List<(Size, Size)>()
  for set in sets {
    if edit runs.last() is some(run) and set <= run.1 + 1 {
      run.1 = set
    } else {
      runs.push((set, set))
    }
  }

  numbers = runs.map(((first, last)) => if first == last {
    "{first + 1}"
  } else {
    "{first + 1}-{last + 1}"
  })

  "{if sets.first() == sets.last() { "set" } else { "sets" }} {numbers.join(", ")}"
}

expect sets_text([2, 2]) == "set 3"
expect sets_text([2]) == "set 3" and sets_text([1, 3, 4, 5]) == "sets 2, 4-6"
