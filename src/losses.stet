// The bends and routes that an edit took away, apart from those that the director asked it to.
import ./band
import ./show { Edit, Show }

// `bends` and `routes` have an item for each one that went, which is where its set is now.
pub data Losses { bends: List<Size> = [], routes: List<Size> = [], with_removed_set: Size = 0 }

pub fn Losses.of(change: Edit, before: Show, after: Show) -> Losses {
  var lost = Losses {}
  if change is :in_set(_, :set_routes(_)) { return lost }
  if change is :remove_set(set) { lost.with_removed_set = before.sets[set].routes.size }

  members = Set.of(band.roster(after.sections))
  for set, now in after.sets {
    was = before.sets[change.earlier_position(set) else continue]
    if now.routes == was.routes { continue }
    for given in was.routes {
      is_cleared = if now.counts == was.counts {
        set == 0 or not members.has(given.marcher)
      } else {
        not now.routes.any(kept => kept.marcher == given.marcher)
      }

      if is_cleared {
        lost.routes.push(set)
      } else if given.route.bend != now.route_of(given.marcher).bend {
        lost.bends.push(set)
      }
    }
  }

  lost
}
